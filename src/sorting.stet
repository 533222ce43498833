// Sorts a text's positions by the words before them, latest first, and then by position.
//
// The positions are dealt into shards by their latest word, and each shard is sorted separately.
import masks
import parallel
import sorted/numbers { sort_u64s }
import ./bit_lists { add_set_bits }
import ./packed { Width }
import ./pages { Layout, Pages }

// The most words in a context, and so the most that the order depends on.
pub const max_depth = 12

// Zeros after the last of `Sorted.shared`, so that it can be read in whole vectors.
pub const padding = 64

// Each part of the text counts its own words.
const part_count = 4

pub type ShardBits = Int where 0 <= it <= 32

// A shard has the contexts whose latest word has one of 2 ^ `shard_bits` codes in a row.
pub data Shape { text: Layout, shard_bits: ShardBits }

// Shards of about this many positions are sorted within the cache.
const shard_size = 32_768
const max_shards = 256

pub fn Shape.of(size: Int, word_limit: u32) -> Shape {
  wanted = (size / shard_size).clamp(1, max_shards)
  shard_bits = (Int(word_limit) / wanted).bit_width()
  Shape { text: Layout { size, word_limit, page_bits: 16 }, shard_bits }
}

pub fn Shape.shard_count(self) -> Int { (Int(@text.word_limit) >> @shard_bits) + 1 }

pub fn Shape.first_code(self, shard: Int) -> Int {
  min(shard << @shard_bits, Int(@text.word_limit) + 1)
}

// A packed text, whose positions have been dealt out.
pub type Dealt {
  pub readonly shape: Shape,
  pub readonly whole: List<u8>,
  hands: List<Hand>,  // one for each page
  counts: List<u32>,  // for each code, how many positions come just after it
}
  claim @whole.size == @shape.text.whole_size()

// A page's positions, counted from its start, and grouped by shard.
type Hand { offsets: List<u16>, starts: List<u32> }

// `read` gives the text's numbers from a position on.
pub fn deal(shape: Shape, read: pure fn(Int, edit [u32])) -> Dealt {
  layout = shape.text
  var whole = List.filled(layout.whole_size(), u8(0))
  parts = min(part_count, layout.page_count())
  first_pages = List.filled_by(parts + 1, part => layout.page_count() * part / parts)
  var bounds = first_pages.map(page => layout.byte_at(layout.page_start(page)))
  bounds[parts] = whole.size
  dealt = parallel.map_parts(edit whole, bounds, (part, edit bytes) => {
    deal_pages(shape, first_pages[part], first_pages[part + 1], read, edit bytes)
  })

  var hands = List<Hand>(), counts = List.filled(Int(layout.word_limit) + 1, u32(0))
  for (more_hands, more_counts) in take dealt {
    hands.append(more_hands)
    for code, count in more_counts { counts[code] += count }
  }

  Dealt { shape, whole, hands, counts }
}

// Packs some pages' words into `bytes`, and returns their hands and their counts.
fn deal_pages(
  shape: Shape,
  first_page: Int,
  end_page: Int,
  read: pure fn(Int, edit [u32]),
  edit bytes: [u8],
) -> (List<Hand>, List<u32>) {
  (layout, width) = (shape.text, shape.text.width())
  var hands = List<Hand>(), counts = List.filled(Int(layout.word_limit) + 1, u32(0))
  var scratch = List.filled(1 + layout.page_start(1), u32(0)), at = 0
  var page_bytes = List.filled(packed.byte_size(scratch.size, width), u8(0))
  for page in first_page..end_page {
    // The page's codes come after that of the word before it.
    (from, to) = (layout.page_start(page), layout.page_start(page + 1))
    edit codes = scratch[..1 + to - from]
    read(max(from - 1, 0), edit codes[Int(from == 0)..])
    for edit code in codes[Int(from == 0)..] { code += 1 }
    hands.push(Hand.of(codes[..to - from], shape, edit counts))

    size = ((to - from) * width).ceil_div(8)
    packed.write(codes[1..], width, edit page_bytes)
    bytes[at..at + size].copy_from(page_bytes[..size])
    at += size
  }

  (hands, counts)
}

simd fn Hand.of(latest_codes: [u32], shape: Shape, edit counts: [u32]) -> Hand {
  var next = List.filled(shape.shard_count(), u32(0))
  for code in latest_codes {
    counts[code] += 1
    next[Int(code) >> shape.shard_bits] += 1
  }

  starts = running_totals(next)
  next.copy_from(starts[..next.size])
  var offsets = List.filled(latest_codes.size, u16(0))
  for offset, code in latest_codes {
    edit place = next[Int(code) >> shape.shard_bits]
    offsets[place] = u16(offset)
    place += 1
  }

  Hand { offsets, starts }
}

// From 0 to the whole sum.
fn running_totals(counts: [u32]) -> List<u32> {
  var totals = List.filled(counts.size + 1, u32(0))
  for index, count in counts { totals[index + 1] = totals[index] + count }
  totals
}

pub fn Dealt.text(self) -> Pages { Pages.of_whole(@shape.text, @whole) }

pub fn Dealt.page(self, page: Int) -> [u8] {
  require 0 <= page < @shape.text.page_count()

  (from, to) = @shape.text.page_range(page)
  @whole[from..to]
}

pub fn Dealt.into_whole(take self) -> List<u8> { take @whole }

pub fn Dealt.shard_size(self, shard: Int) -> Int {
  @hands.sum(hand => Int(hand.starts[shard + 1] - hand.starts[shard]))
}

// One shard's positions in order. A position's *rank* is its index here.
pub type Sorted {
  keys: List<u64>,  // some words of each context, with the position in the low bits
  position_mask: u64,
  pub readonly word_starts: List<u32>,  // the first rank for each of the shard's codes, and the end

  // For each rank, how many words its context has in common with the one before.
  pub readonly shared: List<u8>,
}

pub fn Sorted.size(self) -> Size { @keys.size }

pub inline fn Sorted.position(self, rank: Int) -> u32 { u32(@keys[rank] & @position_mask) }

pub fn Dealt.sort(self, shard: Int) -> Sorted {
  text = @text()
  first_code = u32(@shape.first_code(shard))
  word_starts = running_totals(@counts[first_code..@shape.first_code(shard + 1)])
  size = Int(word_starts[word_starts.size - 1])
  var keys = List.filled(size, u64(0)), shared = List.filled(size + padding, u8(1))
  for start in word_starts { shared[start] = 0 }
  shared[size..].fill(0)

  // The first round's keys come from the same loads as the latest words, so they have one fewer.
  var round = Round.new(text, 1, text.key_words - 1), next = copy word_starts
  for page, hand in @hands {
    offsets = hand.offsets[hand.starts[shard]..hand.starts[shard + 1]]
    round.gather(
      @whole,
      u32(@shape.text.page_start(page)),
      offsets,
      first_code,
      edit next,
      edit keys,
    )
  }

  var ties = Ties.new(size), has_keys = true
  while ties.find(shared, round.depth) {
    if not has_keys {
      round.make_keys(@whole, ties.ranks[..ties.rank_count], edit keys)
    }

    has_keys = false
    round.sort(ties, edit keys, edit shared)
    if round.depth + round.words == max_depth { break }
    round = Round.new(text, round.depth + round.words, text.key_words)
  }

  Sorted { keys, position_mask: round.position_mask, word_starts, shared }
}

// The runs of ranks whose contexts are alike so far. The lists have room to spare.
type Ties {
  edges: List<u32>,  // each run's first rank and its last
  edge_count: Int = 0,
  ranks: List<u32>,  // all the ranks in them
  rank_count: Int = 0,
}

fn Ties.new(size: Int) -> Ties {
  Ties { edges: [], ranks: List.filled(size + bit_lists.room, u32(0)) }
}

// Finds those that share `depth` words, and returns whether there are any.
simd fn Ties.find(edit self, shared: [u8], depth: u8) -> Bool {
  var edge_count = 0, rank_count = 0, is_in_run = u64(0)
  for at in 0..shared.size - padding by 64 {
    block = shared[at + 1..at + 65]
    tied_to_next = masks.bitmask_x64(k => block[k] == depth)
    tied_to_previous = (tied_to_next <<% 1) | is_in_run
    is_in_run = tied_to_next >> 63
    if edge_count + bit_lists.room > @edges.size { @edges.grow_by(1024, 0) }
    edge_count = add_set_bits(tied_to_next ^ tied_to_previous, u32(at), edit @edges, edge_count)
    rank_count = add_set_bits(tied_to_next | tied_to_previous, u32(at), edit @ranks, rank_count)
  }

  (@edge_count, @rank_count) = (edge_count, rank_count)
  edge_count > 0
}

// A round sorts positions that agree in their latest `depth` words, by the `words` before those.
data Round { depth: u8, words: u8, width: Width, word_mask: u64, position_mask: u64 }

fn Round.new(text: Pages, depth: u8, most_words: u8) -> Round {
  position_bits = text.size.bit_width()
  words = min(min(most_words, (64 - position_bits) / text.width), max_depth - depth)
  Round {
    depth,
    words: u8(words),
    width: text.width,
    word_mask: ~(u64.max_value() >> (words * text.width)),
    position_mask: (u64(1) << position_bits) - 1,
  }
}

// How far ahead to fetch the text.
const ahead = 32

// Puts the keys of a page's positions in the next free places for their latest words.
simd fn Round.gather(
  self,
  whole: [u8],
  page_start: u32,
  offsets: [u16],
  first_code: u32,
  edit next: [u32],
  edit keys: [u64],
) {
  (width, word_mask) = (@width, @word_mask)
  page = whole[Int(page_start) * width / 8..]
  for offset in offsets.first_items(ahead) {
    pages.prefetch_key(page, (pages.lead + Int(offset)) * width)
  }

  for index, offset in offsets {
    later = offsets[min(index + ahead, offsets.size - 1)]
    pages.prefetch_key(page, (pages.lead + Int(later)) * width)
    key = pages.key_ending_at(page, (pages.lead + Int(offset)) * width)
    edit place = next[Int(key >> (64 - width)) - first_code]
    keys[place] = ((key <<% width) & word_mask) | (u64(page_start) + offset)
    place += 1
  }
}

simd fn Round.make_keys(self, whole: [u8], ranks: [u32], edit keys: [u64]) {
  (width, word_mask, position_mask) = (@width, @word_mask, @position_mask)
  skipped = pages.lead - Int(@depth)
  for index, rank in ranks {
    later = u32.wrap(keys[ranks[min(index + ahead, ranks.size - 1)]] & position_mask)
    pages.prefetch_key(whole, (skipped + later) * width)
    position = u32.wrap(keys[rank] & position_mask)
    keys[rank] = (pages.key_ending_at(whole, (skipped + position) * width) & word_mask) | position
  }
}

simd fn Round.sort(self, ties: Ties, edit keys: [u64], edit shared: [u8]) {
  for run in 0..ties.edge_count / 2 {
    (first, last) = (Int(ties.edges[2 * run]), Int(ties.edges[2 * run + 1]))
    if last == first + 1 {
      (keys[first], keys[last]) = (min(keys[first], keys[last]), max(keys[first], keys[last]))
    } else {
      sort_u64s(edit keys[first..last + 1])
    }
  }

  // How many words a tie comes to share, by how many leading bits its keys have in common.
  depth = @depth
  var lengths = [u8(0); 65], previous = u64(0)
  for bits, edit length in lengths { length = depth + u8(min(bits / @width, @words)) }
  for rank in ties.ranks[..ties.rank_count] {
    length = lengths[(previous ^ keys[rank]).leading_zeros()]
    shared[rank] = if shared[rank] == depth { length } else { shared[rank] }
    previous = keys[rank]
  }
}
