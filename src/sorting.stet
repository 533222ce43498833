// Sorts a text's positions by the words before them, latest first, and then by position.
//
// The positions are dealt into shards by their latest word, and each shard is sorted separately.
part proofs/dealing

import masks
import parallel
import sorted/numbers { sort_u64s }
import ./bit_lists { add_set_bits }
import ./packed { Width }
import ./pages { Layout, Pages, packs }
import ./plain { code_before, tally }

// The most words in a context, and so the most that the order depends on.
pub const max_depth = 12

// Zeros after the last of `Sorted.shared`, so that it can be read in whole vectors.
pub const padding = 64

// Each part of the text counts its own words.
const part_count = 4

pub type ShardBits = Int where 0 <= it <= 32

// A shard has the contexts whose latest word has one of 2 ^ `shard_bits` codes in a row.
pub data Shape { text: Layout, shard_bits: ShardBits }

// Shards of about this many positions are sorted within the cache.
const shard_size = 32_768
const max_shards = 256

pub fn Shape.of(size: Int, word_limit: u32) -> Shape {
  wanted = (size / shard_size).clamp(1, max_shards)
  shard_bits = (Int(word_limit) / wanted).bit_width()
  Shape { text: Layout { size, word_limit, page_bits: 16 }, shard_bits }
}

pub fn Shape.shard_count(self) -> Int {
  claim 1 <= result <= Int(@text.word_limit) + 1

  (Int(@text.word_limit) >> @shard_bits) + 1
}

pub fn Shape.first_code(self, shard: Int) -> Int {
  require 0 <= shard <= @shard_count()
  claim 0 <= result <= Int(@text.word_limit) + 1
  claim never panics

  min(shard << @shard_bits, Int(@text.word_limit) + 1)
}

// A text of word numbers, which several cores can read at once.
pub trait Numbered {
  spec numbers(self) -> [u32]

  // Fills `into` with the numbers from position `from` on.
  read(self, from: Size, edit into: [u32]) uses nothing
    claim if from + into.size <= @numbers().size { into == @numbers()[from..from + into.size] }
}

// A packed text, whose positions have been dealt out.
pub type Dealt {
  pub readonly shape: Shape,
  pub readonly numbers: ProofOnly<List<u32>>,
  pub readonly whole: List<u8>,
  hands: List<Hand>,  // one for each page
  counts: List<u32>,  // for each code, how many positions come just after it
}
  claim @shape.text.is_whole(@whole, @numbers)
  claim are_hands(@hands, @shape, @numbers, 0, @shape.text.page_count())
  claim are_counts(@counts, @shape, @numbers, 0, @shape.text.size)

// A page's positions, counted from its start, and grouped by shard.
type Hand { offsets: List<u16>, starts: List<u32> }

// What a part of the text has been dealt into.
type DealtPart { hands: List<Hand>, counts: List<u32> }

pub fn deal<N: Numbered>(shape: Shape, source: N) -> Dealt {
  proved require shape.text.is_for(source.numbers())
  claim result.shape == shape and result.numbers == source.numbers()

  layout = shape.text
  spec text = source.numbers()
  var whole = List.filled(layout.whole_size(), u8(0))
  parts = min(part_count, layout.page_count())
  first_pages = List.filled_by(parts + 1, part => layout.page_count() * part / parts)
  prove are_first_pages(first_pages, layout) by { cases parts }
  bounds = List.filled_by(parts + 1, part => {
    if part == parts { whole.size } else { layout.byte_at(layout.page_start(first_pages[part])) }
  })

  proof bounds_hold_pages(layout, first_pages, bounds)
  dealt = parallel.map_parts(edit whole, bounds, (part, edit bytes) => {
    deal_pages(shape, first_pages[part], first_pages[part + 1], source, edit bytes)
  })

  prove every part in 0..parts {
    are_packed(
      whole[bounds[part]..bounds[part + 1]],
      layout,
      text,
      first_pages[part],
      first_pages[part + 1],
    )
  }

  prove every part in 0..parts {
    dealt[part].is_for(shape, text, first_pages[part], first_pages[part + 1])
  }

  proof parts_pack_the_text(whole, layout, text, first_pages, bounds, parts)
  spec all_parts = dealt
  var hands = List<Hand>(), counts = List.filled(Int(layout.word_limit) + 1, u32(0))
  proof pages.pages_follow(layout, 0)
  for part, each in take dealt {
    invariant are_hands(hands, shape, text, 0, first_pages[part])
    invariant are_counts(counts, shape, text, 0, layout.page_start(first_pages[part]))

    prove all_parts[part].is_for(shape, text, first_pages[part], first_pages[part + 1])
    spec (from, to) =
      (layout.page_start(first_pages[part]), layout.page_start(first_pages[part + 1]))
    proof pages.pages_rise(layout, first_pages[part], first_pages[part + 1])
    DealtPart { hands: more_hands, counts: more_counts } = take each
    hands.append(more_hands)
    for code, count in more_counts {
      invariant every other in 0..counts.size {
        counts[other] == tally(text, other, other + 1, 0, if other < code { to } else { from })
      }

      proof plain.tally_joins_positions(text, code, code + 1, 0, from, to)
      counts[code] += count
    }
  }

  Dealt { shape, numbers: proof_only(text), whole, hands, counts }
}

// Packs some pages' words into `bytes`, and returns their hands and their counts.
fn deal_pages<N: Numbered>(
  shape: Shape,
  first_page: Int,
  end_page: Int,
  source: N,
  edit bytes: [u8],
) -> DealtPart {
  require 0 <= first_page < end_page <= shape.text.page_count()
  require (shape.text.page_start(end_page) - shape.text.page_start(first_page)) * shape.text.width()
    <= 8 * bytes.size

  spec is_text = shape.text.is_for(source.numbers())
  proved require is_text
  claim are_packed(bytes, shape.text, source.numbers(), first_page, end_page)
  claim result.is_for(shape, source.numbers(), first_page, end_page)

  (layout, width) = (shape.text, shape.text.width())
  spec (text, start) = (source.numbers(), layout.page_start(first_page))
  var hands = List<Hand>(), counts = List.filled(Int(layout.word_limit) + 1, u32(0))
  var scratch = List.filled(1 + layout.page_start(1), u32(0)), at = 0
  var page_bytes = List.filled(packed.byte_size(scratch.size, width), u8(0))
  for page in first_page..end_page {
    invariant are_hands(hands, shape, text, first_page, page)
    invariant are_counts(counts, shape, text, start, layout.page_start(page))
    invariant packs(bytes, width, text, start, layout.page_start(page))
    invariant if page < end_page { 8 * at == (layout.page_start(page) - start) * width }
    invariant if page == 0 { scratch[0] == 0 }

    // The page's codes come after that of the word before it.
    (from, to) = (layout.page_start(page), layout.page_start(page + 1))
    proof page_fits(layout, first_page, page, end_page)
    read_codes(source, from, edit scratch[..1 + to - from])
    codes = scratch[..1 + to - from]
    hands.push(Hand.of(codes[..to - from], shape, edit counts, proof_only(text), proof_only(from)))
    prove every code in 0..counts.size {
      counts[code] == tally(text, code, code + 1, start, to)
    } by {
      plain.tally_joins_positions(text, code, code + 1, start, from, to)
    }

    size = ((to - from) * width).ceil_div(8)
    prove packed.fit(codes[1..], width)
    packed.write(codes[1..], width, edit page_bytes)
    prove packs(page_bytes, width, text, from, to)
    spec before = bytes
    bytes[at..at + size].copy_from(page_bytes[..size])
    proof {
      pages.packs_same(page_bytes, bytes[at..at + size], size, width, text, from, to)
      pages.packs_same(before, bytes, at, width, text, start, from)
      pages.packs_join(bytes, at, at + size, width, text, start, from, to)
    }

    at += size
  }

  DealtPart { hands, counts }
}

// Starts with the word before `from`. At the text's start, it leaves the first code as it is.
inline fn read_codes<N: Numbered>(source: N, from: Int, edit codes: [u32]) {
  require 0 <= from, codes.size > 0
  proved require from + codes.size - 1 <= source.numbers().size, from > 0 or codes[0] == 0
  proved require every number in source.numbers() { number < u32.max_value() }
  claim every index in 0..codes.size {
    codes[index] == code_before(source.numbers(), from + index, 0)
  }

  skipped = Int(from == 0)
  source.read(max(from - 1, 0), edit codes[skipped..])
  for index in skipped..codes.size {
    invariant every other in 0..codes.size {
      codes[other] == code_before(source.numbers(), from + other, 0) - Int(other >= index)
    }

    codes[index] += 1
  }
}

simd fn Hand.of(
  latest_codes: [u32],
  shape: Shape,
  edit counts: [u32],
  text: ProofOnly<List<u32>>,
  from: ProofOnly<Int>,
) -> Hand {
  spec to = from + latest_codes.size
  proved require shape.text.is_for(text),
    latest_codes.size <= 1 << 16,
    counts.size == shape.text.word_limit + 1
  proved require every offset, code in latest_codes { code == code_before(text, from + offset, 0) }
  proved require every count in counts { count + latest_codes.size <= u32.max_value() }

  claim result.is_for(shape, text, from, to)
  claim every code in 0..counts.size {
    counts[code] == (old counts)[code] + tally(text, code, code + 1, from, to)
  }

  claim never panics

  var next = List.filled(shape.shard_count(), u32(0))
  for offset, code in latest_codes {
    invariant every other in 0..counts.size {
      counts[other] == (old counts)[other] + tally(text, other, other + 1, from, from + offset)
    }

    invariant every shard in 0..next.size {
      next[shard] == shape.tally(text, shard, from, from + offset)
    }

    proof code_has_one_shard(shape, code)
    counts[code] += 1
    next[Int(code) >> shape.shard_bits] += 1
  }

  proof shard_totals(shape, text, from, to, next, next.size)
  starts = running_totals(next)
  next.copy_from(starts[..next.size])
  var offsets = List.filled(latest_codes.size, u16(0))
  for offset, code in latest_codes {
    invariant every shard in 0..next.size {
      next[shard] == starts[shard] + shape.tally(text, shard, from, from + offset)
    }

    invariant every shard in 0..next.size {
      starts[shard] <= next[shard] <= starts[shard + 1] <= offsets.size
    }

    invariant every shard in 0..next.size {
      every index in starts[shard]..next[shard] {
        shape.is_nth(text, shard, from, to, index - starts[shard], from + offsets[index])
      }
    }

    shard = Int(code) >> shape.shard_bits
    proof code_has_one_shard(shape, code)
    proof plain.tally_has(
      text,
      shape.first_code(shard),
      shape.first_code(shard + 1),
      from,
      from + offset,
      to,
    )
    edit place = next[shard]
    offsets[place] = u16(offset)
    place += 1
  }

  Hand { offsets, starts }
}

// From 0 to the whole sum.
fn running_totals(counts: [u32]) -> List<u32> {
  proved require counts.sum() <= u32.max_value()
  claim result.size == counts.size + 1 and result[0] == 0
  claim every index in 0..counts.size { result[index + 1] == result[index] + counts[index] }
  claim every index in 0..counts.size + 1 { result[index] == counts[..index].sum() }
  claim every later in 0..result.size {
    every earlier in 0..later { result[earlier] <= result[later] }
  }

  claim never panics

  var totals = List.filled(counts.size + 1, u32(0))
  for index, count in counts {
    invariant every done in 0..index + 1 { totals[done] == counts[..done].sum() }
    invariant every done in 0..index { totals[done + 1] == totals[done] + counts[done] }
    invariant every later in 0..index + 1 {
      every earlier in 0..later { totals[earlier] <= totals[later] }
    }

    prove counts[..index + 1].sum() <= counts.sum()
    totals[index + 1] = totals[index] + count
  }

  totals
}

pub fn Dealt.text(self) -> Pages { Pages.of_whole(@shape.text, @whole) }

pub fn Dealt.page(self, page: Int) -> [u8] {
  require 0 <= page < @shape.text.page_count()

  (from, to) = @shape.text.page_range(page)
  @whole[from..to]
}

pub fn Dealt.into_whole(take self) -> List<u8> { take @whole }

pub fn Dealt.shard_size(self, shard: Int) -> Int {
  @hands.sum(hand => Int(hand.starts[shard + 1] - hand.starts[shard]))
}

// One shard's positions in order. A position's *rank* is its index here.
pub type Sorted {
  keys: List<u64>,  // some words of each context, with the position in the low bits
  position_mask: u64,
  pub readonly word_starts: List<u32>,  // the first rank for each of the shard's codes, and the end

  // For each rank, how many words its context has in common with the one before.
  pub readonly shared: List<u8>,
}

pub fn Sorted.size(self) -> Size { @keys.size }

pub inline fn Sorted.position(self, rank: Int) -> u32 { u32(@keys[rank] & @position_mask) }

pub fn Dealt.sort(self, shard: Int) -> Sorted {
  require 0 <= shard < @shape.shard_count()

  text = @text()
  first_code = u32(@shape.first_code(shard))
  proof shards_follow(@shape, shard)
  spec shard_counts = @counts[first_code..@shape.first_code(shard + 1)]
  proof code_totals(@numbers, first_code, shard_counts, shard_counts.size)
  word_starts = running_totals(@counts[first_code..@shape.first_code(shard + 1)])
  size = Int(word_starts[word_starts.size - 1])
  var keys = List.filled(size, u64(0)), shared = List.filled(size + padding, u8(1))
  for start in word_starts { shared[start] = 0 }
  shared[size..].fill(0)

  // The first round's keys come from the same loads as the latest words, so they have one fewer.
  var round = Round.new(text, 1, text.key_words - 1), next = copy word_starts
  for page, hand in @hands {
    offsets = hand.offsets[hand.starts[shard]..hand.starts[shard + 1]]
    round.gather(
      @whole,
      u32(@shape.text.page_start(page)),
      offsets,
      first_code,
      edit next,
      edit keys,
    )
  }

  var ties = Ties.new(size), has_keys = true
  while ties.find(shared, round.depth) {
    if not has_keys {
      round.make_keys(@whole, ties.ranks[..ties.rank_count], edit keys)
    }

    has_keys = false
    round.sort(ties, edit keys, edit shared)
    if round.depth + round.words == max_depth { break }
    round = Round.new(text, round.depth + round.words, text.key_words)
  }

  Sorted { keys, position_mask: round.position_mask, word_starts, shared }
}

// The runs of ranks whose contexts are alike so far. The lists have room to spare.
type Ties {
  edges: List<u32>,  // each run's first rank and its last
  edge_count: Int = 0,
  ranks: List<u32>,  // all the ranks in them
  rank_count: Int = 0,
}

fn Ties.new(size: Int) -> Ties {
  Ties { edges: [], ranks: List.filled(size + bit_lists.room, u32(0)) }
}

// Finds those that share `depth` words, and returns whether there are any.
simd fn Ties.find(edit self, shared: [u8], depth: u8) -> Bool {
  var edge_count = 0, rank_count = 0, is_in_run = u64(0)
  for at in 0..shared.size - padding by 64 {
    block = shared[at + 1..at + 65]
    tied_to_next = masks.bitmask_x64(k => block[k] == depth)
    tied_to_previous = (tied_to_next <<% 1) | is_in_run
    is_in_run = tied_to_next >> 63
    if edge_count + bit_lists.room > @edges.size { @edges.grow_by(1024, 0) }
    edge_count = add_set_bits(tied_to_next ^ tied_to_previous, u32(at), edit @edges, edge_count)
    rank_count = add_set_bits(tied_to_next | tied_to_previous, u32(at), edit @ranks, rank_count)
  }

  (@edge_count, @rank_count) = (edge_count, rank_count)
  edge_count > 0
}

// A round sorts positions that agree in their latest `depth` words, by the `words` before those.
data Round { depth: u8, words: u8, width: Width, word_mask: u64, position_mask: u64 }

fn Round.new(text: Pages, depth: u8, most_words: u8) -> Round {
  position_bits = text.size.bit_width()
  words = min(min(most_words, (64 - position_bits) / text.width), max_depth - depth)
  Round {
    depth,
    words: u8(words),
    width: text.width,
    word_mask: ~(u64.max_value() >> (words * text.width)),
    position_mask: (u64(1) << position_bits) - 1,
  }
}

// How far ahead to fetch the text.
const ahead = 32

// Puts the keys of a page's positions in the next free places for their latest words.
simd fn Round.gather(
  self,
  whole: [u8],
  page_start: u32,
  offsets: [u16],
  first_code: u32,
  edit next: [u32],
  edit keys: [u64],
) {
  (width, word_mask) = (@width, @word_mask)
  page = whole[Int(page_start) * width / 8..]
  for offset in offsets.first_items(ahead) {
    pages.prefetch_key(page, (pages.lead + Int(offset)) * width)
  }

  for index, offset in offsets {
    later = offsets[min(index + ahead, offsets.size - 1)]
    pages.prefetch_key(page, (pages.lead + Int(later)) * width)
    key = pages.key_ending_at(page, (pages.lead + Int(offset)) * width)
    edit place = next[Int(key >> (64 - width)) - first_code]
    keys[place] = ((key <<% width) & word_mask) | (u64(page_start) + offset)
    place += 1
  }
}

simd fn Round.make_keys(self, whole: [u8], ranks: [u32], edit keys: [u64]) {
  (width, word_mask, position_mask) = (@width, @word_mask, @position_mask)
  skipped = pages.lead - Int(@depth)
  for index, rank in ranks {
    later = u32.wrap(keys[ranks[min(index + ahead, ranks.size - 1)]] & position_mask)
    pages.prefetch_key(whole, (skipped + later) * width)
    position = u32.wrap(keys[rank] & position_mask)
    keys[rank] = (pages.key_ending_at(whole, (skipped + position) * width) & word_mask) | position
  }
}

simd fn Round.sort(self, ties: Ties, edit keys: [u64], edit shared: [u8]) {
  for run in 0..ties.edge_count / 2 {
    (first, last) = (Int(ties.edges[2 * run]), Int(ties.edges[2 * run + 1]))
    if last == first + 1 {
      (keys[first], keys[last]) = (min(keys[first], keys[last]), max(keys[first], keys[last]))
    } else {
      sort_u64s(edit keys[first..last + 1])
    }
  }

  // How many words a tie comes to share, by how many leading bits its keys have in common.
  depth = @depth
  var lengths = [u8(0); 65], previous = u64(0)
  for bits, edit length in lengths { length = depth + u8(min(bits / @width, @words)) }
  for rank in ties.ranks[..ties.rank_count] {
    length = lengths[(previous ^ keys[rank]).leading_zeros()]
    shared[rank] = if shared[rank] == depth { length } else { shared[rank] }
    previous = keys[rank]
  }
}
