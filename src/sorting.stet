// Sorts a text's positions by the words before them, latest first, and then by position.
//
// The positions are dealt into shards by their latest word, and each shard is sorted separately.
part proofs/dealing, proofs/rounds

import masks
import parallel
import cursor/low_bits
import sorted/numbers { sort_u64s }
import ./bit_lists { add_set_bits }
import ./packed { Width }
import ./pages { Layout, Pages, packs }
import ./plain { code_before, tally }

// The most words in a context, and so the most that the order depends on.
pub const max_depth = 12

// Zeros after the last of `Sorted.shared`, so that it can be read in whole vectors.
pub const padding = 64

// Each part of the text counts its own words.
const part_count = 4

pub type ShardBits = Int where 0 <= it <= 32

// A shard has the contexts whose latest word has one of 2 ^ `shard_bits` codes in a row.
pub data Shape { text: Layout, shard_bits: ShardBits }

// Shards of about this many positions are sorted within the cache.
const shard_size = 32_768
const max_shards = 256

// A text of under 4 GiB can't have more words than these.
pub const max_words = 1 << 31
pub const max_different_words = 1 << 30

pub spec fn Shape.is_learnable(self) -> Bool {
  @text.size <= max_words and @text.word_limit <= max_different_words
}

pub fn Shape.of(size: Int, word_limit: u32) -> Shape {
  require 0 < size <= max_words, 0 < word_limit <= max_different_words

  claim result.text.size == size and result.text.word_limit == word_limit
  claim never panics
  claim terminates

  wanted = (size / shard_size).clamp(1, max_shards)
  shard_bits = (Int(word_limit) / wanted).bit_width()
  Shape { text: Layout { size, word_limit, page_bits: 16 }, shard_bits }
}

pub fn Shape.shard_count(self) -> Int {
  claim 1 <= result <= Int(@text.word_limit) + 1

  (Int(@text.word_limit) >> @shard_bits) + 1
}

pub fn Shape.first_code(self, shard: Int) -> Int {
  require 0 <= shard <= @shard_count()
  claim 0 <= result <= Int(@text.word_limit) + 1
  claim never panics

  min(shard << @shard_bits, Int(@text.word_limit) + 1)
}

// A text of word numbers, which several cores can read at once.
pub trait Numbered {
  spec numbers(self) -> [u32]

  // Fills `into` with the numbers from position `from` on.
  read(self, from: Size, edit into: [u32]) uses nothing
    claim if from + into.size <= @numbers().size { into == @numbers()[from..from + into.size] }
}

// A packed text, whose positions have been dealt out.
pub type Dealt {
  pub readonly shape: Shape,
  pub readonly numbers: ProofOnly<List<u32>>,
  pub readonly whole: List<u8>,
  hands: List<Hand>,  // one for each page
  counts: List<u32>,  // for each code, how many positions come just after it
}
  claim @shape.text.is_whole(@whole, @numbers)
  claim are_hands(@hands, @shape, @numbers, 0, @shape.text.page_count())
  claim are_counts(@counts, @shape, @numbers, 0, @shape.text.size)

// A page's positions, counted from its start, and grouped by shard.
type Hand { offsets: List<u16>, starts: List<u32> }

// What a part of the text has been dealt into.
type DealtPart { hands: List<Hand>, counts: List<u32> }

pub fn deal<N: Numbered>(shape: Shape, numbered: N) -> Dealt {
  proved require shape.text.is_for(numbered.numbers())
  claim result.shape == shape and result.numbers == numbered.numbers()

  layout = shape.text
  spec text = numbered.numbers()
  var whole = List.filled(layout.whole_size(), u8(0))
  parts = min(part_count, layout.page_count())
  first_pages = List.filled_by(parts + 1, part => layout.page_count() * part / parts)
  prove are_first_pages(first_pages, layout) by { cases parts }
  bounds = List.filled_by(parts + 1, part => {
    if part == parts { whole.size } else { layout.byte_at(layout.page_start(first_pages[part])) }
  })

  proof bounds_hold_pages(layout, first_pages, bounds)
  dealt = parallel.map_parts(edit whole, bounds, (part, edit bytes) => {
    deal_pages(shape, first_pages[part], first_pages[part + 1], numbered, edit bytes)
  })

  prove every part in 0..parts {
    are_packed(
      whole[bounds[part]..bounds[part + 1]],
      layout,
      text,
      first_pages[part],
      first_pages[part + 1],
    )
  }

  prove every part in 0..parts {
    dealt[part].is_for(shape, text, first_pages[part], first_pages[part + 1])
  }

  proof parts_pack_the_text(whole, layout, text, first_pages, bounds, parts)
  spec all_parts = dealt
  var hands = List<Hand>(), counts = List.filled(Int(layout.word_limit) + 1, u32(0))
  proof pages.pages_follow(layout, 0)
  for part, each in take dealt {
    invariant are_hands(hands, shape, text, 0, first_pages[part])
    invariant are_counts(counts, shape, text, 0, layout.page_start(first_pages[part]))

    prove all_parts[part].is_for(shape, text, first_pages[part], first_pages[part + 1])
    spec (from, to) =
      (layout.page_start(first_pages[part]), layout.page_start(first_pages[part + 1]))
    proof pages.pages_rise(layout, first_pages[part], first_pages[part + 1])
    DealtPart { hands: more_hands, counts: more_counts } = take each
    hands.append(more_hands)
    for code, count in more_counts {
      invariant every other in 0..counts.size {
        counts[other] == tally(text, other, other + 1, 0, if other < code { to } else { from })
      }

      proof plain.tally_joins_positions(text, code, code + 1, 0, from, to)
      counts[code] += count
    }
  }

  Dealt { shape, numbers: proof_only(text), whole, hands, counts }
}

// Packs some pages' words into `bytes`, and returns their hands and their counts.
fn deal_pages<N: Numbered>(
  shape: Shape,
  first_page: Int,
  end_page: Int,
  numbered: N,
  edit bytes: [u8],
) -> DealtPart {
  require 0 <= first_page < end_page <= shape.text.page_count()
  require (shape.text.page_start(end_page) - shape.text.page_start(first_page)) * shape.text.width()
    <= 8 * bytes.size

  spec is_text = shape.text.is_for(numbered.numbers())
  proved require is_text
  claim are_packed(bytes, shape.text, numbered.numbers(), first_page, end_page)
  claim result.is_for(shape, numbered.numbers(), first_page, end_page)

  (layout, width) = (shape.text, shape.text.width())
  spec (text, start) = (numbered.numbers(), layout.page_start(first_page))
  var hands = List<Hand>(), counts = List.filled(Int(layout.word_limit) + 1, u32(0))
  var scratch = List.filled(1 + layout.page_start(1), u32(0)), at = 0
  var page_bytes = List.filled(packed.byte_size(scratch.size, width), u8(0))
  for page in first_page..end_page {
    invariant are_hands(hands, shape, text, first_page, page)
    invariant are_counts(counts, shape, text, start, layout.page_start(page))
    invariant packs(bytes, width, text, start, layout.page_start(page))
    invariant if page < end_page { 8 * at == (layout.page_start(page) - start) * width }
    invariant if page == 0 { scratch[0] == 0 }

    // The page's codes come after that of the word before it.
    (from, to) = (layout.page_start(page), layout.page_start(page + 1))
    proof page_fits(layout, first_page, page, end_page)
    read_codes(numbered, from, edit scratch[..1 + to - from])
    codes = scratch[..1 + to - from]
    hands.push(Hand.of(codes[..to - from], shape, edit counts, proof_only(text), proof_only(from)))
    prove every code in 0..counts.size {
      counts[code] == tally(text, code, code + 1, start, to)
    } by {
      plain.tally_joins_positions(text, code, code + 1, start, from, to)
    }

    size = ((to - from) * width).ceil_div(8)
    prove packed.fit(codes[1..], width)
    packed.write(codes[1..], width, edit page_bytes)
    prove packs(page_bytes, width, text, from, to)
    spec before = bytes
    bytes[at..at + size].copy_from(page_bytes[..size])
    proof {
      pages.packs_same(page_bytes, bytes[at..at + size], size, width, text, from, to)
      pages.packs_same(before, bytes, at, width, text, start, from)
      pages.packs_join(bytes, at, at + size, width, text, start, from, to)
    }

    at += size
  }

  DealtPart { hands, counts }
}

// Starts with the word before `from`. At the text's start, it leaves the first code as it is.
inline fn read_codes<N: Numbered>(numbered: N, from: Int, edit codes: [u32]) {
  require 0 <= from, codes.size > 0
  proved require from + codes.size - 1 <= numbered.numbers().size, from > 0 or codes[0] == 0
  proved require every number in numbered.numbers() { number < u32.max_value() }
  claim every index in 0..codes.size {
    codes[index] == code_before(numbered.numbers(), from + index, 0)
  }

  skipped = Int(from == 0)
  numbered.read(max(from - 1, 0), edit codes[skipped..])
  for index in skipped..codes.size {
    invariant every other in 0..codes.size {
      codes[other] == code_before(numbered.numbers(), from + other, 0) - Int(other >= index)
    }

    codes[index] += 1
  }
}

simd fn Hand.of(
  latest_codes: [u32],
  shape: Shape,
  edit counts: [u32],
  text: ProofOnly<List<u32>>,
  from: ProofOnly<Int>,
) -> Hand {
  spec to = from + latest_codes.size
  proved require shape.text.is_for(text),
    latest_codes.size <= 1 << 16,
    counts.size == shape.text.word_limit + 1
  proved require every offset, code in latest_codes { code == code_before(text, from + offset, 0) }
  proved require every count in counts { count + latest_codes.size <= u32.max_value() }

  claim result.is_for(shape, text, from, to)
  claim every code in 0..counts.size {
    counts[code] == (old counts)[code] + tally(text, code, code + 1, from, to)
  }

  claim never panics

  var next = List.filled(shape.shard_count(), u32(0))
  for offset, code in latest_codes {
    invariant every other in 0..counts.size {
      counts[other] == (old counts)[other] + tally(text, other, other + 1, from, from + offset)
    }

    counts[code] += 1
    next[Int(code) >> shape.shard_bits] += 1
  }

  proof shard_totals(shape, text, from, to, next, next.size)
  starts = running_totals(next)
  next.copy_from(starts[..next.size])
  var offsets = List.filled(latest_codes.size, u16(0))
  for offset, code in latest_codes {
    invariant every shard in 0..next.size {
      next[shard] == starts[shard] + shape.tally(text, shard, from, from + offset)
    }

    invariant every shard in 0..next.size {
      starts[shard] <= next[shard] <= starts[shard + 1] <= offsets.size
    }

    invariant every shard in 0..next.size {
      every index in starts[shard]..next[shard] {
        shape.is_nth(text, shard, from, to, index - starts[shard], from + offsets[index])
      }
    }

    shard = Int(code) >> shape.shard_bits
    proof code_has_one_shard(shape, code)
    proof plain.tally_has(
      text,
      shape.first_code(shard),
      shape.first_code(shard + 1),
      from,
      from + offset,
      to,
    )
    edit place = next[shard]
    offsets[place] = u16(offset)
    place += 1
  }

  Hand { offsets, starts }
}

// From 0 to the whole sum.
fn running_totals(counts: [u32]) -> List<u32> {
  proved require counts.sum() <= u32.max_value()
  claim result.size == counts.size + 1 and result[0] == 0
  claim every index in 0..counts.size { result[index + 1] == result[index] + counts[index] }
  claim every index in 0..counts.size + 1 { result[index] == counts[..index].sum() }
  claim every later in 0..result.size {
    every earlier in 0..later { result[earlier] <= result[later] }
  }

  claim never panics

  var totals = List.filled(counts.size + 1, u32(0))
  for index, count in counts {
    invariant every done in 0..index + 1 { totals[done] == counts[..done].sum() }

    totals[index + 1] = totals[index] + count
  }

  totals
}

pub fn Dealt.text(self) -> Pages {
  claim result.layout == @shape.text and result.numbers() == @numbers and result.hold(@numbers)
  claim never panics

  text = Pages.of_whole(@shape.text, @whole)
  proof pages.pages_read_back(text, @numbers)
  text
}

pub fn Dealt.page(self, page: Int) -> [u8] {
  require 0 <= page < @shape.text.page_count()

  @shape.text.page_in(@whole, page)
}

pub fn Dealt.into_whole(take self) -> List<u8> { take @whole }

pub fn Dealt.shard_size(self, shard: Int) -> Int {
  @hands.sum(hand => Int(hand.starts[shard + 1] - hand.starts[shard]))
}

// One shard's positions in order. A position's *rank* is its index here.
pub type Sorted {
  keys: List<u64>,  // some words of each context, with the position in the low bits
  position_mask: u64,
  pub readonly word_starts: List<u32>,  // the first rank for each of the shard's codes, and the end

  // For each rank, how many words its context has in common with the one before.
  pub readonly shared: List<u8>,
}
  claim @position_mask <= u32.max_value()

pub fn Sorted.size(self) -> Size { @keys.size }

pub inline fn Sorted.position(self, rank: Int) -> u32 {
  require 0 <= rank < @size()
  claim @positions().size == @size() and result == @positions()[rank]

  u32(@keys[rank] & @position_mask)
}

pub spec fn Sorted.positions(self) -> [Int] {
  claim result.size == @size()

  positions_in(@keys, @position_mask)
}

// Whether it has just the positions that come after the codes first_code..end_code, in order.
pub spec fn Sorted.is_for(self, text: [u32], first_code: Int, end_code: Int) -> Bool {
  plain.are_all_after(text, first_code, end_code, @positions())
    and plain.are_sorted(text, @positions(), @shared, max_depth)
    and @word_starts.size == end_code - first_code + 1
    and are_by_word(text, first_code, @word_starts, @positions())
    and @shared.size == @size() + padding
}

// Whether each code's positions are together, between its start and the next.
pub spec fn are_by_word(
  text: [u32],
  first_code: Int,
  word_starts: [u32],
  positions: [Int],
) -> Bool {
  are_word_starts(text, first_code, word_starts)
    and word_starts[word_starts.size - 1] == positions.size
    and every word in 0..word_starts.size - 1 {
      every rank in word_starts[word]..word_starts[word + 1] {
        code_before(text, positions[rank], 0) == first_code + word
      }
    }
}

pub spec fn are_word_starts(text: [u32], first_code: Int, word_starts: [u32]) -> Bool {
  word_starts.size > 0
    and (every word in 0..word_starts.size {
      word_starts[word] == tally(text, first_code, first_code + word, 0, text.size)
    })
    and every later in 0..word_starts.size {
      every earlier in 0..later { word_starts[earlier] <= word_starts[later] }
    }
}

pub fn Dealt.sort(self, shard: Int) -> Sorted {
  require 0 <= shard < @shape.shard_count()
  claim result.is_for(@numbers, @shape.first_code(shard), @shape.first_code(shard + 1))
  claim never panics
  claim terminates

  spec text = @numbers
  layout = @shape.text
  first_code = u32(@shape.first_code(shard))
  spec word_counts = @counts[first_code..@shape.first_code(shard + 1)]
  prove every word in 0..word_counts.size + 1 {
    word_counts[..word].sum() == tally(text, first_code, first_code + word, 0, text.size)
  } by {
    code_totals(text, first_code, word_counts, word)
  }

  word_starts = running_totals(@counts[first_code..@shape.first_code(shard + 1)])
  size = Int(word_starts[word_starts.size - 1])
  var shared = shared_by_word(word_starts)

  // The first round's keys come from the same loads as the latest words, so they have one fewer.
  var round = Round.new(layout, 1, layout.key_words() - 1)
  var keys = @first_keys(shard, round, word_starts)
  proof first_keys_are_in_order(round, text, first_code, word_starts, keys, shared)
  spec first_positions = positions_in(keys, round.position_mask)

  var ties = Ties.new(size), has_keys = true
  loop {
    invariant round.is_for(layout) and 1 <= round.depth < max_depth

    // They're the positions that it began with, sorted by their latest `depth` words.
    invariant are_rearranged(text, positions_in(keys, round.position_mask), first_positions, 1)
    invariant plain.are_sorted(text, positions_in(keys, round.position_mask), shared, round.depth)
    invariant every key in keys { key & round.position_mask < text.size }
    invariant if has_keys {
      every key in keys { round.is_key(text, key) }
    }

    decreases 2 * (max_depth - round.depth) + Int(has_keys)

    if not ties.find(shared, round.depth) {
      proof untied_is_sorted(text, positions_in(keys, round.position_mask), shared, round.depth)
      break
    }

    if not has_keys {
      round.make_keys(@whole, ties.ranks[..ties.rank_count], edit keys, @numbers)
    }

    has_keys = false
    spec before = positions_in(keys, round.position_mask)
    round.sort(ties, edit keys, edit shared, @numbers)
    proof rearranged_twice(
      text,
      positions_in(keys, round.position_mask),
      before,
      first_positions,
      round.depth,
    )
    if round.depth + round.words == max_depth { break }
    round = Round.new(layout, round.depth + round.words, layout.key_words())
  }

  proof rearranged_is_by_word(
    text,
    first_code,
    word_starts,
    positions_in(keys, round.position_mask),
    first_positions,
  )
  Sorted { keys, position_mask: round.position_mask, word_starts, shared }
}

// What each rank shares with the one before, if only their latest words count.
fn shared_by_word(word_starts: [u32]) -> List<u8> {
  proved require word_starts.size > 0,
    every start in word_starts { start <= word_starts[word_starts.size - 1] }
  claim is_shared_by_word(result, word_starts)
  claim never panics

  size = Int(word_starts[word_starts.size - 1])
  var shared = List.filled(size + padding, u8(1))
  for start in word_starts { shared[start] = 0 }

  shared[size..].fill(0)
  shared
}

// Returns the first round's keys, in the order of their latest words.
fn Dealt.first_keys(self, shard: Int, round: Round, word_starts: [u32]) -> List<u64> {
  proved require 0 <= shard < @shape.shard_count(), round.is_first(@shape.text)
  proved require are_word_starts(@numbers, @shape.first_code(shard), word_starts)
  proved require word_starts.size == @shape.first_code(shard + 1) - @shape.first_code(shard) + 1

  claim round.has_gathered(@numbers, @shape.first_code(shard), word_starts, @numbers.size, result)
  claim never panics

  first_code = u32(@shape.first_code(shard))
  var keys = List.filled(word_starts[word_starts.size - 1], u64(0)), next = word_starts.list()
  proof pages.pages_follow(@shape.text, 0)
  for page, hand in @hands {
    invariant round.has_gathered(
      @numbers,
      first_code,
      word_starts,
      @shape.text.page_start(page),
      keys,
    )

    spec (from, to) = (@shape.text.page_start(page), @shape.text.page_start(page + 1))
    proof page_fits(@shape.text, page, page, page + 1)
    proof pages.page_starts_at_byte(@shape.text, page)
    proof unfold hand.is_for(@shape, @numbers, from, to)
    offsets = hand.offsets[hand.starts[shard]..hand.starts[shard + 1]]
    prove every index, offset in offsets {
      @shape.is_nth(@numbers, shard, from, to, index, from + offset)
    }

    round.gather(
      @whole,
      u32(@shape.text.page_start(page)),
      offsets,
      first_code,
      edit next,
      edit keys,
      proof_only(Gathering { text: @numbers, word_starts, page_end: to }),
    )
  }

  keys
}

// The runs of ranks whose contexts are alike so far. The lists have room to spare.
type Ties {
  edges: List<u32>,  // each run's first rank and its last
  edge_count: Size = 0,
  ranks: List<u32>,  // all the ranks in them
  rank_count: Size = 0,
}

fn Ties.new(size: Size) -> Ties {
  Ties { edges: [], ranks: List.filled(size + bit_lists.room, u32(0)) }
}

// Finds those that share `depth` words, and returns whether there are any.
simd fn Ties.find(edit self, shared: [u8], depth: u8) -> Bool {
  spec size = shared.size - padding
  proved require has_zeros(shared), depth > 0, size <= u32.max_value()
  proved require @ranks.size == size + bit_lists.room, @edges.size <= 1 << 33

  claim @ranks.size == (old @ranks).size and @edges.size <= 1 << 33
  claim @are_for(shared, depth)
  claim if not result {
    every rank in 0..shared.size { shared[rank] != depth }
  }

  claim never panics

  spec (edge_flags, rank_flags) = (edge_flags(shared, depth), rank_flags(shared, depth))
  var edge_count: Size = 0, rank_count: Size = 0, is_in_run = u64(0), at: Size = 0
  while at < shared.size - padding {
    invariant at % 64 == 0 and at < size + 64 and is_in_run == Int(shared[at] == depth)

    // Each list has the ranks before `at` that belong in it.
    invariant bit_lists.lists(@edges[..edge_count], edge_flags, at)
      and bit_lists.lists(@ranks[..rank_count], rank_flags, at)

    block = shared[at + 1..at + 65]
    tied_to_next = masks.bitmask_x64(k => block[k] == depth)
    tied_to_previous = (tied_to_next <<% 1) | is_in_run
    proof masks_have_flags(shared, depth, at, tied_to_next, is_in_run)
    is_in_run = tied_to_next >> 63
    spec (edges, ranks) = (@edges[..edge_count], @ranks[..rank_count])
    if edge_count + bit_lists.room > @edges.size { @edges.grow_by(1024, 0) }
    edge_count = add_set_bits(tied_to_next ^ tied_to_previous, u32(at), edit @edges, edge_count)
    rank_count = add_set_bits(tied_to_next | tied_to_previous, u32(at), edit @ranks, rank_count)
    proof bit_lists.lists_more(
      tied_to_next ^ tied_to_previous,
      u32(at),
      edges,
      @edges[..edge_count],
      edge_flags,
    )
    at += 64
  }

  proof edges_are_runs(@edges[..edge_count], shared, depth, at)
  proof ranks_are_tied(@ranks[..rank_count], shared, depth, at)
  (@edge_count, @rank_count) = (edge_count, rank_count)
  edge_count > 0
}

// A round sorts positions that agree in their latest `depth` words, by the `words` before those.
data Round { depth: u8, words: u8, width: Width, word_mask: u64, position_mask: u64 }

fn Round.new(layout: Layout, depth: u8, most_words: u8) -> Round {
  proved require depth < max_depth, most_words * layout.width() <= 57
  claim result.is_for(layout) and result.depth == depth and result.words <= most_words
  claim result.words > 0 or most_words == 0
  claim never panics

  (width, position_bits) = (layout.width(), layout.size.bit_width())
  words = min(min(most_words, (64 - position_bits) / width), max_depth - depth)
  proof masks_are_apart(words * width, position_bits)
  Round {
    depth,
    words: u8(words),
    width,
    word_mask: ~(u64.max_value() >> (words * width)),
    position_mask: (u64(1) << position_bits) - 1,
  }
}

// How far ahead to fetch the text.
const ahead = 32

// Puts the keys of a page's positions in the next free places for their latest words.
simd fn Round.gather(
  self,
  whole: [u8],
  page_start: u32,
  offsets: [u16],
  first_code: u32,
  edit next: [u32],
  edit keys: [u64],
  known: ProofOnly<Gathering>,
) {
  spec text = known.text
  spec word_starts = known.word_starts
  spec page_end = known.page_end
  proved require @can_gather(whole, page_start, offsets, first_code, known)
  proved require @has_gathered(text, first_code, word_starts, page_start, keys)
  proved require are_next(text, first_code, word_starts, page_start, next)

  claim @has_gathered(text, first_code, word_starts, page_end, keys)
  claim are_next(text, first_code, word_starts, page_end, next)
  claim never panics

  (width, word_mask) = (@width, @word_mask)
  proof page_is_packed(whole, width, text, page_start)
  page = whole[Int(page_start) * width / 8..]
  for offset in offsets.first_items(ahead) {
    pages.prefetch_key(page, (pages.lead + Int(offset)) * width)
  }

  spec end_code = first_code + word_starts.size - 1
  spec var done: Int = page_start
  for index, offset in offsets {
    invariant page_start <= done <= page_end
      and tally(text, first_code, end_code, page_start, done) == index
    invariant @has_gathered(text, first_code, word_starts, done, keys)
    invariant are_next(text, first_code, word_starts, done, next)

    later = offsets[min(index + ahead, offsets.size - 1)]
    pages.prefetch_key(page, (pages.lead + Int(later)) * width)
    spec position = page_start + offset
    proof pages.key_has_context(
      page,
      width,
      text,
      page_start - pages.lead,
      text.size,
      position,
      0,
      @words + 1,
    )
    key = pages.key_ending_at(page, (pages.lead + Int(offset)) * width)
    proof first_key_is_right(self, text, key, position)
    proof skips_to(self, text, first_code, word_starts, keys, next, page_start, done, position)
    spec (keys_before, next_before) = (keys, next)
    word = Int(key >> (64 - width)) - first_code
    proof has_free_place(text, first_code, word_starts, position, next)
    edit place = next[word]
    keys[place] = ((key <<% width) & word_mask) | (u64(page_start) + offset)
    place += 1
    proof gathers_one(
      self, text, first_code, word_starts, position, keys_before, next_before, keys, next,
    )
    spec done = position + 1
  }

  proof skips_to(self, text, first_code, word_starts, keys, next, page_start, done, page_end)
}

simd fn Round.make_keys(
  self,
  whole: [u8],
  ranks: [u32],
  edit keys: [u64],
  text: ProofOnly<List<u32>>,
) {
  proved require @fits(text.size), packs(whole, @width, text, -pages.lead, text.size)
  proved require every rank in ranks { rank < keys.size }
  proved require every key in keys { key & @position_mask < text.size }

  claim every rank in 0..keys.size {
    keys[rank] & @position_mask == (old keys)[rank] & @position_mask
  }

  claim positions_in(keys, @position_mask) == positions_in(old keys, @position_mask)
  claim every rank in ranks { @is_key(text, keys[rank]) }
  claim never panics

  (width, word_mask, position_mask) = (@width, @word_mask, @position_mask)
  skipped = pages.lead - Int(@depth)
  for index, rank in ranks {
    invariant every other in 0..keys.size {
      keys[other] & position_mask == (old keys)[other] & position_mask
    }

    invariant every done in 0..index { @is_key(text, keys[ranks[done]]) }

    later = u32.wrap(keys[ranks[min(index + ahead, ranks.size - 1)]] & position_mask)
    pages.prefetch_key(whole, (skipped + later) * width)
    position = u32.wrap(keys[rank] & position_mask)
    proof pages.key_has_context(
      whole,
      width,
      text,
      -pages.lead,
      text.size,
      position,
      @depth,
      @words,
    )
    key = pages.key_ending_at(whole, (skipped + position) * width)
    proof key_is_right(self, text, key, position)
    keys[rank] = (key & word_mask) | position
  }
}

// Sorts each run of ties by its keys, and works out how many words they now share.
simd fn Round.sort(
  self,
  ties: Ties,
  edit keys: [u64],
  edit shared: [u8],
  text: ProofOnly<List<u32>>,
) {
  proved require @fits(text.size), @depth > 0, ties.are_for(shared, @depth)
  proved require plain.are_sorted(text, positions_in(keys, @position_mask), shared, @depth)
  proved require shared.size == keys.size + padding
  proved require every key in keys { key & @position_mask < text.size }
  proved require every index in 0..ties.rank_count { @is_key(text, keys[ties.ranks[index]]) }

  claim plain.are_sorted(text, positions_in(keys, @position_mask), shared, @depth + @words)
  claim are_rearranged(
    text,
    positions_in(keys, @position_mask),
    positions_in(old keys, @position_mask),
    @depth,
  )
  claim every key in keys { key & @position_mask < text.size }
  claim never panics

  spec (first_keys, first_shared) = (keys, shared)
  spec (edges, ranks) = (ties.edges[..ties.edge_count], ties.ranks[..ties.rank_count])
  proof nothing_is_sorted(self, text, keys, shared, ranks)
  for run in 0..ties.edge_count / 2 {
    invariant @has_sorted(text, keys, first_keys, shared, end_of_runs(edges, run))

    (first, last) = (Int(ties.edges[2 * run]), Int(ties.edges[2 * run + 1]))
    spec before = keys
    if last == first + 1 {
      (keys[first], keys[last]) = (min(keys[first], keys[last]), max(keys[first], keys[last]))
    } else {
      sort_u64s(edit keys[first..last + 1])
    }

    proof sorts_one_run(
      self,
      text,
      before,
      keys,
      first_keys,
      shared,
      end_of_runs(edges, run),
      first,
      last,
    )
  }

  // How many words a tie comes to share, by how many leading bits its keys have in common.
  depth = @depth
  var lengths = [u8(0); 65], previous = u64(0)
  for bits, edit length in lengths { length = depth + u8(min(bits / @width, @words)) }
  for index, rank in ties.ranks[..ties.rank_count] {
    spec done = if index == 0 { 0 } else { ranks[index - 1] + 1 }

    invariant index == 0 or previous == keys[ranks[index - 1]]
    invariant every other in 0..shared.size {
      shared[other]
        == if other < done { @new_shared(keys, first_shared, other) } else { first_shared[other] }
    }

    length = lengths[(previous ^ keys[rank]).leading_zeros()]
    shared[rank] = if shared[rank] == depth { length } else { shared[rank] }
    previous = keys[rank]
  }

  proof round_is_done(
    self,
    text,
    keys,
    first_keys,
    first_shared,
    shared,
    end_of_runs(edges, edges.size / 2),
  )
}
