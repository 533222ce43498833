part of sorting

spec fn positions_in(keys: [u64], position_mask: u64) -> [Int] {
  keys.map(key => Int(key & position_mask & 0xffff_ffff))
}

// Whether they're the same positions, and each rank's latest `depth` words are as they were.
spec fn are_rearranged(text: [u32], positions: [Int], before: [Int], depth: Int) -> Bool {
  opaque
  positions.size == before.size
    and is_permutation(positions, before)
    and every rank in 0..positions.size { plain.agree(text, positions[rank], before[rank], depth) }
}

proof fn rearranged_twice(text: [u32], last: [Int], middle: [Int], first: [Int], depth: Int) {
  require are_rearranged(text, last, middle, depth),
    are_rearranged(text, middle, first, 1),
    depth >= 1
  claim are_rearranged(text, last, first, 1)
}

proof fn rearranged_is_by_word(
  text: [u32],
  first_code: Int,
  word_starts: [u32],
  positions: [Int],
  before: [Int],
) {
  spec end_code = first_code + word_starts.size - 1

  require are_rearranged(text, positions, before, 1),
    are_by_word(text, first_code, word_starts, before)
  require plain.are_all_after(text, first_code, end_code, before)

  claim are_by_word(text, first_code, word_starts, positions)
  claim plain.are_all_after(text, first_code, end_code, positions)
}

// Keys

// Whether a key has room for the round's words above any position of the text.
spec fn Round.fits(self, text_size: Int) -> Bool {
  @width >= 2
    and @depth + @words <= max_depth
    and 0 <= @words * @width <= 57
    and @word_mask == ~(u64.max_value() >> (@words * @width))
    and @word_mask & @position_mask == 0
    and (@position_mask >> 1) & ~@position_mask == 0
    and 0 < text_size <= @position_mask <= u32.max_value()
}

spec fn Round.is_for(self, layout: Layout) -> Bool {
  @fits(layout.size)
    and @width == layout.width()
    and @position_mask == (1 << layout.size.bit_width()) - 1
}

spec fn Round.is_first(self, layout: Layout) -> Bool {
  @is_for(layout) and @depth == 1 and (@words + 1) * @width <= 57
}

proof fn masks_are_apart(word_bits: Int, position_bits: Int) {
  require 0 <= word_bits <= 57, 0 <= position_bits <= 32, word_bits + position_bits <= 64

  spec position_mask = (u64(1) <<% position_bits) -% 1
  claim ~(u64.max_value() >> word_bits) & position_mask == 0 by bits
  claim (position_mask >> 1) & ~position_mask == 0 by bits
}

// Whether the key has the round's words for the position that it holds.
spec fn Round.is_key(self, text: [u32], key: u64) -> Bool {
  opaque
  pages.is_key(key, @width, @words, text, key & @position_mask, @depth)
}

proof fn masking_keeps_field(
  key: u64,
  position: u64,
  word_bits: Int,
  position_mask: u64,
  offset: Int,
  width: Width,
) {
  spec word_mask = ~(u64.max_value() >> word_bits)

  require 0 <= offset, offset + width <= word_bits <= 57, position & word_mask == 0

  claim (((key & word_mask) | position) >> (64 - offset - width))
    == (key >> (64 - offset - width)) by bits
}

proof fn key_is_right(round: Round, text: [u32], key: u64, position: Int) {
  require round.fits(text.size), 0 <= position < text.size
  require pages.is_key(key, round.width, round.words, text, position, round.depth)

  spec made = (key & round.word_mask) | u64(position)
  claim made & round.position_mask == position and round.is_key(text, made)

  position_fits(key, u64(position), round.word_mask, round.position_mask)
  prove every index in 0..round.words {
    pages.word_of(made, round.width, index) == pages.word_of(key, round.width, index)
  } by {
    masking_keeps_field(
      key,
      u64(position),
      round.words * round.width,
      round.position_mask,
      index * round.width,
      round.width,
    )
  }
}

proof fn position_fits(key: u64, position: u64, word_mask: u64, position_mask: u64) {
  require word_mask & position_mask == 0,
    (position_mask >> 1) & ~position_mask == 0,
    position <= position_mask
  claim position & word_mask == 0
    and ((key & word_mask) | position) & position_mask == position by bits
}

proof fn shift_drops_field(key: u64, offset: Int, width: Width) {
  require 0 <= offset, offset + 2 * width <= 64

  spec mask = low_bits.low_mask(width)
  claim ((key <<% width) >> (64 - offset - width)) & mask
    == (key >> (64 - offset - 2 * width)) & mask
}

proof fn first_key_is_right(round: Round, text: [u32], key: u64, position: Int) {
  require round.fits(text.size),
    0 <= position < text.size,
    round.depth == 1,
    (round.words + 1) * round.width <= 57
  require pages.is_key(key, round.width, round.words + 1, text, position, 0)

  spec made = ((key <<% round.width) & round.word_mask) | u64(position)
  claim key >> (64 - round.width) == code_before(text, position, 0)
  claim made & round.position_mask == position and round.is_key(text, made)

  width = round.width
  prove (key >> (64 - width)) & low_bits.low_mask(width) == key >> (64 - width) by bits
  prove pages.word_of(key, width, 0) == key >> (64 - width)
  prove every index in 0..round.words {
    pages.word_of(key <<% width, width, index) == pages.word_of(key, width, index + 1)
  } by {
    shift_drops_field(key, index * width, width)
  }

  key_is_right(round, text, key <<% width, position)
}

// The first round

spec data Gathering { text: List<u32>, word_starts: List<u32>, page_end: Int }

spec fn Round.can_gather(
  self,
  whole: [u8],
  page_start: Int,
  offsets: [u16],
  first_code: Int,
  known: Gathering,
) -> Bool {
  (text, end_code) = (known.text, first_code + known.word_starts.size - 1)
  @fits(text.size)
    and @depth == 1
    and (@words + 1) * @width <= 57
    and packs(whole, @width, text, -pages.lead, text.size)
    and are_word_starts(text, first_code, known.word_starts)
    and 0 <= page_start <= known.page_end <= text.size
    and page_start * @width % 8 == 0
    and offsets.size == tally(text, first_code, end_code, page_start, known.page_end)
    and every index, offset in offsets {
      page_start + offset < known.page_end
        and first_code <= code_before(text, page_start + offset, 0) < end_code
        and tally(text, first_code, end_code, page_start, page_start + offset) == index
    }
}

proof fn page_is_packed(whole: [u8], width: Width, text: [u32], page_start: Int) {
  require packs(whole, width, text, -pages.lead, text.size),
    0 <= page_start <= text.size,
    page_start * width % 8 == 0
  claim 0 <= page_start * width / 8 <= whole.size
  claim packs(whole[page_start * width / 8..], width, text, page_start - pages.lead, text.size)

  pages.packs_part(
    whole,
    page_start * width / 8,
    whole.size,
    width,
    text,
    -pages.lead,
    text.size,
    page_start - pages.lead,
    text.size,
  )
}

// The rank that a position has while only its latest word counts.
spec fn first_rank(
  text: [u32],
  first_code: Int,
  word_starts: [u32],
  word: Int,
  position: Int,
) -> Int {
  (word_starts.get(word) else 0)
    + tally(text, first_code + word, first_code + word + 1, 0, position)
}

spec fn are_next(text: [u32], first_code: Int, word_starts: [u32], done: Int, next: [u32]) -> Bool {
  opaque
  next.size == word_starts.size and every word in 0..word_starts.size - 1 {
    next[word] == first_rank(text, first_code, word_starts, word, done)
  }
}

// Whether the positions before `done` have their keys in place.
spec fn Round.has_gathered(
  self,
  text: [u32],
  first_code: Int,
  word_starts: [u32],
  done: Int,
  keys: [u64],
) -> Bool {
  opaque
  word_starts.size > 0
    and keys.size == word_starts[word_starts.size - 1]
    and every word in 0..word_starts.size - 1 {
      every rank in word_starts[word]..first_rank(text, first_code, word_starts, word, done) {
        rank < keys.size
          and @is_key(text, keys[rank])
          and keys[rank] & @position_mask < text.size
          and code_before(text, keys[rank] & @position_mask, 0) == first_code + word
          and first_rank(text, first_code, word_starts, word, keys[rank] & @position_mask) == rank
      }
    }
}

// Nothing has to be done for a stretch of the text that has none of the shard's positions.
proof fn skips_to(
  round: Round,
  text: [u32],
  first_code: Int,
  word_starts: [u32],
  keys: [u64],
  next: [u32],
  from: Int,
  done: Int,
  to: Int,
) {
  spec end_code = first_code + word_starts.size - 1

  require round.has_gathered(text, first_code, word_starts, done, keys),
    are_next(text, first_code, word_starts, done, next)
  require 0 <= from <= done, from <= to
  require tally(text, first_code, end_code, from, done)
    == tally(text, first_code, end_code, from, to)

  claim round.has_gathered(text, first_code, word_starts, to, keys)
    and are_next(text, first_code, word_starts, to, next)

  (low, high) = (min(done, to), max(done, to))
  plain.tally_joins_positions(text, first_code, end_code, from, low, high)
  prove every word in 0..word_starts.size - 1 {
    first_rank(text, first_code, word_starts, word, done)
      == first_rank(text, first_code, word_starts, word, to)
  } by {
    code = first_code + word
    plain.tally_joins_positions(text, code, code + 1, 0, low, high)
  }
}

proof fn has_free_place(
  text: [u32],
  first_code: Int,
  word_starts: [u32],
  position: Int,
  next: [u32],
) {
  spec word = code_before(text, position, 0) - first_code

  require are_word_starts(text, first_code, word_starts),
    are_next(text, first_code, word_starts, position, next)
  require 0 <= position < text.size, 0 <= word < word_starts.size - 1

  claim next.size == word_starts.size
    and word_starts[word] <= next[word] < word_starts[word + 1] <= word_starts[word_starts.size - 1]
}

proof fn gathers_one(
  round: Round,
  text: [u32],
  first_code: Int,
  word_starts: [u32],
  position: Int,
  keys: [u64],
  next: [u32],
  more_keys: [u64],
  later: [u32],
) {
  spec word = code_before(text, position, 0) - first_code

  require are_word_starts(text, first_code, word_starts),
    0 <= position < text.size,
    0 <= word < word_starts.size - 1
  require round.has_gathered(text, first_code, word_starts, position, keys),
    are_next(text, first_code, word_starts, position, next)
  require word < next.size,
    later.size == next.size,
    more_keys.size == keys.size,
    next[word] < keys.size
  require every other in 0..next.size { later[other] == next[other] + Int(other == word) }
  require every rank in 0..keys.size { rank == next[word] or more_keys[rank] == keys[rank] }
  require round.is_key(text, more_keys[next[word]]),
    more_keys[next[word]] & round.position_mask == position

  claim round.has_gathered(text, first_code, word_starts, position + 1, more_keys)
  claim are_next(text, first_code, word_starts, position + 1, later)

  has_free_place(text, first_code, word_starts, position, next)
}

spec fn is_shared_by_word(shared: [u8], word_starts: [u32]) -> Bool {
  size = word_starts.last() else return false
  shared.size == size + padding and every rank in 0..shared.size {
    shared[rank]
      == Int(rank < size and not any word in 0..word_starts.size { word_starts[word] == rank })
  }
}

// The word whose ranks include this one.
pub spec fn word_of_rank(word_starts: [u32], rank: Int, count: Int) -> Int {
  require 0 <= count < word_starts.size, word_starts[0] <= rank < word_starts[count]
  decreases count
  claim 0 <= result < count and word_starts[result] <= rank < word_starts[result + 1]

  if word_starts[count - 1] <= rank {
    count - 1
  } else {
    word_of_rank(word_starts, rank, count - 1)
  }
}

proof fn first_keys_are_in_order(
  round: Round,
  text: [u32],
  first_code: Int,
  word_starts: [u32],
  keys: [u64],
  shared: [u8],
) {
  spec positions = positions_in(keys, round.position_mask)
  spec count = word_starts.size - 1

  require are_word_starts(text, first_code, word_starts),
    is_shared_by_word(shared, word_starts),
    round.fits(text.size)
  require round.has_gathered(text, first_code, word_starts, text.size, keys)

  claim keys.size == word_starts[count]
  claim every key in keys {
    round.is_key(text, key) and key & round.position_mask < text.size
  }

  claim are_by_word(text, first_code, word_starts, positions)
  claim plain.are_sorted(text, positions, shared, 1)
  claim plain.are_all_after(text, first_code, first_code + count, positions)
  claim are_rearranged(text, positions, positions, 1)

  plain.tally_of_no_codes(text, first_code, 0, text.size)
  prove every word in 0..count {
    first_rank(text, first_code, word_starts, word, text.size) == word_starts[word + 1]
  }

  prove every rank in 0..keys.size {
    word = word_of_rank(word_starts, rank, count)
    round.is_key(text, keys[rank])
      and 0 <= positions[rank] < text.size
      and code_before(text, positions[rank], 0) == first_code + word
      and first_rank(text, first_code, word_starts, word, positions[rank]) == rank
  }

  plain.distinct_are_all_after(text, first_code, first_code + count, positions)
}

proof fn positions_are_masked(keys: [u64], position_mask: u64) {
  require position_mask <= u32.max_value()
  claim every rank in 0..keys.size {
    positions_in(keys, position_mask)[rank] == keys[rank] & position_mask
  }
}

// Ties

spec fn has_zeros(shared: [u8]) -> Bool {
  shared.size >= padding
    and shared[0] == 0
    and every rank in shared.size - padding..shared.size { shared[rank] == 0 }
}

proof fn untied_is_sorted(text: [u32], positions: [Int], shared: [u8], depth: Int) {
  require plain.are_sorted(text, positions, shared, depth), depth <= max_depth
  require every rank in 0..shared.size { shared[rank] != depth }
  claim plain.are_sorted(text, positions, shared, max_depth)
}

// Whether a rank is tied with the one before.
spec fn is_tied(shared: [u8], depth: u8, rank: Int) -> Bool {
  0 <= rank < shared.size and shared[rank] == depth
}

spec fn edge_flags(shared: [u8], depth: u8) -> [Bool] {
  opaque

  claim result.size == shared.size
  claim every rank in 0..shared.size {
    result[rank] == (is_tied(shared, depth, rank) != is_tied(shared, depth, rank + 1))
  }

  range_list(0, shared.size)
    .map(rank => is_tied(shared, depth, rank) != is_tied(shared, depth, rank + 1))
}

spec fn rank_flags(shared: [u8], depth: u8) -> [Bool] {
  opaque

  claim result.size == shared.size
  claim every rank in 0..shared.size {
    result[rank] == (is_tied(shared, depth, rank) or is_tied(shared, depth, rank + 1))
  }

  range_list(0, shared.size)
    .map(rank => is_tied(shared, depth, rank) or is_tied(shared, depth, rank + 1))
}

proof fn masks_have_flags(shared: [u8], depth: u8, at: Int, next: u64, carried: u64) {
  require 0 <= at, at + 65 <= shared.size, carried == Int(shared[at] == depth)
  require every k in 0..64 { has_bit(next, k) == (shared[at + 1 + k] == depth) }

  spec previous = (next <<% 1) | carried
  claim every k in 0..64 {
    has_bit(next ^ previous, k) == edge_flags(shared, depth)[at + k]
  }

  claim every k in 0..64 {
    has_bit(next | previous, k) == rank_flags(shared, depth)[at + k]
  }

  claim next >> 63 == Int(shared[at + 64] == depth)
}

// Whether first..=last is the first run of ties from `from` on.
spec fn is_run(shared: [u8], depth: u8, from: Int, first: Int, last: Int) -> Bool {
  0 <= from <= first < last < shared.size - padding
    and (every rank in from..first + 1 { shared[rank] != depth })
    and (every rank in first + 1..last + 1 { shared[rank] == depth })
    and shared[last + 1] != depth
}

spec fn end_of_runs(edges: [u32], count: Int) -> Int {
  if 0 < 2 * count <= edges.size { edges[2 * count - 1] + 1 } else { 0 }
}

spec fn are_runs(edges: [u32], shared: [u8], depth: u8) -> Bool {
  edges.size % 2 == 0
    and (every run in 0..edges.size / 2 {
      is_run(shared, depth, end_of_runs(edges, run), edges[2 * run], edges[2 * run + 1])
    })
    and every rank in end_of_runs(edges, edges.size / 2)..shared.size { shared[rank] != depth }
}

// Whether `rank` is the first from `from` on that's in a run.
spec fn is_next_tied(shared: [u8], depth: u8, from: Int, rank: Int) -> Bool {
  0 <= from <= rank < shared.size - padding
    and (shared[rank] == depth or shared[rank + 1] == depth)
    and (shared[rank] != depth or 0 < from == rank)
    and every other in from..rank { shared[other] != depth and shared[other + 1] != depth }
}

spec fn are_tied(ranks: [u32], shared: [u8], depth: u8) -> Bool {
  (every index, rank in ranks {
    is_next_tied(shared, depth, if index == 0 { 0 } else { ranks[index - 1] + 1 }, rank)
  })
    and every rank in (if ranks.size == 0 { 0 } else { ranks[ranks.size - 1] + 1 })..shared.size {
      not is_tied(shared, depth, rank) and not is_tied(shared, depth, rank + 1)
    }
}

spec fn Ties.are_for(self, shared: [u8], depth: u8) -> Bool {
  @edge_count <= @edges.size
    and @rank_count <= @ranks.size
    and are_runs(@edges[..@edge_count], shared, depth)
    and are_tied(@ranks[..@rank_count], shared, depth)
}

// Between two edges, the ranks are all tied or all untied, by turns.
proof fn ties_alternate(edges: [u32], shared: [u8], depth: u8, end: Int, index: Int) {
  require bit_lists.lists(edges, edge_flags(shared, depth), end),
    has_zeros(shared),
    depth > 0,
    0 <= index <= edges.size
  decreases index

  spec from = if index == 0 { 0 } else { edges[index - 1] + 1 }
  spec to = if index == edges.size { end } else { Int(edges[index]) }
  claim from <= to
    and every rank in from..to + 1 { is_tied(shared, depth, rank) == (index % 2 == 1) }

  if index > 0 { ties_alternate(edges, shared, depth, end, index - 1) }
}

proof fn edges_are_runs(edges: [u32], shared: [u8], depth: u8, end: Int) {
  require bit_lists.lists(edges, edge_flags(shared, depth), end),
    has_zeros(shared),
    depth > 0,
    end >= shared.size - padding
  claim are_runs(edges, shared, depth)

  ties_alternate(edges, shared, depth, end, edges.size)
  prove not is_tied(shared, depth, end)
}

proof fn ranks_are_tied(ranks: [u32], shared: [u8], depth: u8, end: Int) {
  require bit_lists.lists(ranks, rank_flags(shared, depth), end),
    has_zeros(shared),
    depth > 0,
    end >= shared.size - padding
  claim are_tied(ranks, shared, depth)
}

// Later rounds

// Whether the runs before `done` have been sorted, and nothing has left its run.
spec fn Round.has_sorted(
  self,
  text: [u32],
  keys: [u64],
  first_keys: [u64],
  shared: [u8],
  done: Int,
) -> Bool {
  opaque
  keys.size == first_keys.size
    and shared.size == keys.size + padding
    and is_permutation(keys, first_keys)
    and (every rank in 0..keys.size {
      plain.agree(text, keys[rank] & @position_mask, first_keys[rank] & @position_mask, @depth)
    })
    and (every rank in 0..keys.size {
      if shared[rank] == @depth or shared[rank + 1] == @depth { @is_key(text, keys[rank]) }
    })
    and every rank in 1..min(done, keys.size) {
      if shared[rank] == @depth { keys[rank - 1] <= keys[rank] }
    }
}

proof fn ranks_have_keys(
  round: Round,
  text: [u32],
  keys: [u64],
  shared: [u8],
  ranks: [u32],
  count: Int,
) {
  require are_tied(ranks, shared, round.depth),
    shared.size == keys.size + padding,
    0 <= count <= ranks.size
  require every rank in ranks { rank < keys.size and round.is_key(text, keys[rank]) }
  decreases count
  claim every rank in 0..(if count == 0 { 0 } else { ranks[count - 1] + 1 }) {
    if shared[rank] == round.depth or shared[rank + 1] == round.depth {
      round.is_key(text, keys[rank])
    }
  }

  if count > 0 { ranks_have_keys(round, text, keys, shared, ranks, count - 1) }
}

proof fn nothing_is_sorted(round: Round, text: [u32], keys: [u64], shared: [u8], ranks: [u32]) {
  require are_tied(ranks, shared, round.depth), shared.size == keys.size + padding
  require every rank in ranks { rank < keys.size and round.is_key(text, keys[rank]) }
  claim round.has_sorted(text, keys, keys, shared, 0)

  ranks_have_keys(round, text, keys, shared, ranks, ranks.size)
}

proof fn sorts_one_run(
  round: Round,
  text: [u32],
  before: [u64],
  keys: [u64],
  first_keys: [u64],
  shared: [u8],
  done: Int,
  first: Int,
  last: Int,
) {
  spec positions = positions_in(first_keys, round.position_mask)

  require round.fits(text.size), plain.are_sorted(text, positions, shared, round.depth)
  require round.has_sorted(text, before, first_keys, shared, done),
    is_run(shared, round.depth, done, first, last)
  require keys.size == before.size, last < keys.size
  require every rank in 0..keys.size { first <= rank <= last or keys[rank] == before[rank] }
  require is_permutation(keys[first..last + 1], before[first..last + 1])
  require every rank in first + 1..last + 1 { keys[rank - 1] <= keys[rank] }

  claim round.has_sorted(text, keys, first_keys, shared, last + 1)

  unfold round.has_sorted(text, before, first_keys, shared, done)
  positions_are_masked(first_keys, round.position_mask)
  prove every rank in first..last + 1 {
    plain.agree(text, positions[rank], positions[first], round.depth)
  } by {
    plain.run_agrees(text, positions, shared, round.depth, first, rank, round.depth)
  }

  prove every key in before[first..last + 1] {
    round.is_key(text, key)
      and plain.agree(text, key & round.position_mask, positions[first], round.depth)
  }

  prove every rank in first..last + 1 {
    round.is_key(text, keys[rank])
      and plain.agree(text, keys[rank] & round.position_mask, positions[rank], round.depth)
  }

  prove keys == before[..first] + keys[first..last + 1] + before[last + 1..]
}

spec fn Round.new_shared(self, keys: [u64], shared: [u8], rank: Int) -> Int {
  if 0 < rank < keys.size and is_tied(shared, @depth, rank) {
    @depth + min((keys[rank - 1] ^ keys[rank]).leading_zeros() / @width, @words)
  } else {
    Int(shared.get(rank) else 0)
  }
}

proof fn round_is_done(
  round: Round,
  text: [u32],
  keys: [u64],
  first_keys: [u64],
  first_shared: [u8],
  shared: [u8],
  done: Int,
) {
  spec positions = positions_in(keys, round.position_mask)
  spec before = positions_in(first_keys, round.position_mask)

  require round.fits(text.size), plain.are_sorted(text, before, first_shared, round.depth)
  require round.has_sorted(text, keys, first_keys, first_shared, done),
    shared.size == first_shared.size
  require every rank in done..shared.size { rank < 0 or first_shared[rank] != round.depth }
  require every rank in 0..shared.size {
    shared[rank] == round.new_shared(keys, first_shared, rank)
  }

  require every key in first_keys { key & round.position_mask < text.size }

  claim plain.are_sorted(text, positions, shared, round.depth + round.words)
  claim are_rearranged(text, positions, before, round.depth)
  claim every key in keys { key & round.position_mask < text.size }

  unfold round.has_sorted(text, keys, first_keys, first_shared, done)
  positions_are_masked(keys, round.position_mask)
  positions_are_masked(first_keys, round.position_mask)
  prove every rank in 1..keys.size {
    plain.follows(
      text,
      positions[rank - 1],
      positions[rank],
      shared[rank],
      round.depth + round.words,
    )
  } by {
    prove plain.follows(text, before[rank - 1], before[rank], first_shared[rank], round.depth)
    prove plain.agree(text, positions[rank - 1], before[rank - 1], round.depth)
    if first_shared[rank] == round.depth { tie_is_settled(round, text, keys[rank - 1], keys[rank]) }
  }
}

proof fn tie_is_settled(round: Round, text: [u32], a: u64, b: u64) {
  spec first = a & round.position_mask
  spec second = b & round.position_mask
  spec same = min((a ^ b).leading_zeros() / round.width, round.words)

  require round.fits(text.size), round.is_key(text, a), round.is_key(text, b), a <= b
  require plain.agree(text, first, second, round.depth)

  claim plain.follows(text, first, second, round.depth + same, round.depth + round.words)

  pages.keys_compare(a, b, round.width, round.words)
}
