part of plain

pub proof fn tally_joins_codes(text: [u32], low: Int, middle: Int, high: Int, from: Int, to: Int) {
  require low <= middle <= high
  claim tally(text, low, high, from, to)
    == tally(text, low, middle, from, to) + tally(text, middle, high, from, to)
}

pub proof fn tally_joins_positions(
  text: [u32],
  low: Int,
  high: Int,
  from: Int,
  middle: Int,
  to: Int,
) {
  require from <= middle <= to
  claim tally(text, low, high, from, to)
    == tally(text, low, high, from, middle) + tally(text, low, high, middle, to)
}

pub proof fn tally_of_no_codes(text: [u32], code: Int, from: Int, to: Int) {
  claim tally(text, code, code, from, to) == 0
}

pub proof fn tally_of_all_codes(text: [u32], high: Int, from: Int, to: Int) {
  require from <= to, high > 0, every number in text { number + 1 < high }
  claim tally(text, 0, high, from, to) == to - from
}

// A position that's counted makes the tally up to it less than the whole.
pub proof fn tally_has(text: [u32], low: Int, high: Int, from: Int, position: Int, to: Int) {
  require from <= position < to, low <= code_before(text, position, 0) < high
  claim tally(text, low, high, from, position + 1) == tally(text, low, high, from, position) + 1
  claim tally(text, low, high, from, position) < tally(text, low, high, from, to)
}

// Ranks that each share `length` words with the one before all have the same words.
pub proof fn run_agrees(
  text: [u32],
  positions: [Int],
  shared: [u8],
  limit: Int,
  first: Int,
  last: Int,
  length: Int,
) {
  require are_sorted(text, positions, shared, limit),
    0 <= first <= last < positions.size,
    last < shared.size
  require every rank in first + 1..last + 1 { shared[rank] >= length }
  decreases last - first
  claim agree(text, positions[last], positions[first], length)

  if first < last {
    run_agrees(text, positions, shared, limit, first, last - 1, length)
  }
}

pub proof fn tally_counts(text: [u32], low: Int, high: Int, end: Int) {
  require 0 <= end
  claim tally(text, low, high, 0, end)
    == range_list(0, end).filter(position => low <= code_before(text, position, 0) < high).size
}

// If there are as many as the tally, and none is repeated, then none is missing.
pub proof fn distinct_are_all_after(text: [u32], low: Int, high: Int, positions: [Int]) {
  require positions.size == tally(text, low, high, 0, text.size)
  require every position in positions {
    0 <= position < text.size and low <= code_before(text, position, 0) < high
  }

  require every later in 0..positions.size {
    every earlier in 0..later { positions[earlier] != positions[later] }
  }

  claim are_all_after(text, low, high, positions)

  tally_counts(text, low, high, text.size)
  distinct_members_are_all(positions, positions_after(text, low, high))
}

proof fn distinct_members_are_all(items: [Int], all: [Int]) {
  require items.size == all.size, every item in items { all.has(item) }
  require every later in 0..items.size {
    every earlier in 0..later { items[earlier] != items[later] }
  }

  decreases items.size
  claim is_permutation(items, all)

  if items.last() is some(last) and all.find(last) is some(at) {
    rest = items[..items.size - 1]
    distinct_members_are_all(rest, all.without(at))
  }
}

pub proof fn all_after_are_inside(text: [u32], low: Int, high: Int, positions: [Int]) {
  require are_all_after(text, low, high, positions)
  claim positions.size <= text.size
  claim every position in positions {
    0 <= position < text.size and low <= code_before(text, position, 0) < high
  }
}

pub proof fn count_is_of_places(text: [u32], phrase: [u32]) {
  claim count(text, phrase)
    == places_after(text, phrase, phrase.size).size
      + Int(has_words(text, text.size, phrase, phrase.size))

  count_same(
    range_list(0, text.size + 1),
    end => occurs_before(text, phrase, end),
    end => has_words(text, end, phrase, phrase.size),
  )
}

// Any two ranks are in order, and not just neighbors.
pub proof fn ranks_follow(
  text: [u32],
  positions: [Int],
  shared: [u8],
  limit: Int,
  first: Int,
  last: Int,
) {
  require are_sorted(text, positions, shared, limit),
    0 <= first <= last < positions.size,
    last < shared.size,
    0 <= limit
  decreases last - first
  claim follows(
    text,
    positions[first],
    positions[last],
    least_shared(shared, first, last, limit),
    limit,
  )

  if first < last {
    ranks_follow(text, positions, shared, limit, first, last - 1)
  }
}

// If a shard's ranks first..end are just those with some words, they're all the text's places.
pub proof fn ranks_are_places(
  text: [u32],
  low: Int,
  high: Int,
  positions: [Int],
  first: Int,
  end: Int,
  words: [u32],
  length: Int,
) {
  require are_all_after(text, low, high, positions), 0 <= first <= end <= positions.size
  require 0 < length <= words.size, low <= words[words.size - 1] + 1 < high
  require every rank, position in positions {
    (first <= rank < end) == has_words(text, position, words, length)
  }

  claim is_permutation(positions[first..end], places_after(text, words, length))

  prove every count in 0..positions.size + 1 {
    positions[..count].filter(position => has_words(text, position, words, length))
      == positions[min(first, count)..min(end, count)]
  }

  places_are_after(text, low, high, words, length, text.size)
}

proof fn places_are_after(text: [u32], low: Int, high: Int, words: [u32], length: Int, end: Int) {
  require 0 < length <= words.size, low <= words[words.size - 1] + 1 < high, 0 <= end
  decreases end
  claim range_list(0, end)
      .filter(position => low <= code_before(text, position, 0) < high)
      .filter(position => has_words(text, position, words, length))
    == range_list(0, end).filter(position => has_words(text, position, words, length))

  if end > 0 {
    places_are_after(text, low, high, words, length, end - 1)
    prove range_list(0, end) == range_list(0, end - 1) + [end - 1]
  }
}

pub proof fn longer_places(text: [u32], words: [u32], shorter: Int, longer: Int, end: Int) {
  require 0 <= shorter <= longer, 0 <= end
  decreases end
  claim range_list(0, end)
      .filter(position => has_words(text, position, words, shorter))
      .count(position => has_words(text, position, words, longer))
    == range_list(0, end).filter(position => has_words(text, position, words, longer)).size

  if end > 0 { longer_places(text, words, shorter, longer, end - 1) }
}

pub proof fn spaces_are_no_words(text: [u8]) {
  require every byte in text { byte.is_space() }
  claim text.word_list() == []
}

pub proof fn letters_are_one_word(text: [u8]) {
  require text.size > 0, every byte in text { not byte.is_space() }
  claim text.word_list() == [text]
}

pub proof fn words_split(text: [u8], at: Int) {
  require is_between_words(text, at)
  decreases text.size
  claim text.word_list() == text[..at].word_list() + text[at..].word_list()

  start = text.word_start(0)
  if start < at {
    end = text.word_end(start + 1)
    words_split(text[end..], at - end)
  }
}
