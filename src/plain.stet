// What a plain scan of a text of word numbers would find. Only claims use this module.
//
// A position stands for the context before it. As in pages.stet, a word's code is its number plus
// one, and the nothing before the text has the code 0.

pub spec fn code_at(text: [u32], position: Int) -> Int {
  claim result >= 0

  if 0 <= position < text.size { text[position] + 1 } else { 0 }
}

// The code of the word that's `depth` words before the last of a position's context.
pub spec fn code_before(text: [u32], position: Int, depth: Int) -> Int {
  code_at(text, position - 1 - depth)
}

// How many of the positions in from..to come just after a code in low..high.
pub spec fn tally(text: [u32], low: Int, high: Int, from: Int, to: Int) -> Int {
  decreases max(to - from, 0)
  claim 0 <= result <= max(to - from, 0)

  if to <= from { return 0 }
  tally(text, low, high, from, to - 1) + Int(low <= code_before(text, to - 1, 0) < high)
}

pub proof fn tally_joins_codes(text: [u32], low: Int, middle: Int, high: Int, from: Int, to: Int) {
  require low <= middle <= high
  claim tally(text, low, high, from, to)
    == tally(text, low, middle, from, to) + tally(text, middle, high, from, to)
}

pub proof fn tally_joins_positions(
  text: [u32],
  low: Int,
  high: Int,
  from: Int,
  middle: Int,
  to: Int,
) {
  require from <= middle <= to
  claim tally(text, low, high, from, to)
    == tally(text, low, high, from, middle) + tally(text, low, high, middle, to)
}

pub proof fn tally_of_no_codes(text: [u32], code: Int, from: Int, to: Int) {
  claim tally(text, code, code, from, to) == 0
}

pub proof fn tally_of_all_codes(text: [u32], high: Int, from: Int, to: Int) {
  require from <= to, high > 0, every number in text { number + 1 < high }
  claim tally(text, 0, high, from, to) == to - from
}

// A position that's counted makes the tally up to it less than the whole.
pub proof fn tally_has(text: [u32], low: Int, high: Int, from: Int, position: Int, to: Int) {
  require from <= position < to, low <= code_before(text, position, 0) < high
  claim tally(text, low, high, from, position + 1) == tally(text, low, high, from, position) + 1
  claim tally(text, low, high, from, position) < tally(text, low, high, from, to)
}

// Whether two contexts have the same latest `length` words.
pub spec fn agree(text: [u32], a: Int, b: Int, length: Int) -> Bool {
  every depth in 0..length { code_before(text, a, depth) == code_before(text, b, depth) }
}

// Whether b's context can come next after a's, when they're sorted by their latest `limit` words,
// and they have just `shared` of those in common.
pub spec fn follows(text: [u32], a: Int, b: Int, shared: Int, limit: Int) -> Bool {
  0 <= shared <= limit
    and agree(text, a, b, shared)
    and (shared == limit or code_before(text, a, shared) < code_before(text, b, shared))
}

// Whether the positions are sorted by their latest `limit` words, and `shared` says how many of
// those each has in common with the one before. After that it's all zeros.
pub spec fn are_sorted(text: [u32], positions: [Int], shared: [u8], limit: Int) -> Bool {
  opaque
  shared.size > positions.size
    and shared[0] == 0
    and (every rank in positions.size..shared.size { shared[rank] == 0 })
    and every rank in 1..positions.size {
      follows(text, positions[rank - 1], positions[rank], shared[rank], limit)
    }
}

// Whether these are the positions that come just after a code in low..high, once each.
pub spec fn are_all_after(text: [u32], low: Int, high: Int, positions: [Int]) -> Bool {
  opaque
  is_permutation(positions, positions_after(text, low, high))
}

pub spec fn positions_after(text: [u32], low: Int, high: Int) -> [Int] {
  range_list(0, text.size).filter(position => low <= code_before(text, position, 0) < high)
}

// Ranks that each share `length` words with the one before all have the same words.
pub proof fn run_agrees(
  text: [u32],
  positions: [Int],
  shared: [u8],
  limit: Int,
  first: Int,
  last: Int,
  length: Int,
) {
  require are_sorted(text, positions, shared, limit),
    0 <= first <= last < positions.size,
    last < shared.size
  require every rank in first + 1..last + 1 { shared[rank] >= length }
  decreases last - first
  claim agree(text, positions[last], positions[first], length)

  if first < last {
    run_agrees(text, positions, shared, limit, first, last - 1, length)
  }
}

pub proof fn tally_counts(text: [u32], low: Int, high: Int, end: Int) {
  require 0 <= end
  claim tally(text, low, high, 0, end)
    == range_list(0, end).filter(position => low <= code_before(text, position, 0) < high).size
}

// If there are as many as the tally, and none is repeated, then none is missing.
pub proof fn distinct_are_all_after(text: [u32], low: Int, high: Int, positions: [Int]) {
  require positions.size == tally(text, low, high, 0, text.size)
  require every position in positions {
    0 <= position < text.size and low <= code_before(text, position, 0) < high
  }

  require every later in 0..positions.size {
    every earlier in 0..later { positions[earlier] != positions[later] }
  }

  claim are_all_after(text, low, high, positions)

  tally_counts(text, low, high, text.size)
  distinct_members_are_all(positions, positions_after(text, low, high))
}

proof fn distinct_members_are_all(items: [Int], all: [Int]) {
  require items.size == all.size, every item in items { all.has(item) }
  require every later in 0..items.size {
    every earlier in 0..later { items[earlier] != items[later] }
  }

  decreases items.size
  claim is_permutation(items, all)

  if items.last() is some(last) and all.find(last) is some(at) {
    rest = items[..items.size - 1]
    distinct_members_are_all(rest, all.without(at))
  }
}

pub proof fn all_after_are_inside(text: [u32], low: Int, high: Int, positions: [Int]) {
  require are_all_after(text, low, high, positions)
  claim positions.size <= text.size
  claim every position in positions {
    0 <= position < text.size and low <= code_before(text, position, 0) < high
  }
}

// Whether the text has the last `length` of the words just before this position.
pub spec fn has_words(text: [u32], position: Int, words: [u32], length: Int) -> Bool {
  0 <= length <= words.size and every depth in 0..length {
    code_before(text, position, depth) == words[words.size - 1 - depth] + 1
  }
}

// The positions that have the last `length` of the words before them, and some word after.
pub spec fn places_after(text: [u32], words: [u32], length: Int) -> [Int] {
  range_list(0, text.size).filter(position => has_words(text, position, words, length))
}

// How many times the phrase occurs in the text. Occurrences may overlap.
pub spec fn count<T: Exact + Equal>(text: [T], phrase: [T]) -> Int {
  range_list(0, text.size + 1).count(end => occurs_before(text, phrase, end))
}

pub spec fn occurs_before<T: Exact + Equal>(text: [T], phrase: [T], end: Int) -> Bool {
  phrase.size <= end <= text.size
    and every index in 0..phrase.size { text[end - phrase.size + index] == phrase[index] }
}

pub proof fn count_is_of_places(text: [u32], phrase: [u32]) {
  claim count(text, phrase)
    == places_after(text, phrase, phrase.size).size
      + Int(has_words(text, text.size, phrase, phrase.size))

  count_same(
    range_list(0, text.size + 1),
    end => occurs_before(text, phrase, end),
    end => has_words(text, end, phrase, phrase.size),
  )
}

// How many words two ranks have in common, going by those between them.
pub spec fn least_shared(shared: [u8], first: Int, last: Int, limit: Int) -> Int {
  opaque

  require 0 <= first <= last < shared.size
  decreases last - first
  claim result <= limit and every rank in first + 1..last + 1 { result <= shared[rank] }
  claim result == limit or any rank in first + 1..last + 1 { result == shared[rank] }

  if first == last {
    limit
  } else {
    min(least_shared(shared, first, last - 1, limit), shared[last])
  }
}

// Any two ranks are in order, and not just neighbors.
pub proof fn ranks_follow(
  text: [u32],
  positions: [Int],
  shared: [u8],
  limit: Int,
  first: Int,
  last: Int,
) {
  require are_sorted(text, positions, shared, limit),
    0 <= first <= last < positions.size,
    last < shared.size,
    0 <= limit
  decreases last - first
  claim follows(
    text,
    positions[first],
    positions[last],
    least_shared(shared, first, last, limit),
    limit,
  )

  if first < last {
    ranks_follow(text, positions, shared, limit, first, last - 1)
  }
}

// If a shard's ranks first..end are just those with some words, they're all the text's places.
pub proof fn ranks_are_places(
  text: [u32],
  low: Int,
  high: Int,
  positions: [Int],
  first: Int,
  end: Int,
  words: [u32],
  length: Int,
) {
  require are_all_after(text, low, high, positions), 0 <= first <= end <= positions.size
  require 0 < length <= words.size, low <= words[words.size - 1] + 1 < high
  require every rank, position in positions {
    (first <= rank < end) == has_words(text, position, words, length)
  }

  claim is_permutation(positions[first..end], places_after(text, words, length))

  prove every count in 0..positions.size + 1 {
    positions[..count].filter(position => has_words(text, position, words, length))
      == positions[min(first, count)..min(end, count)]
  }

  places_are_after(text, low, high, words, length, text.size)
}

proof fn places_are_after(text: [u32], low: Int, high: Int, words: [u32], length: Int, end: Int) {
  require 0 < length <= words.size, low <= words[words.size - 1] + 1 < high, 0 <= end
  decreases end
  claim range_list(0, end)
      .filter(position => low <= code_before(text, position, 0) < high)
      .filter(position => has_words(text, position, words, length))
    == range_list(0, end).filter(position => has_words(text, position, words, length))

  if end > 0 {
    places_are_after(text, low, high, words, length, end - 1)
    prove range_list(0, end) == range_list(0, end - 1) + [end - 1]
  }
}

pub proof fn longer_places(text: [u32], words: [u32], shorter: Int, longer: Int, end: Int) {
  require 0 <= shorter <= longer, 0 <= end
  decreases end
  claim range_list(0, end)
      .filter(position => has_words(text, position, words, shorter))
      .count(position => has_words(text, position, words, longer))
    == range_list(0, end).filter(position => has_words(text, position, words, longer)).size

  if end > 0 { longer_places(text, words, shorter, longer, end - 1) }
}

// Whether cutting the text here leaves each word whole.
pub spec fn is_between_words(text: [u8], at: Int) -> Bool {
  0 <= at <= text.size
    and (at == 0 or at == text.size or text[at - 1].is_space() or text[at].is_space())
}

pub proof fn spaces_are_no_words(text: [u8]) {
  require every byte in text { byte.is_space() }
  claim text.word_list() == []
}

pub proof fn letters_are_one_word(text: [u8]) {
  require text.size > 0, every byte in text { not byte.is_space() }
  claim text.word_list() == [text]
}

pub proof fn words_split(text: [u8], at: Int) {
  require is_between_words(text, at)
  decreases text.size
  claim text.word_list() == text[..at].word_list() + text[at..].word_list()

  start = text.word_start(0)
  if start >= at {} else {
    end = text.word_end(start + 1)
    words_split(text[end..], at - end)
  }
}

// Whether the numbers stand for these words, in a dictionary that lists the words by number.
pub spec fn spell(numbers: [u32], dictionary: [[u8]], words: [[u8]]) -> Bool {
  numbers.size == words.size and every index, number in numbers {
    number < dictionary.size and dictionary[number] == words[index]
  }
}

pub spec fn are_different(words: [[u8]]) -> Bool {
  every later in 0..words.size {
    every earlier in 0..later { words[earlier] != words[later] }
  }
}

// Whether the text has this word straight after the last `length` of the words.
pub spec fn comes_after(text: [u32], words: [u32], length: Int, word: Int) -> Bool {
  any position in 0..text.size {
    text[position] == word and has_words(text, position, words, length)
  }
}

// And how many times it does.
pub spec fn times_after(text: [u32], words: [u32], length: Int, word: Int) -> Int {
  opaque

  claim result >= 0 and (result > 0) == comes_after(text, words, length, word)

  places_after(text, words, length).count(place => code_at(text, place) - 1 == word)
}

// Whether the word would complete `limit` + 1 in a row that are in the text, or already said.
pub spec fn is_barred(text: [u32], said: [u32], limit: Int, word: Int) -> Bool {
  comes_after(text, said, limit, word) or comes_after(said, said, limit, word)
}

// Whether all the words that the text has after the last `length` that were said are barred.
pub spec fn are_all_barred(text: [u32], said: [u32], limit: Int, length: Int) -> Bool {
  every word: u32 {
    if comes_after(text, said, length, word) { is_barred(text, said, limit, word) }
  }
}

// Whether none of the words after the first `given` was barred when it was said.
pub spec fn keeps_to(text: [u32], said: [u32], given: Int, limit: Int) -> Bool {
  opaque
  every at, word in said { at < given or not is_barred(text, said[..at], limit, word) }
}
