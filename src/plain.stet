// What a plain scan of a text of word numbers would find. Only claims use this module.
//
// A position stands for the context before it. As in pages.stet, a word's code is its number plus
// one, and the nothing before the text has the code 0.
part proofs/plain

pub spec fn code_at(text: [u32], position: Int) -> Int {
  claim result >= 0

  if 0 <= position < text.size { text[position] + 1 } else { 0 }
}

// The code of the word that's `depth` words before the last of a position's context.
pub spec fn code_before(text: [u32], position: Int, depth: Int) -> Int {
  code_at(text, position - 1 - depth)
}

// How many of the positions in from..to come just after a code in low..high.
pub spec fn tally(text: [u32], low: Int, high: Int, from: Int, to: Int) -> Int {
  decreases max(to - from, 0)
  claim 0 <= result <= max(to - from, 0)

  if to <= from { return 0 }
  tally(text, low, high, from, to - 1) + Int(low <= code_before(text, to - 1, 0) < high)
}

// Whether two contexts have the same latest `length` words.
pub spec fn agree(text: [u32], a: Int, b: Int, length: Int) -> Bool {
  every depth in 0..length { code_before(text, a, depth) == code_before(text, b, depth) }
}

// Whether b's context can come next after a's, when they're sorted by their latest `limit` words,
// and they have just `shared` of those in common.
pub spec fn follows(text: [u32], a: Int, b: Int, shared: Int, limit: Int) -> Bool {
  0 <= shared <= limit
    and agree(text, a, b, shared)
    and (shared == limit or code_before(text, a, shared) < code_before(text, b, shared))
}

// Whether the positions are sorted by their latest `limit` words, and `shared` says how many of
// those each has in common with the one before. After that it's all zeros.
pub spec fn are_sorted(text: [u32], positions: [Int], shared: [u8], limit: Int) -> Bool {
  opaque
  shared.size > positions.size
    and shared[0] == 0
    and (every rank in positions.size..shared.size { shared[rank] == 0 })
    and every rank in 1..positions.size {
      follows(text, positions[rank - 1], positions[rank], shared[rank], limit)
    }
}

// Whether these are the positions that come just after a code in low..high, once each.
pub spec fn are_all_after(text: [u32], low: Int, high: Int, positions: [Int]) -> Bool {
  opaque
  is_permutation(positions, positions_after(text, low, high))
}

pub spec fn positions_after(text: [u32], low: Int, high: Int) -> [Int] {
  range_list(0, text.size).filter(position => low <= code_before(text, position, 0) < high)
}

// Whether the text has the last `length` of the words just before this position.
pub spec fn has_words(text: [u32], position: Int, words: [u32], length: Int) -> Bool {
  0 <= length <= words.size and every depth in 0..length {
    code_before(text, position, depth) == words[words.size - 1 - depth] + 1
  }
}

// The positions that have the last `length` of the words before them, and some word after.
pub spec fn places_after(text: [u32], words: [u32], length: Int) -> [Int] {
  range_list(0, text.size).filter(position => has_words(text, position, words, length))
}

// How many times the phrase occurs in the text. Occurrences may overlap.
pub spec fn count<T: Exact + Equal>(text: [T], phrase: [T]) -> Int {
  range_list(0, text.size + 1).count(end => occurs_before(text, phrase, end))
}

pub spec fn occurs_before<T: Exact + Equal>(text: [T], phrase: [T], end: Int) -> Bool {
  phrase.size <= end <= text.size
    and every index in 0..phrase.size { text[end - phrase.size + index] == phrase[index] }
}

// How many words two ranks have in common, going by those between them.
pub spec fn least_shared(shared: [u8], first: Int, last: Int, limit: Int) -> Int {
  opaque

  require 0 <= first <= last < shared.size
  decreases last - first
  claim result <= limit and every rank in first + 1..last + 1 { result <= shared[rank] }
  claim result == limit or any rank in first + 1..last + 1 { result == shared[rank] }

  if first == last {
    limit
  } else {
    min(least_shared(shared, first, last - 1, limit), shared[last])
  }
}

// Whether cutting the text here leaves each word whole.
pub spec fn is_between_words(text: [u8], at: Int) -> Bool {
  0 <= at <= text.size
    and (at == 0 or at == text.size or text[at - 1].is_space() or text[at].is_space())
}

// Whether the numbers stand for these words, in a dictionary that lists the words by number.
pub spec fn spell(numbers: [u32], dictionary: [[u8]], words: [[u8]]) -> Bool {
  numbers.size == words.size and every index, number in numbers {
    number < dictionary.size and dictionary[number] == words[index]
  }
}

pub spec fn are_different(words: [[u8]]) -> Bool {
  every later in 0..words.size {
    every earlier in 0..later { words[earlier] != words[later] }
  }
}

// Whether the text has this word straight after the last `length` of the words.
pub spec fn comes_after(text: [u32], words: [u32], length: Int, word: Int) -> Bool {
  any position in 0..text.size {
    text[position] == word and has_words(text, position, words, length)
  }
}

// And how many times it does.
pub spec fn times_after(text: [u32], words: [u32], length: Int, word: Int) -> Int {
  opaque

  claim result >= 0 and (result > 0) == comes_after(text, words, length, word)

  places_after(text, words, length).count(place => code_at(text, place) - 1 == word)
}

// Whether the word would complete `limit` + 1 in a row that are in the text, or already said.
pub spec fn is_barred(text: [u32], said: [u32], limit: Int, word: Int) -> Bool {
  comes_after(text, said, limit, word) or comes_after(said, said, limit, word)
}

// Whether all the words that the text has after the last `length` that were said are barred.
pub spec fn are_all_barred(text: [u32], said: [u32], limit: Int, length: Int) -> Bool {
  every word: u32 {
    if comes_after(text, said, length, word) { is_barred(text, said, limit, word) }
  }
}

// Whether none of the words after the first `given` was barred when it was said.
pub spec fn keeps_to(text: [u32], said: [u32], given: Int, limit: Int) -> Bool {
  opaque
  every at, word in said { at < given or not is_barred(text, said[..at], limit, word) }
}
