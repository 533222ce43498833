// How often each of some words occurs, kept as running totals. That lets a draw leave some of the
// words out without looking at each, since it only has to subtract their totals.
part proofs/counts

import random

pub type Counts {
  words: List<u32>,
  totals: List<u32>,  // the occurrences of the words before each, and then of them all
}
  claim @totals.size == @words.size + 1 and @totals[0] == 0
  claim are_rising(@words) and are_rising(@totals)

// How often the word occurs.
pub spec fn Counts.of(self, word: Int) -> Int { @total_below(word + 1) - @total_below(word) }

pub fn Counts.new() -> Counts {
  claim every word: Int { result.of(word) == 0 }

  Counts { words: [], totals: [0] }
}

// How many of the words are below this one.
fn place_of(words: [u32], word: Int) -> Int {
  proved require are_rising(words)
  claim result == place(words, word)

  at = words.partition_point(other => other < word)
  proof place_is_boundary(words, word)
  at
}

// How many occurrences there are of the words that are numbered below this one.
fn Counts.below(self, word: Int) -> Int {
  claim result == @total_below(word)

  @totals[place_of(@words, word)]
}

pub fn Counts.count(self, word: u32) -> u32 {
  claim result == @of(word)

  u32(@below(Int(word) + 1) - @below(word))
}

// It's quickest to add words in order.
pub fn Counts.add(edit self, word: u32, count: u32) {
  proved require @of(word) == 0
  claim every other: Int {
    @of(other) == if other == word { Int(count) } else { (old self).of(other) }
  }

  if count == 0 { return }
  proof listed_words_occur(self, word)
  at = place_of(@words, word)
  @totals.insert(at, @totals[at])
  spec before = @totals
  for index in at + 1..@totals.size {
    invariant @totals.size == before.size and every other in 0..before.size {
      @totals[other] == before[other] + if at < other < index { Int(count) } else { 0 }
    }

    @totals[index] += count
  }

  @words.insert(at, word)
  prove every other: Int {
    total_below(@words, @totals, other)
      == (old self).total_below(other) + if word < other { Int(count) } else { 0 }
  } by {
    place_is_boundary(@words, other)
  }
}

// Returns these counts for just the words that `others` has.
pub fn Counts.among(self, others: Counts) -> Counts {
  claim every word: Int {
    result.of(word) == if others.of(word) > 0 { @of(word) } else { 0 }
  } by {
    listed_words_occur(others, word)
  }

  var kept = Counts()
  for at, word in others.words {
    invariant every done: Int {
      kept.of(done) == if others.words[..at].any(other => other == done) { @of(done) } else { 0 }
    }

    kept.add(word, @count(word))
  }

  kept
}

// The occurrences in `all`, less those in two parts of it that have no word in common.
pub data Rest { all: read Counts, first: read Counts, second: read Counts }

pub spec fn Rest.of(self, word: Int) -> Int { @all.of(word) - @first.of(word) - @second.of(word) }

fn Rest.below(self, word: Int) -> Int {
  claim result == @total_below(word)

  @all.below(word) - @first.below(word) - @second.below(word)
}

// Picks one of the occurrences, and returns its word. A seed's sermons depend on how: they're put
// in the order of their words, and one random number chooses among them, unless there are none.
pub fn Rest.draw(self, word_limit: u32, edit rng: random.Rng) -> u32? {
  claim if result is some(word) { @of(word) > 0 }
  claim if result is none and (every word: Int { @of(word) >= 0 }) {
    every word in 0..Int(word_limit) { @of(word) == 0 }
  } by {
    total_has_each(self, word_limit)
  }

  total = @below(word_limit)
  if total == 0 { return none }
  number = rng.below(total)
  var low = u32(0), high = word_limit
  while high - low > 1 {
    invariant low < high and @total_below(low) <= number < @total_below(high)

    middle = low + (high - low) / 2
    if @below(middle) <= number { low = middle } else { high = middle }
  }

  low
}
