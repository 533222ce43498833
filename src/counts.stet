// How often each of some words occurs, kept as running totals. That lets a draw leave some of the
// words out without looking at each, since it only has to subtract their totals.
import random

pub type Counts {
  words: List<u32>,   // in order
  totals: List<u32>,  // the occurrences of the words before each, and then of them all
}

pub fn Counts.new() -> Counts { Counts { words: [], totals: [0] } }

// How many times `add` has been called.
pub fn Counts.size(self) -> Size { @words.size }

// How many occurrences there are of the words that are numbered below this one.
fn Counts.below(self, word: Int) -> Int { @totals[@words.partition_point(other => other < word)] }

pub fn Counts.count(self, word: u32) -> u32 { u32(@below(Int(word) + 1) - @below(word)) }

// It's quickest to add words in order.
pub fn Counts.add(edit self, word: u32, count: u32) {
  at = @words.partition_point(other => other < word)
  @words.insert(at, word)
  @totals.insert(at, @totals[at])
  for edit total in @totals[at + 1..] { total += count }
}

// Returns these counts for just the words that `others` has.
pub fn Counts.among(self, others: Counts) -> Counts {
  var kept = Counts()
  for word in others.words { kept.add(word, @count(word)) }
  kept
}

// The occurrences in `all`, less those in two parts of it that have no word in common.
pub data Rest { all: read Counts, first: read Counts, second: read Counts }

fn Rest.below(self, word: Int) -> Int {
  @all.below(word) - @first.below(word) - @second.below(word)
}

// Picks one of the occurrences, and returns its word. A seed's sermons depend on how: they're put
// in the order of their words, and one random number chooses among them, unless there are none.
pub fn Rest.draw(self, word_limit: u32, edit rng: random.Rng) -> u32? {
  total = @below(word_limit)
  if total == 0 { return none }
  number = rng.below(total)
  var low = u32(0), high = word_limit
  while high - low > 1 {
    middle = low + (high - low) / 2
    if @below(middle) <= number { low = middle } else { high = middle }
  }

  low
}
