// The distinct words of a text, and their numbers. A word is whatever lies between ASCII spaces, so
// it keeps its capitals and punctuation.
//
// Words are numbered in the order of their hashes. That order has nothing to do with how common a
// word is or how it's spelled, so the words that precede any context have numbers that are spread
// evenly, as interpolation search needs.
import bytes { Bytes }
import parallel
import xxh
import sorted/numbers { sort_u64s }
import ./column { Column }
import ./numbering { Lexicon, Numberer, Part, Run }

// Offsets in a text, and so its word numbers and counts, are stored in 32 bits.
pub const max_text_bytes = (1 << 32) - 1

pub type Vocabulary {
  letters: List<u8>,
  starts: Column,  // where each word starts in `letters`, and then where the last one ends
} where 0 < starts.size <= max_text_bytes and starts.cuts(letters.size)

pub Vocabulary is Bytes

// A text as word numbers. Its runs keep their parts' own numbers until they're read.
pub type Numbers {
  runs: List<Run>,
  run_starts: List<Int>,        // where each run starts in the text, and then where the last ends
  run_parts: List<Int>,         // which part each run is from
  renumbered: List<List<u32>>,  // for each part, what its numbers stand for
}

// Returns the vocabulary of a text that was numbered in parts, and the text as word numbers.
pub fn join(take parts: List<Part>) -> (Vocabulary, Numbers) {
  var numbers = Numbers { runs: [], run_starts: [0], run_parts: [], renumbered: [] }
  var whole: Lexicon? = none
  for index, part in take parts {
    Part { words, runs } = take part
    (joined, renumbered) = if whole.take() is some(earlier) {
      earlier.joined(words)
    } else {
      same = List.filled_by(words.word_count(), number => u32(number))
      (words, same)
    }

    whole = joined
    numbers.renumbered.push(renumbered)
    for run in take runs {
      numbers.run_starts.push(numbers.size() + run.size())
      numbers.run_parts.push(index)
      numbers.runs.push(run)
    }
  }

  words = whole else Numberer.new(0).finish().words
  order = hash_order(words)
  (vocabulary, _) = parallel.both_complete(
    () => Vocabulary.of(words, order),
    () => {
      var places = List.filled(order.size, u32(0))
      for place, number in order { places[number] = u32(place) }
      for edit part in numbers.renumbered {
        for edit number in part { number = places[number] }
      }
    },
  )

  (vocabulary, numbers)
}

// Returns the words' numbers, sorted by hash and then by spelling.
fn hash_order(words: Lexicon) -> List<u32> {
  var keys = parallel.filled_by(words.word_count(), number => {
    (hash(words.spelling(u32(number))) & 0xffff_ffff_0000_0000) | u64(number)
  })

  sort_u64s(edit keys)

  // The keys have only half of each hash, so settle their few ties.
  var order = keys.map(key => u32.wrap(key)), first = 0
  for end in 1..=keys.size {
    if end < keys.size and (keys[end] >> 32) == (keys[first] >> 32) { continue }
    if end - first > 1 {
      order[first..end].sort_by(number => (hash(words.spelling(number)), words.spelling(number)))
    }

    first = end
  }

  order
}

fn Vocabulary.of(words: Lexicon, order: [u32]) -> Vocabulary {
  var letters = List<u8>(), starts: List<u32> = [0]
  for number in order {
    letters.extend(words.spelling(number))
    starts.push(u32(letters.size))
  }

  Vocabulary { letters, starts: Column.of(starts) }
}

pub fn Numbers.size(self) -> Int { @run_starts[@runs.size] }

// Fills `into` with the numbers from position `from` on.
pub fn Numbers.read(self, from: Int, edit into: [u32]) {
  require 0 <= from, from + into.size <= @size()

  var index = @run_starts.partition_point(start => start <= from) - 1, done = 0
  while done < into.size {
    skipped = from + done - @run_starts[index]
    count = min(@runs[index].size() - skipped, into.size - done)
    @runs[index].read(skipped, @renumbered[@run_parts[index]], edit into[done..done + count])
    (index, done) = (index + 1, done + count)
  }
}

pub fn Numbers.list(self) -> List<u32> {
  var numbers = List.filled(@size(), u32(0))
  numbers.parallel_chunks(1 << 16, (from, edit chunk) => @read(from, edit chunk))
  numbers
}

// Saved models depend on this, so it can't change.
fn hash(word: [u8]) -> u64 { xxh.xxh64(word) }

pub fn Vocabulary.word_count(self) -> u32 { u32(@starts.size - 1) }

pub fn Vocabulary.spelling(self, number: u32) -> [u8] {
  @letters[@starts.at(number)..@starts.at(Int(number) + 1)]
}

// Every word that the text lacks has the number `word_count()`, which matches nothing in the text.
pub fn Vocabulary.number(self, word: [u8]) -> u32 {
  wanted = (hash(word), word)
  var low = u32(0), high = @word_count()
  while low < high {
    middle = low + (high - low) / 2
    found = @spelling(middle)
    if found == word { return middle }
    if (hash(found), found) < wanted { low = middle + 1 } else { high = middle }
  }

  @word_count()
}
