// The distinct words of a text, and their numbers. A word is whatever lies between ASCII spaces, so
// it keeps its capitals and punctuation.
//
// Words are numbered in the order of their hashes. That order has nothing to do with how common a
// word is or how it's spelled, so the words that precede any context have numbers that are spread
// evenly, as interpolation search needs.
import bytes { Bytes }
import xxh
import ./column { Column }

// Offsets in a text, and so its word numbers and counts, are stored in 32 bits.
pub const max_text_bytes = (1 << 32) - 1

pub type Vocabulary {
  letters: List<u8>,
  starts: Column,  // where each word starts in `letters`, and then where the last one ends
} where 0 < starts.size <= max_text_bytes and starts.cuts(letters.size)

pub Vocabulary is Bytes

// Returns the text's vocabulary, and the text as word numbers.
pub fn number_words(text: [u8]) -> (Vocabulary, List<u32>) {
  require text.size <= max_text_bytes

  // At first, words are numbered as they appear.
  var seen = Map<List<u8>, u32>(), numbers = List<u32>()
  for word in text.words() { numbers.push(seen.get_or_insert(word, u32(seen.size))) }

  var letters = List<u8>(), starts: List<u32> = [0], renumbered = List.filled(seen.size, u32(0))
  var entries = seen.map((word, number) => (hash(word), copy word, number))
  entries.sort()
  for number, (_, word, first_number) in entries {
    renumbered[first_number] = u32(number)
    letters.extend(word)
    starts.push(u32(letters.size))
  }

  for edit number in numbers { number = renumbered[number] }
  (Vocabulary { letters, starts: Column.of(starts) }, numbers)
}

// Saved models depend on this, so it can't change.
fn hash(word: [u8]) -> u64 { xxh.xxh64(word) }

pub fn Vocabulary.word_count(self) -> u32 { u32(@starts.size - 1) }

pub fn Vocabulary.spelling(self, number: u32) -> [u8] {
  @letters[@starts.at(number)..@starts.at(Int(number) + 1)]
}

// Every word that the text lacks has the number `word_count()`, which matches nothing in the text.
pub fn Vocabulary.number(self, word: [u8]) -> u32 {
  wanted = (hash(word), word)
  var low = u32(0), high = @word_count()
  while low < high {
    middle = low + (high - low) / 2
    found = @spelling(middle)
    if found == word { return middle }
    if (hash(found), found) < wanted { low = middle + 1 } else { high = middle }
  }

  @word_count()
}
