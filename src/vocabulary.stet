// The distinct words of a text, and their numbers. A word is whatever lies between ASCII spaces, so
// it keeps its capitals and punctuation.
//
// Words are numbered in the order of their hashes. That order has nothing to do with how common a
// word is or how it's spelled, so the words that precede any context have numbers that are spread
// evenly, as interpolation search needs.
import parallel
import xxh
import sorted/numbers { sort_u64s }
import ./numbering { Lexicon, Numberer, Part, Run }
import ./sorting { Numbered }

// Offsets in a text, and so its word numbers and counts, are stored in 32 bits.
pub const max_text_bytes = (1 << 32) - 1

// Spare bytes after the last word, so that any word can be read with one vector.
pub const padding = 16

// It's read in place from the bytes that it's saved as, which are these two in a row.
pub type Vocabulary {
  starts: [u8],  // where each word starts in `letters`, and then where the last ends, in 32 bits
  letters: [u8],
}

pub fn encode(starts: [u32], letters: [u8]) -> List<u8> {
  var bytes = List<u8>()
  bytes.reserve_exact(4 * starts.size + letters.size + padding)
  bytes.put_le32s(starts, start => start)
  bytes.extend(letters)
  bytes.grow_by(padding, 0)
  bytes
}

// Whether the bytes have this many words, none of them empty.
pub simd fn is_vocabulary(word_count: u32, bytes: [u8]) -> Bool {
  letters_at = 4 * (Int(word_count) + 1)
  if bytes.size < letters_at + padding { return false }
  var faults = u32(0)
  for word in 0..Int(word_count) {
    faults |= u32(bytes.load_le32(4 * word) >= bytes.load_le32(4 * word + 4))
  }

  faults == 0
    and bytes.load_le32(0) == 0
    and bytes.load_le32(letters_at - 4) == bytes.size - letters_at - padding
}

// The bytes have to have come from `encode`, or have passed `is_vocabulary`.
pub fn Vocabulary.new(word_count: u32, bytes: [u8]) -> Vocabulary {
  letters_at = 4 * (Int(word_count) + 1)
  Vocabulary { starts: bytes[..letters_at], letters: bytes[letters_at..] }
}

// A text as word numbers. Its runs keep their parts' own numbers until they're read.
pub type Numbers {
  pub readonly word_limit: u32,  // every number is below this
  runs: List<Run>,
  run_starts: List<Int>,        // where each run starts in the text, and then where the last ends
  run_parts: List<Int>,         // which part each run is from
  renumbered: List<List<u32>>,  // for each part, what its numbers stand for
}
  claim are_starts(@run_starts, @runs) and @run_parts.size == @runs.size
  claim every part in @renumbered {
    every number in part { number < @word_limit }
  }

spec fn are_starts(starts: [Int], runs: [Run]) -> Bool {
  starts.size == runs.size + 1
    and starts[0] == 0
    and every index, run in runs { starts[index + 1] == starts[index] + run.size() }
}

// Returns the encoded vocabulary of a text that was numbered in parts, and the text as word
// numbers.
pub fn join(take parts: List<Part>) -> (List<u8>, Numbers) {
  var lexicons = List<Lexicon>(), runs = List<Run>()
  var run_starts: List<Int> = [0], run_parts = List<Int>()
  for index, part in take parts {
    invariant are_starts(run_starts, runs) and run_parts.size == runs.size

    (words, more_runs) = part.take_apart()
    lexicons.push(words)
    for run in take more_runs {
      invariant are_starts(run_starts, runs) and run_parts.size == runs.size

      run_starts.push(run_starts[runs.size] + run.size())
      run_parts.push(index)
      runs.push(run)
    }
  }

  var words = if lexicons.is_empty() { Lexicon.new(0) } else { lexicons.remove(0) }
  var renumbered: List<List<u32>> = [List.filled_by(words.word_count(), number => u32(number))]
  renumbered.append(words.take_in(lexicons))
  order = hash_order(words)
  (vocabulary, _) = parallel.both_complete(
    () => encode_in_order(words, order),
    () => renumber(edit renumbered, order),
  )
  (vocabulary, Numbers { word_limit: u32(order.size), runs, run_starts, run_parts, renumbered })
}

// Replaces each number with its place in the order.
fn renumber(edit parts: [List<u32>], order: [u32]) {
  claim every part in parts {
    every number in part { number < order.size }
  }

  var places = List.filled(order.size, u32(0))
  for place, number in order { places[number] = u32(place) }
  prove every place in places { place < order.size }
  for edit part in parts {
    for edit number in part { number = places[number] }
  }
}

// Returns the words' numbers, sorted by hash and then by spelling.
fn hash_order(words: Lexicon) -> List<u32> {
  var keys = parallel.filled_by(words.word_count(), number => {
    (hash(words.spelling(u32(number))) & 0xffff_ffff_0000_0000) | u64(number)
  })

  sort_u64s(edit keys)

  // The keys have only half of each hash, so settle their few ties.
  var order = keys.map(key => u32.wrap(key)), first = 0
  for end in 1..=keys.size {
    if end < keys.size and (keys[end] >> 32) == (keys[first] >> 32) { continue }
    if end - first > 1 {
      order[first..end].sort_by(number => (hash(words.spelling(number)), words.spelling(number)))
    }

    first = end
  }

  order
}

fn encode_in_order(words: Lexicon, order: [u32]) -> List<u8> {
  var letters = List<u8>(), starts: List<u32> = [0]
  for number in order {
    letters.extend(words.spelling(number))
    starts.push(u32(letters.size))
  }

  encode(starts, letters)
}

pub fn Numbers.size(self) -> Int { @run_starts[@runs.size] }

pub Numbers is Numbered {
  spec fn numbers(self) -> [u32] { @numbers_up_to(@runs.size) }

  fn read(self, from: Size, edit into: [u32]) {
    if into.is_empty() { return }
    spec is_inside = from + into.size <= @size()
    proof runs_are_in_place(self, @runs.size)
    var index = @run_starts.partition_point(start => start <= from) - 1, done = 0
    while done < into.size {
      invariant 0 <= done <= into.size
      invariant if is_inside { into[..done] == @numbers()[from..from + done] }
      invariant if is_inside and done < into.size {
        0 <= index < @runs.size and @run_starts[index] <= from + done <= @run_starts[index + 1]
      }

      skipped = from + done - @run_starts[index]
      count = min(@runs[index].size() - skipped, into.size - done)
      @runs[index].read(skipped, @renumbered[@run_parts[index]], edit into[done..done + count])
      (index, done) = (index + 1, done + count)
    }
  }
}

// The number at an offset in one of the runs.
spec fn Numbers.in_run(self, run: Int, offset: Int) -> u32 {
  claim result == 0 or result < @word_limit

  if not (0 <= run < @runs.size) { return 0 }
  (@renumbered.get(@run_parts[run]) else []).get(@runs[run].at(offset)) else 0
}

spec fn Numbers.numbers_up_to(self, run: Int) -> [u32] {
  require 0 <= run <= @runs.size
  claim result.size == @run_starts[run]
  claim every number in result { number == 0 or number < @word_limit }

  if run == 0 { return [] }
  @numbers_up_to(run - 1)
    + range_list(0, @runs[run - 1].size()).map(offset => @in_run(run - 1, offset))
}

proof fn runs_are_in_place(numbers: Numbers, count: Int) {
  require 0 <= count <= numbers.runs.size
  decreases count
  claim every later in 0..count + 1 {
    every earlier in 0..later {
      0 <= numbers.run_starts[earlier] <= numbers.run_starts[later]
    }
  }

  claim every run in 0..count {
    every position in numbers.run_starts[run]..numbers.run_starts[run + 1] {
      numbers.numbers_up_to(count)[position]
        == numbers.in_run(run, position - numbers.run_starts[run])
    }
  }

  if count > 0 { runs_are_in_place(numbers, count - 1) }
}

// Saved models depend on this, so it can't change.
fn hash(word: [u8]) -> u64 { xxh.xxh64(word) }

pub fn Vocabulary.word_count(self) -> u32 { u32(@starts.size / 4 - 1) }

pub fn Vocabulary.spelling(self, number: u32) -> [u8] {
  @letters[@starts.load_le32(4 * Int(number))..@starts.load_le32(4 * Int(number) + 4)]
}

// Returns the letters from a word's start on, and how many of them are the word's.
pub inline fn Vocabulary.padded_spelling(self, number: u32) -> ([u8], Size) {
  ends = @starts.load_le64(4 * Int(number))
  (start, end) = (u32.wrap(ends), u32(ends >> 32))
  (@letters[start..], end - start)
}

// Starts to fetch the letters of a word that will be spelled soon, and the start of a later one.
pub inline fn Vocabulary.prefetch(self, soon: u32, later: u32) {
  @starts.prefetch(4 * Int(later))
  @letters.prefetch(@starts.load_le32(4 * Int(soon)))
}

// Every word that the text lacks has the number `word_count()`, which matches nothing in the text.
pub fn Vocabulary.number(self, word: [u8]) -> u32 {
  wanted = (hash(word), word)
  var low = u32(0), high = @word_count()
  while low < high {
    middle = low + (high - low) / 2
    found = @spelling(middle)
    if found == word { return middle }
    if (hash(found), found) < wanted { low = middle + 1 } else { high = middle }
  }

  @word_count()
}
