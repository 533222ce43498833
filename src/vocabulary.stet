// The distinct words of a text, and their numbers. A word is whatever lies between ASCII spaces, so
// it keeps its capitals and punctuation.
//
// Words are numbered in the order of their hashes. That order has nothing to do with how common a
// word is or how it's spelled, so the words that precede any context have numbers that are spread
// evenly, as interpolation search needs.
part proofs/vocabulary

import parallel
import xxh
import sorted/numbers { sort_u64s }
import ./numbering { Lexicon, Part, Pool, Run }
import ./plain { spell }
import ./sorting { Numbered }

// Offsets in a text, and so its word numbers and counts, are stored in 32 bits.
pub const max_text_bytes = (1 << 32) - 1

// Spare bytes after the last word, so that any word can be read with one vector.
pub const padding = 16

// It's read in place from the bytes that it's saved as, which are these two in a row.
pub type Vocabulary {
  starts: [u8],  // where each word starts in `letters`, and then where the last ends, in 32 bits
  letters: [u8],
}

pub fn encode(starts: [u32], letters: [u8]) -> List<u8> {
  claim bytes_hold(result, starts, letters)

  var bytes = List<u8>()
  bytes.reserve_exact(4 * starts.size + letters.size + padding)
  bytes.put_le32s(starts, start => start)
  bytes.extend(letters)
  bytes.grow_by(padding, 0)
  bytes
}

// Whether the bytes have this many words, none of them empty.
pub simd fn is_vocabulary(word_count: u32, bytes: [u8]) -> Bool {
  claim result == is_well_formed(word_count, bytes)
  claim never panics
  claim terminates

  letters_at = 4 * (Int(word_count) + 1)
  if bytes.size < letters_at + padding { return false }
  var faults = u32(0)
  for word in 0..Int(word_count) {
    invariant (faults == 0)
      == every done in 0..word { start_in(bytes, done) < start_in(bytes, done + 1) }

    faults |= u32(bytes.load_le32(4 * word) >= bytes.load_le32(4 * word + 4))
  }

  faults == 0
    and bytes.load_le32(0) == 0
    and bytes.load_le32(letters_at - 4) == bytes.size - letters_at - padding
}

// The bytes have to have come from `encode`, or have passed `is_vocabulary`.
pub fn Vocabulary.new(word_count: u32, bytes: [u8]) -> Vocabulary {
  require 4 * (Int(word_count) + 1) <= bytes.size
  claim result.dictionary() == dictionary_in(word_count, bytes)

  letters_at = 4 * (Int(word_count) + 1)
  Vocabulary { starts: bytes[..letters_at], letters: bytes[letters_at..] }
}

// The words, by their numbers.
pub spec fn Vocabulary.dictionary(self) -> [[u8]] { words_between(@starts, @letters) }

pub spec fn dictionary_in(word_count: Int, bytes: [u8]) -> [[u8]] {
  letters_at = 4 * (word_count + 1)
  if 0 <= letters_at <= bytes.size {
    words_between(bytes[..letters_at], bytes[letters_at..])
  } else {
    []
  }
}

// Whether the words are all different, and sorted by hash and then by spelling.
pub spec fn are_in_order(words: [[u8]]) -> Bool {
  opaque
  every later in 0..words.size {
    every earlier in 0..later { is_before(words[earlier], words[later]) }
  }
}

spec fn is_before(a: [u8], b: [u8]) -> Bool {
  (first, second) = (xxh.xxh64_spec(a, 0), xxh.xxh64_spec(b, 0))
  first < second or (first == second and a.less(b))
}

// Whether the bytes are a vocabulary, in which the numbers stand for these words.
pub spec fn is_for(bytes: [u8], word_count: Int, numbers: [u32], words: [[u8]]) -> Bool {
  dictionary = dictionary_in(word_count, bytes)
  is_well_formed(word_count, bytes)
    and dictionary.size == word_count
    and are_in_order(dictionary)
    and spell(numbers, dictionary, words)
}

// A text as word numbers. Its runs keep their parts' own numbers until they're read.
pub type Numbers {
  pub readonly word_limit: u32,  // every number is below this
  runs: List<Run>,
  run_starts: List<Int>,        // where each run starts in the text, and then where the last ends
  run_parts: List<Int>,         // which part each run is from
  renumbered: List<List<u32>>,  // for each part, what its numbers stand for
}
  claim are_starts(@run_starts, @runs) and @run_parts.size == @runs.size
  claim every part in @renumbered {
    every number in part { number < @word_limit }
  }

spec fn are_starts(starts: [Int], runs: [Run]) -> Bool {
  starts.size == runs.size + 1
    and starts[0] == 0
    and every index, run in runs { starts[index + 1] == starts[index] + run.size() }
}

// Returns the encoded vocabulary of a text that was numbered in parts, and the text as word
// numbers.
pub fn join(take parts: List<Part>) -> (List<u8>, Numbers) {
  require parts.size > 0
  claim is_for(
    result.0,
    result.1.word_limit,
    result.1.numbers(),
    numbering.spelled(parts, parts.size),
  )

  spec all_parts = parts
  spec text = numbering.spelled(parts, parts.size)
  spec dictionaries = parts.map(part => part.words.dictionary())
  first_count = parts[0].words.word_count()
  Pool { words, runs: all_runs, renumbered: later_renumbered } = Pool.of(parts)
  var runs = List<Run>(), run_starts: List<Int> = [0], run_parts = List<Int>()
  for index, more_runs in take all_runs {
    invariant are_starts(run_starts, runs)
      and run_starts[runs.size] == numbering.spelled(all_parts, index).size

    for count, run in take more_runs {
      invariant are_starts(run_starts, runs)
        and runs_spell(runs, run_starts, run_parts, dictionaries, text)
      invariant run_starts[runs.size]
        == numbering.spelled(all_parts, index).size
          + numbering.numbers_in(all_parts[index].runs, count).size

      proof run_has_its_words(all_parts, index, count)
      run_starts.push(run_starts[runs.size] + run.size())
      run_parts.push(index)
      runs.push(run)
    }
  }

  var renumbered: List<List<u32>> = [List.filled_by(first_count, number => u32(number))]
  renumbered.append(later_renumbered)
  order = hash_order(words)
  (vocabulary, _) = parallel.both_complete(
    () => encode_in_order(words, order),
    () => renumber(edit renumbered, order),
  )
  numbers = Numbers { word_limit: u32(order.size), runs, run_starts, run_parts, renumbered }
  spec dictionary = in_order(words.dictionary(), order)

  proof numbers_spell(numbers, dictionaries, dictionary, text, numbers.runs.size)
  (vocabulary, numbers)
}

// Replaces each number with its place in the order.
fn renumber(edit parts: [List<u32>], order: [u32]) {
  proved require every number in 0..order.size {
    any place in 0..order.size { order[place] == number }
  }

  claim every index, part in parts { is_renumbered(part, (old parts)[index], order) }

  var places = List.filled(order.size, u32(0))
  for place, number in order { places[number] = u32(place) }

  prove every number, place in places { order.get(place) == number }
  for edit part in parts { look_up_places(edit part, places) }
}

inline fn look_up_places(edit numbers: [u32], places: [u32]) {
  claim every index, number in numbers { places.get((old numbers)[index]) == number }

  for edit number in numbers { number = places[number] }
}

// Returns the words' numbers, sorted by hash and then by spelling.
fn hash_order(words: Lexicon) -> List<u32> {
  claim result.size == words.word_count() and is_order(result)
  claim are_in_order(in_order(words.dictionary(), result))

  spec dictionary = words.dictionary()
  var keys = parallel.filled_by(words.word_count(), number => hashed_number(words, u32(number)))
  spec unsorted = keys
  prove every number, key in keys {
    is_hashed_number(key, dictionary) and u32.wrap(key) == number
  }

  sort_u64s(edit keys)

  // The keys have only half of each hash, so settle their few ties.
  var order = keys.map(key => u32.wrap(key)), first = 0
  spec numbers = unsorted.map(key => u32.wrap(key))
  for end in 1..keys.size + 1 {
    invariant 0 <= first < end and order.size == keys.size and is_permutation(order, numbers)
    invariant if end <= keys.size {
      every place in first..end { keys[place] >> 32 == keys[first] >> 32 }
    } else {
      first == keys.size
    }

    invariant first == 0 or first == keys.size or keys[first - 1] >> 32 != keys[first] >> 32
    invariant every place, number in order { has_half(dictionary, number, keys[place] >> 32) }
    invariant every place in 1..first { is_not_after(dictionary, order[place - 1], order[place]) }

    if end < keys.size and (keys[end] >> 32) == (keys[first] >> 32) { continue }
    if end - first > 1 {
      spec before = order
      settle(edit order[first..end], words)
      prove every place in first..end { has_half(dictionary, order[place], keys[first] >> 32) }

      prove before == before[..first] + before[first..end] + before[end..]
    }

    first = end
  }

  proof permutation_is_order(order, numbers)
  proof neighbors_give_order(dictionary, order)
  order
}

inline fn hashed_number(words: Lexicon, number: u32) -> u64 {
  claim is_hashed_number(result, words.dictionary()) and u32.wrap(result) == number

  hashed = hash(words.spelling(number))
  (hashed & 0xffff_ffff_0000_0000) | u64(number)
}

fn settle(edit tied: [u32], words: Lexicon) {
  proved require every number in tied { number < words.word_count() }
  claim is_permutation(tied, old tied)
  claim every place in 1..tied.size {
    is_not_after(words.dictionary(), tied[place - 1], tied[place])
  }

  tied.sort_by(number => (hash(words.spelling(number)), words.spelling(number)))
}

fn encode_in_order(words: Lexicon, order: [u32]) -> List<u8> {
  claim is_well_formed(order.size, result)
    and dictionary_in(order.size, result) == in_order(words.dictionary(), order)

  spec sorted = in_order(words.dictionary(), order)
  var letters = List<u8>(), starts: List<u32> = [0]
  for number in order {
    letters.extend(words.spelling(number))
    starts.push(u32(letters.size))
  }

  bytes = encode(starts, letters)
  proof encoding_has_words(bytes, starts, letters, sorted)
  bytes
}

pub fn Numbers.size(self) -> Int { @run_starts[@runs.size] }

pub Numbers is Numbered {
  spec fn numbers(self) -> [u32] { @numbers_up_to(@runs.size) }

  fn read(self, from: Size, edit into: [u32]) {
    if into.is_empty() { return }
    spec is_inside = from + into.size <= @size()
    proof runs_are_in_place(self, @runs.size)
    var index = @run_starts.partition_point(start => start <= from) - 1, done = 0
    while done < into.size {
      invariant if is_inside { into[..done] == @numbers()[from..from + done] }
      invariant if is_inside and done < into.size {
        0 <= index < @runs.size and @run_starts[index] <= from + done <= @run_starts[index + 1]
      }

      skipped = from + done - @run_starts[index]
      count = min(@runs[index].size() - skipped, into.size - done)
      @runs[index].read(skipped, @renumbered[@run_parts[index]], edit into[done..done + count])
      (index, done) = (index + 1, done + count)
    }
  }
}

// Saved models depend on this, so it can't change.
fn hash(word: [u8]) -> u64 { xxh.xxh64(word) }

pub fn Vocabulary.word_count(self) -> u32 { u32(@starts.size / 4 - 1) }

pub fn Vocabulary.spelling(self, number: u32) -> [u8] {
  claim @dictionary().get(number) == result

  @letters[@starts.load_le32(4 * Int(number))..@starts.load_le32(4 * Int(number) + 4)]
}

// Returns the letters from a word's start on, and how many of them are the word's.
pub inline fn Vocabulary.padded_spelling(self, number: u32) -> ([u8], Size) {
  ends = @starts.load_le64(4 * Int(number))
  (start, end) = (u32.wrap(ends), u32(ends >> 32))
  (@letters[start..], end - start)
}

// Starts to fetch the letters of a word that will be spelled soon, and the start of a later one.
pub inline fn Vocabulary.prefetch(self, soon: u32, later: u32) {
  @starts.prefetch(4 * Int(later))
  @letters.prefetch(@starts.load_le32(4 * Int(soon)))
}

// Every word that the text lacks has the number `word_count()`, which matches nothing in the text.
pub fn Vocabulary.number(self, word: [u8]) -> u32 {
  claim result <= @dictionary().size
  claim if result < @dictionary().size { @dictionary()[result] == word }
  claim if result == @dictionary().size and are_in_order(@dictionary()) {
    not @dictionary().has(word)
  }

  spec words = @dictionary()
  proof unfold are_in_order(words)
  wanted = (hash(word), word)
  var low = u32(0), high = @word_count()
  while low < high {
    invariant every other in 0..words.size {
      low <= other < high or words[other] != word or not are_in_order(words)
    }

    middle = low + (high - low) / 2
    found = @spelling(middle)
    if found == word { return middle }
    if (hash(found), found) < wanted { low = middle + 1 } else { high = middle }
  }

  @word_count()
}
