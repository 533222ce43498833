part of vocabulary

// The bytes

spec fn start_in(bytes: [u8], number: Int) -> Int { Int(bytes.le32(4 * number) else 0) }

pub spec fn is_well_formed(word_count: Int, bytes: [u8]) -> Bool {
  letter_count = bytes.size - 4 * (word_count + 1) - padding
  letter_count >= 0
    and start_in(bytes, 0) == 0
    and start_in(bytes, word_count) == letter_count
    and every number in 0..word_count { start_in(bytes, number) < start_in(bytes, number + 1) }
}

spec fn words_between(starts: [u8], letters: [u8]) -> [[u8]] {
  opaque

  claim result.size == max(starts.size / 4 - 1, 0)
  claim every number, word in result {
    (from, to) = (start_in(starts, number), start_in(starts, number + 1))
    if from <= to <= letters.size { word == letters[from..to] }
  }

  range_list(0, starts.size / 4 - 1).map(number => {
    (from, to) = (start_in(starts, number), start_in(starts, number + 1))
    if from <= to <= letters.size { letters[from..to] } else { [] }
  })
}

spec fn bytes_hold(bytes: [u8], starts: [u32], letters: [u8]) -> Bool {
  bytes.size == 4 * starts.size + letters.size + padding
    and (every number, start in starts { start_in(bytes, number) == start })
    and appears_at(bytes, letters, 4 * starts.size)
}

// Whether the letters are those of the first `count` words.
spec fn are_starts_of(starts: [u32], letters: [u8], words: [[u8]], count: Int) -> Bool {
  0 <= count <= words.size
    and starts.size == count + 1
    and starts[0] == 0
    and starts[count] == letters.size
    and every number in 0..count {
      starts[number] < starts[number + 1] <= letters.size
        and letters[starts[number]..starts[number + 1]] == words[number]
    }
}

proof fn encoding_has_words(bytes: [u8], starts: [u32], letters: [u8], words: [[u8]]) {
  require bytes_hold(bytes, starts, letters), are_starts_of(starts, letters, words, words.size)
  claim is_well_formed(words.size, bytes) and dictionary_in(words.size, bytes) == words
}

// The order

spec fn in_order(words: [[u8]], order: [u32]) -> [[u8]] {
  order.map(number => words.get(number) else [])
}

// Whether it has each number below its size once.
spec fn is_order(order: [u32]) -> Bool {
  (every number in order { number < order.size })
    and (every number in 0..order.size {
      any place in 0..order.size { order[place] == number }
    })
    and every later in 0..order.size {
      every earlier in 0..later { order[earlier] != order[later] }
    }
}

spec fn has_half(words: [[u8]], number: Int, half: u64) -> Bool {
  0 <= number < words.size and xxh.xxh64_spec(words[number], 0) / (1 << 32) == half
}

spec fn is_hashed_number(key: u64, words: [[u8]]) -> Bool {
  has_half(words, u32.wrap(key), key >> 32)
}

spec fn is_not_after(words: [[u8]], a: Int, b: Int) -> Bool {
  0 <= a < words.size and 0 <= b < words.size and not is_before(words[b], words[a])
}

spec fn is_renumbered(numbers: [u32], before: [u32], order: [u32]) -> Bool {
  numbers.size == before.size
    and every index, number in numbers { order.get(number) == before[index] }
}

proof fn permutation_is_order(order: [u32], numbers: [u32]) {
  require is_permutation(order, numbers), every place, number in numbers { number == place }
  claim is_order(order)
}

proof fn neighbors_give_order(words: [[u8]], order: [u32]) {
  require plain.are_different(words), is_order(order), order.size == words.size
  require every place in 1..order.size { is_not_after(words, order[place - 1], order[place]) }
  claim are_in_order(in_order(words, order))

  sorted = in_order(words, order)
  prove every place in 1..sorted.size { is_before(sorted[place - 1], sorted[place]) }
}

pub proof fn words_in_order_differ(words: [[u8]]) {
  require are_in_order(words)
  claim plain.are_different(words)
}

// The runs

// The number at an offset in one of the runs.
spec fn Numbers.in_run(self, run: Int, offset: Int) -> u32 {
  claim result == 0 or result < @word_limit

  if not (0 <= run < @runs.size) { return 0 }
  (@renumbered.get(@run_parts[run]) else []).get(@runs[run].at(offset)) else 0
}

spec fn Numbers.numbers_up_to(self, run: Int) -> [u32] {
  require 0 <= run <= @runs.size
  claim result.size == @run_starts[run]
  claim every number in result { number == 0 or number < @word_limit }

  if run == 0 { return [] }
  @numbers_up_to(run - 1)
    + range_list(0, @runs[run - 1].size()).map(offset => @in_run(run - 1, offset))
}

proof fn runs_are_in_place(numbers: Numbers, count: Int) {
  require 0 <= count <= numbers.runs.size
  decreases count
  claim every later in 0..count + 1 {
    every earlier in 0..later {
      0 <= numbers.run_starts[earlier] <= numbers.run_starts[later]
    }
  }

  claim every run in 0..count {
    every position in numbers.run_starts[run]..numbers.run_starts[run + 1] {
      numbers.numbers_up_to(count)[position]
        == numbers.in_run(run, position - numbers.run_starts[run])
    }
  }

  if count > 0 { runs_are_in_place(numbers, count - 1) }
}

spec fn run_spells(run: Run, dictionary: [[u8]], text: [[u8]], start: Int) -> Bool {
  0 <= start and start + run.size() <= text.size and every offset in 0..run.size() {
    run.at(offset) < dictionary.size and dictionary[run.at(offset)] == text[start + offset]
  }
}

// Whether each run has its stretch of the text, in its own part's numbers.
spec fn runs_spell(
  runs: [Run],
  starts: [Int],
  parts: [Int],
  dictionaries: [[[u8]]],
  text: [[u8]],
) -> Bool {
  starts.size == runs.size + 1 and parts.size == runs.size and every index, run in runs {
    0 <= parts[index] < dictionaries.size
      and run_spells(run, dictionaries[parts[index]], text, starts[index])
  }
}

proof fn earlier_parts_come_first(parts: [Part], count: Int, more: Int) {
  require 0 <= count <= more <= parts.size
  decreases more
  claim numbering.spelled(parts, count).is_prefix_of(numbering.spelled(parts, more))

  if count < more { earlier_parts_come_first(parts, count, more - 1) }
}

proof fn earlier_runs_come_first(runs: [Run], count: Int, more: Int) {
  require 0 <= count <= more <= runs.size
  decreases more
  claim numbering.numbers_in(runs, count).is_prefix_of(numbering.numbers_in(runs, more))

  if count < more { earlier_runs_come_first(runs, count, more - 1) }
}

proof fn run_has_its_words(parts: [Part], index: Int, count: Int) {
  require 0 <= index < parts.size, 0 <= count < parts[index].runs.size

  spec part = parts[index]
  spec skipped = numbering.numbers_in(part.runs, count).size
  spec start = numbering.spelled(parts, index).size + skipped
  claim run_spells(
    part.runs[count],
    part.words.dictionary(),
    numbering.spelled(parts, parts.size),
    start,
  )

  earlier_parts_come_first(parts, index + 1, parts.size)
  earlier_runs_come_first(part.runs, count + 1, part.runs.size)
  run = part.runs[count]
  prove every offset in 0..run.size() {
    numbering.numbers_in(part.runs, part.runs.size)[skipped + offset] == run.at(offset)
      and numbering.spelled(parts, parts.size)[start + offset] == part.spelled()[skipped + offset]
  }
}

proof fn numbers_spell(
  numbers: Numbers,
  dictionaries: [[[u8]]],
  dictionary: [[u8]],
  text: [[u8]],
  count: Int,
) {
  require runs_spell(numbers.runs, numbers.run_starts, numbers.run_parts, dictionaries, text),
    0 <= count <= numbers.runs.size
  require numbers.renumbered.size >= dictionaries.size
  require every part, spellings in dictionaries {
    spell(numbers.renumbered[part], dictionary, spellings)
  }

  decreases count
  claim numbers.run_starts[count] <= text.size
  claim every position, number in numbers.numbers_up_to(count) {
    number < dictionary.size and dictionary[number] == text[position]
  }

  if count > 0 {
    numbers_spell(numbers, dictionaries, dictionary, text, count - 1)
  }
}
