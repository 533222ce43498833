part of numbering

// Runs and parts

proof fn escapes_are_in_order(numbers: [u32], small: [u16], index: Int) {
  require 0 <= index < numbers.size, numbers[index] >= escape, small.size == numbers.size
  require every at in 0..small.size { (small[at] == escape) == (numbers[at] >= escape) }
  claim numbers.filter(each => each >= escape).get(small[..index].count(each => each == escape))
    == numbers[index]

  prove every end in 0..index + 1 {
    small[..end].count(each => each == escape) == numbers[..end].filter(each => each >= escape).size
  }

  prove numbers == numbers[..index] + [numbers[index]] + numbers[index + 1..]
}

pub spec fn Run.numbers(self) -> [u32] { range_list(0, @size()).map(index => @at(index)) }

// The numbers of the first `count` runs.
pub spec fn numbers_in(runs: [Run], count: Int) -> [u32] {
  if not (0 < count <= runs.size) { return [] }
  numbers_in(runs, count - 1) + runs[count - 1].numbers()
}

pub proof fn same_runs_have_same_numbers(runs: [Run], others: [Run], count: Int) {
  require 0 <= count <= min(runs.size, others.size),
    every index in 0..count { runs[index] == others[index] }
  claim numbers_in(runs, count) == numbers_in(others, count)
}

spec fn spell_runs(runs: [Run], dictionary: [[u8]], words: [[u8]]) -> Bool {
  spell(numbers_in(runs, runs.size), dictionary, words)
}

proof fn runs_join(runs: [Run], more: [Run], count: Int) {
  require 0 <= count <= more.size
  decreases count
  claim numbers_in(runs + more, runs.size + count)
    == numbers_in(runs, runs.size) + numbers_in(more, count)

  if count > 0 { runs_join(runs, more, count - 1) }
}

spec fn are_renumbered(numbers: [u32], before: [u32], renumbered: [u32]) -> Bool {
  numbers.size == before.size
    and every index, number in numbers { renumbered.get(before[index]) == number }
}

proof fn renumbered_runs(before: [Run], runs: [Run], renumbered: [u32], count: Int) {
  require 0 <= count <= runs.size, runs.size == before.size
  require every index, run in runs {
    are_renumbered(run.numbers(), before[index].numbers(), renumbered)
  }

  decreases count
  claim are_renumbered(numbers_in(runs, count), numbers_in(before, count), renumbered)

  if count > 0 { renumbered_runs(before, runs, renumbered, count - 1) }
}

// The words of the first `count` parts.
pub spec fn spelled(parts: [Part], count: Int) -> [[u8]] {
  if not (0 < count <= parts.size) { return [] }
  spelled(parts, count - 1) + parts[count - 1].spelled()
}

pub proof fn parts_have_the_words(text: [u8], cuts: [Int], parts: [Part], count: Int) {
  require 0 <= count <= parts.size, cuts.size == parts.size + 1, cuts[0] == 0
  require every cut in cuts { plain.is_between_words(text, cut) }
  require every index in 0..count {
    cuts[index] <= cuts[index + 1]
      and parts[index].spelled() == text[cuts[index]..cuts[index + 1]].word_list()
  }

  decreases count
  claim spelled(parts, count) == text[..cuts[count]].word_list()

  if count > 0 {
    (from, to) = (cuts[count - 1], cuts[count])
    parts_have_the_words(text, cuts, parts, count - 1)
    plain.words_split(text[..to], from)
  }
}

proof fn words_up_to_space(text: [u8], cut: Int, end: Int) {
  require 0 <= cut < end <= text.size,
    cut == 0 or text[cut - 1].is_space(),
    text[end - 1].is_space()
  claim text[..end].word_list() == text[..cut].word_list() + text[cut..end - 1].word_list()

  plain.words_split(text[..end], end - 1)
  plain.words_split(text[..end - 1], cut)
}

// Edges

spec fn is_word(word: [u8]) -> Bool {
  word.size > 0 and every byte in word { not byte.is_space() }
}

spec fn is_letter(text: [u8], at: Int) -> Bool { 0 <= at < text.size and not text[at].is_space() }

spec fn edge_flags(text: [u8]) -> [Bool] {
  opaque

  claim result.size == text.size
  claim every at in 0..text.size {
    result[at] == (is_letter(text, at) != is_letter(text, at - 1))
  }

  range_list(0, text.size).map(at => is_letter(text, at) != is_letter(text, at - 1))
}

// Whether they're where each of the text's words starts and ends.
spec fn are_edges(edges: [u32], text: [u8]) -> Bool {
  edges.size == 2 * text.word_list().size and every index, word in text.word_list() {
    edges[2 * index] < edges[2 * index + 1] <= text.size
      and text[edges[2 * index]..edges[2 * index + 1]] == word
  }
}

proof fn bit_is_edge(blanks: u64, in_word: u64, k: Int) {
  require in_word <= 1, 0 <= k < 64

  spec was_letter = if k == 0 { in_word == 1 } else { not has_bit(blanks, k - 1) }
  claim has_bit(~blanks ^ ((~blanks <<% 1) | in_word), k)
    == (has_bit(blanks, k) == was_letter) by bits
  claim ~blanks >> 63 == Int(not has_bit(blanks, 63)) by bits
}

proof fn mask_has_edges(text: [u8], at: Int, blanks: u64, in_word: u64) {
  require 0 <= at, at + 64 <= text.size, in_word == Int(is_letter(text, at - 1))
  require every k in 0..64 { has_bit(blanks, k) == text[at + k].is_space() }
  claim every k in 0..64 {
    has_bit(~blanks ^ ((~blanks <<% 1) | in_word), k) == edge_flags(text)[at + k]
  } by {
    bit_is_edge(blanks, in_word, k)
  }

  claim ~blanks >> 63 == Int(is_letter(text, at + 63)) by { bit_is_edge(blanks, in_word, 0) }
}

// Between two edges, the bytes are all spaces or all letters, by turns.
proof fn letters_alternate(edges: [u32], text: [u8], end: Int, index: Int) {
  require bit_lists.lists(edges, edge_flags(text), end), 0 <= index <= edges.size
  decreases index

  spec from = if index == 0 { -1 } else { Int(edges[index - 1]) }
  spec to = if index == edges.size { end } else { Int(edges[index]) }
  claim from < to <= end <= text.size
    and every at in from..to { is_letter(text, at) == (index % 2 == 1) }

  if index > 0 { letters_alternate(edges, text, end, index - 1) }
}

proof fn edges_start_words(edges: [u32], text: [u8], end: Int, count: Int) {
  require bit_lists.lists(edges, edge_flags(text), end), 0 <= 2 * count <= edges.size
  decreases count

  spec done = if count == 0 { 0 } else { Int(edges[2 * count - 1]) }
  claim plain.is_between_words(text, done) and text[..done].word_list().size == count
  claim every index in 0..count {
    edges[2 * index] < edges[2 * index + 1] <= text.size
      and text[edges[2 * index]..edges[2 * index + 1]] == text[..done].word_list()[index]
  }

  if count > 0 {
    edges_start_words(edges, text, end, count - 1)
    (gap, start) =
      (if count == 1 { 0 } else { Int(edges[2 * count - 3]) }, Int(edges[2 * count - 2]))
    letters_alternate(edges, text, end, 2 * count - 2)
    word_after_gap(text, gap, start, done)
  }
}

proof fn word_after_gap(text: [u8], gap: Int, start: Int, end: Int) {
  require plain.is_between_words(text, gap),
    gap <= start < end <= text.size,
    not is_letter(text, start - 1)
  require every at in gap..end { is_letter(text, at) == (at >= start) }
  claim text[..end].word_list() == text[..gap].word_list() + [text[start..end]]

  plain.words_split(text[..end], start)
  plain.words_split(text[..start], gap)
}

proof fn edges_are_of_words(edges: [u32], text: [u8], end: Int) {
  require bit_lists.lists(edges, edge_flags(text), end),
    0 < end,
    every at in end - 1..text.size { text[at] == ' ' }
  claim are_edges(edges, text)

  letters_alternate(edges, text, end, edges.size)
  prove not is_letter(text, end - 1)
  done = if edges.size == 0 { 0 } else { Int(edges[edges.size - 1]) }
  edges_start_words(edges, text, end, edges.size / 2)
  plain.words_split(text, done)
}

// Keys

spec fn key_byte(low: u64, high: u32, k: Int) -> u8 {
  require 0 <= k < short_bytes

  if k < 8 { byte_of(low, k) } else { byte_of(high, k - 8) }
}

spec fn is_key(low: u64, high: u32, word: [u8], seed: u64) -> Bool {
  opaque
  if word.size > short_bytes {
    return low == xxh.xxh64_spec(word, seed) | 1 and high == long_mark
  }

  every k in 0..short_bytes {
    key_byte(low, high, k) == if k < word.size { word[k] ^ ' ' } else { 0 }
  }
}

spec fn is_hashed_key(key: Slot, word: [u8], seed: u64) -> Bool {
  is_key(key.low, key.high, word, seed) and key.number == hash(key.low, key.high, seed)
}

proof fn masked_load_is_key(bytes: [u8], size: Int, seed: u64) {
  require bytes.size == short_bytes, 0 < size <= short_bytes

  spec low = (bytes.load_le64(0) ^ spaces) & first_bytes(min(size, 8))
  spec high = (bytes.load_le32(8) ^ u32.wrap(spaces)) & u32.wrap(first_bytes(max(size - 8, 0)))
  claim is_key(low, high, bytes[..size], seed)

  prove every k in 0..short_bytes {
    key_byte(low, high, k) == if k < size { bytes[k] ^ ' ' } else { 0 }
  }
}

proof fn same_bytes_are_equal(a: u64, b: u64) {
  require every k in 0..8 { byte_of(a, k) == byte_of(b, k) }
  claim a == b by bits
}

proof fn key_is_filled(low: u64, high: u32, word: [u8], seed: u64) {
  require is_word(word), is_key(low, high, word, seed)
  claim low != 0 and (high == long_mark) == (word.size > short_bytes)

  if word.size <= short_bytes { prove key_byte(low, high, 0) != 0 }
}

// A word has one key, and a short word's is no other's.
proof fn keys_are_of_words(a: Slot, first: [u8], b: Slot, second: [u8], seed: u64) {
  require is_word(first),
    is_key(a.low, a.high, first, seed),
    is_word(second),
    is_key(b.low, b.high, second, seed)

  spec is_same = a.low == b.low and a.high == b.high
  claim if first == second { is_same }
  claim if is_same and a.high != long_mark { first == second }

  key_is_filled(a.low, a.high, first, seed)
  key_is_filled(b.low, b.high, second, seed)
  unfold is_key(b.low, b.high, second, seed)
  if first == second and first.size <= short_bytes { same_bytes_are_equal(a.high, b.high) }

  if is_same and a.high != long_mark {
    prove every k in 0..short_bytes { (k < first.size) == (key_byte(a.low, a.high, k) != 0) }
    prove every k in 0..short_bytes { (k < second.size) == (key_byte(a.low, a.high, k) != 0) }
    prove first.size == second.size

    prove every k in 0..first.size { first[k] == second[k] } by {
      prove first[k] ^ ' ' == key_byte(a.low, a.high, k)
    }
  }
}

// The table

spec fn words_in(letters: [u8], starts: [u32]) -> [[u8]] {
  opaque

  claim result.size == max(starts.size - 1, 0)
  claim every number, word in result {
    if starts[number] <= starts[number + 1] <= letters.size {
      word == letters[starts[number]..starts[number + 1]]
    }
  }

  range_list(0, starts.size - 1).map(number => {
    if starts[number] <= starts[number + 1] <= letters.size {
      letters[starts[number]..starts[number + 1]]
    } else {
      []
    }
  })
}

spec fn are_words(letters: [u8], starts: [u32]) -> Bool {
  starts.last() == letters.size and every number, word in words_in(letters, starts) {
    starts[number] < starts[number + 1] <= letters.size and is_word(word)
  }
}

proof fn one_more_word(letters: [u8], starts: [u32], word: [u8]) {
  require are_words(letters, starts), is_word(word), letters.size + word.size <= u32.max_value()

  spec more_starts = starts + [u32(letters.size + word.size)]
  claim words_in(letters + word, more_starts) == words_in(letters, starts) + [word]
  claim are_words(letters + word, more_starts)
}

spec fn home_of(hashed: u32, size: Int) -> Int {
  require size > 0

  hashed % size
}

// Whether a search that starts at `home` passes `other` before it comes to `at`.
spec fn is_passed(home: Int, other: Int, at: Int) -> Bool {
  if home <= at { home <= other < at } else { home <= other or other < at }
}

// Whether a search for this hash meets no empty slot before `at`.
spec fn is_reached(slots: [Slot], hashed: u32, at: Int) -> Bool {
  slots.size > 0 and every other, slot in slots {
    slot.low != 0 or not is_passed(home_of(hashed, slots.size), other, at)
  }
}

spec fn is_slot_of(slot: Slot, number: Int, words: [[u8]], seed: u64) -> Bool {
  slot.low != 0
    and slot.number == number < words.size
    and is_word(words[number])
    and is_key(slot.low, slot.high, words[number], seed)
}

// Each word has a slot, and each slot that's filled can be found.
spec fn is_table(slots: [Slot], words: [[u8]], seed: u64) -> Bool {
  slots.size.is_power_of_two()
    and (every at, slot in slots {
      slot.low == 0
        or (is_slot_of(slot, slot.number, words, seed)
          and is_reached(slots, hash(slot.low, slot.high, seed), at))
    })
    and every number in 0..words.size {
      any slot in slots { slot.low != 0 and slot.number == number }
    }
}

spec fn is_hit(slots: [Slot], key: Slot) -> Bool {
  if slots.size == 0 { return false }
  slot = slots[home_of(key.number, slots.size)]
  slot.low == key.low and slot.high == key.high and key.high != long_mark
}

proof fn keys_tell_words(slots: [Slot], words: [[u8]], seed: u64, at: Int, key: Slot, word: [u8]) {
  require is_table(slots, words, seed),
    0 <= at < slots.size,
    slots[at].low != 0,
    is_word(word),
    is_key(key.low, key.high, word, seed)

  spec is_same = slots[at].low == key.low and slots[at].high == key.high
  claim slots[at].number < words.size
  claim if words[slots[at].number] == word { is_same }
  claim if is_same and key.high != long_mark { words[slots[at].number] == word }

  keys_are_of_words(slots[at], words[slots[at].number], key, word, seed)
}

proof fn hit_has_word(slots: [Slot], words: [[u8]], seed: u64, key: Slot, word: [u8]) {
  require is_table(slots, words, seed), is_word(word), is_key(key.low, key.high, word, seed)
  claim if is_hit(slots, key) {
    words.get(slots[home_of(key.number, slots.size)].number) == word
  }

  key_is_filled(key.low, key.high, word, seed)
  if is_hit(slots, key) {
    keys_tell_words(slots, words, seed, home_of(key.number, slots.size), key, word)
  }
}

proof fn empty_slot_ends_search(
  slots: [Slot],
  words: [[u8]],
  seed: u64,
  at: Int,
  key: Slot,
  word: [u8],
) {
  require is_table(slots, words, seed),
    0 <= at < slots.size,
    slots[at].low == 0,
    is_word(word),
    is_hashed_key(key, word, seed)
  require every other, slot in slots {
    if is_passed(home_of(key.number, slots.size), other, at) {
      slot.low != 0 and words.get(slot.number) != word
    }
  }

  claim not words.has(word)

  if words.find(word) is some(number)
      and slots.find_where(slot => slot.low != 0 and slot.number == number) is some(other) {
    keys_tell_words(slots, words, seed, other, key, word)
  }
}

proof fn table_takes_word(
  slots: [Slot],
  more: [Slot],
  words: [[u8]],
  seed: u64,
  at: Int,
  key: Slot,
  word: [u8],
) {
  require is_table(slots, words, seed),
    0 <= at < slots.size,
    slots[at].low == 0,
    is_reached(slots, key.number, at)
  require is_word(word), is_hashed_key(key, word, seed), more.size == slots.size
  require more[at].low == key.low, more[at].high == key.high, more[at].number == words.size
  require every other in 0..slots.size { other == at or more[other] == slots[other] }
  claim is_table(more, words + [word], seed)

  key_is_filled(key.low, key.high, word, seed)
  prove every other, slot in more {
    slot.low == 0
      or (is_slot_of(slot, slot.number, words + [word], seed)
        and is_reached(more, hash(slot.low, slot.high, seed), other))
  }
}

// Joining

// Whether each of the other's words has its number among the known words, or else is missing.
spec fn Found.is_for(self, other: Lexicon, known: [[u8]], seed: u64) -> Bool {
  opaque
  other.seed == seed
    and @has_some(other)
    and every number in 0..other.word_count() { @has_word(other, known, number) }
}

spec fn Found.has_some(self, other: Lexicon) -> Bool {
  @numbers.size == other.word_count() and every slot in @missing {
    is_slot_of(slot, slot.number, other.dictionary(), other.seed)
  }
}

spec fn Found.has_word(self, other: Lexicon, known: [[u8]], number: Int) -> Bool {
  0 <= number < min(@numbers.size, other.word_count())
    and ((any slot in @missing { slot.number == number })
      or known.get(@numbers[number]) == other.dictionary()[number])
}

spec fn Found.has_slots(self, other: Lexicon, known: [[u8]], end: Int) -> Bool {
  @has_some(other) and every at in 0..min(end, other.slots.size) {
    other.slots[at].low == 0 or @has_word(other, known, other.slots[at].number)
  }
}

pub proof fn parts_join(parts: [Part], more: [Part], count: Int) {
  require 0 <= count <= more.size
  decreases count
  claim spelled(parts + more, parts.size + count)
    == spelled(parts, parts.size) + spelled(more, count)

  if count > 0 { parts_join(parts, more, count - 1) }
}
