// Splits a text into words, and numbers them as they first appear. Each core numbers its own part
// of a text, and vocabulary.stet then brings the parts into line.
import masks
import parallel
import xxh
import ./bit_lists { add_set_bits }

// A text is scanned this many bytes at a time, so that the scratch lists stay in the cache.
const block_bytes = 8192

// Spaces after a block, so that it can be read in whole vectors.
const padding = 64

// A word of up to this many bytes is its own key in the table.
const short_bytes = 12

pub const whitespace = ascii_set_where(byte => byte.is_space())

// Stands for a number that doesn't fit in 16 bits, which few words have.
const escape = u16.max_value()

// The numbers of some words in a row. Each `escape` in `small` stands for the next of `large`.
pub type Run { small: List<u16>, large: List<u32> }

// A numbered part of a text.
pub type Part { pub words: Lexicon, pub runs: List<Run> }

// The different words of a part, and a hash table that finds their numbers.
pub type Lexicon {
  letters: List<u8>,
  starts: List<u32>,  // where each word starts in `letters`, and then their size
  slots: List<Slot>,
  seed: u64,
}

// A short word's key is its bytes, each XORed with a space so that only the padding is zero. A long
// word's is its hash, with `long_mark`, which has zeros where a short word can't.
data Key { low: u64, high: u32 }
data Slot { low: u64 = 0, high: u32 = 0, number: u32 = 0 }

const long_mark: u32 = 0xff00_0000
const spaces: u64 = 0x2020_2020_2020_2020

const byte_masks = List.filled_by(short_bytes + 1, size => {
  Key { low: first_bytes(min(size, 8)), high: u32(first_bytes(max(size - 8, 0))) }
})

fn first_bytes(count: Int) -> u64 {
  if count == 8 { u64.max_value() } else { (1 << (8 * count)) - 1 }
}

// Takes a part in pieces of any size, which may cut its words.
pub type Numberer {
  words: Lexicon,
  runs: List<Run> = [],
  pending: List<u8> = [],  // the start of a word that the next piece may go on with
  edges: List<u32> = [],   // where each word of a block starts and ends
  keys: List<Slot> = [],   // each word's key, with its hash in place of its number
  numbers: List<u32> = [],
  misses: List<u16> = [],
}

// The seed keeps a text from being made to collide in the table. It changes no number.
pub fn Numberer.new(seed: u64) -> Numberer {
  Numberer { words: Lexicon { letters: [], starts: [0], slots: List.filled(256, Slot {}), seed } }
}

pub fn Numberer.add(edit self, piece: [u8]) {
  for block in piece.chunks(block_bytes) {
    last_space = block.find_last_where(byte => byte.is_space()) else {
      @pending.extend(block)
      continue
    }

    @pending.extend(block[..last_space])
    @number_pending()
    @pending.extend(block[last_space + 1..])
  }
}

pub fn Numberer.finish(take self) -> Part {
  @number_pending()
  Part { words: take @words, runs: take @runs }
}

fn Numberer.number_pending(edit self) {
  most_words = min(@pending.size, block_bytes) / 2 + 2
  @edges.grow_to(2 * most_words + bit_lists.room, 0)
  @keys.grow_to(most_words, Slot {})
  @numbers.grow_to(most_words, 0)
  @misses.grow_to(most_words, 0)
  @pending.grow_by(padding, ' ')

  count = find_edges(@pending, edit @edges) / 2
  @words.look_up(
    @pending,
    @edges[..2 * count],
    edit @keys[..count],
    edit @numbers[..count],
    edit @misses[..count],
  )
  if count > 0 { @runs.push(Run.of(@numbers[..count])) }
  @pending.clear()
}

// Returns how many edges it found.
simd fn find_edges(text: [u8], edit edges: [u32]) -> Int {
  var count = 0, in_word = u64(0), at: Size = 0
  while at + 64 <= text.size {
    block = text[at..at + 64]
    letters = ~masks.bitmask_x64(k => {
      byte = block[k]
      (byte == ' ') | (byte == '\n') | (byte == '\t') | (byte == '\r') | (byte == 12)
    })

    count = add_set_bits(letters ^ ((letters <<% 1) | in_word), u32(at), edit edges, count)
    in_word = letters >> 63
    at += 64
  }

  count
}

// Numbers a block's words.
simd fn Lexicon.look_up(
  edit self,
  text: [u8],
  edges: [u32],
  edit keys: [Slot],
  edit numbers: [u32],
  edit misses: [u16],
) {
  require edges.size == 2 * keys.size, numbers.size == keys.size, misses.size == keys.size

  if 2 * (@word_count() + keys.size) > @slots.size { @grow(keys.size) }
  seed = @seed
  for index, edit key in keys {
    Key { low, high } = key_of(text, edges[2 * index], edges[2 * index + 1], seed)
    key = Slot { low, high, number: hash(low, high, seed) }
  }

  for miss in misses[..find_at_once(@slots, keys, edit numbers, edit misses)] {
    numbers[miss] =
      @find_or_add(keys[miss], () => text[edges[2 * Int(miss)]..edges[2 * Int(miss) + 1]])
  }
}

// Numbers the short words that are in the first slot they try, with no branches. Lists the others
// in `misses`, and returns how many there are.
inline fn find_at_once(
  slots: [Slot],
  keys: [Slot],
  edit numbers: [u32],
  edit misses: [u16],
) -> Int {
  require slots.size.is_power_of_two(), numbers.size == keys.size, misses.size == keys.size

  var count = 0
  for index, key in keys {
    slots.prefetch(Int(keys[min(index + 32, keys.size - 1)].number) & (slots.size - 1))
    slot = slots[Int(key.number) & (slots.size - 1)]
    numbers[index] = slot.number
    misses[count] = u16.wrap(index)
    count += Int(
      (((slot.low ^ key.low) | u64(slot.high ^ key.high)) != 0) | (key.high == long_mark)
    )
  }

  count
}

inline fn key_of(text: [u8], start: u32, end: u32, seed: u64) -> Key {
  size = Int(end) - start
  if size > short_bytes {
    return Key { low: xxh.xxh64(text[start..end], seed) | 1, high: long_mark }
  }

  bytes = text[start..Int(start) + short_bytes]
  Key {
    low: (bytes.load_le64(0) ^ spaces) & byte_masks[size].low,
    high: (bytes.load_le32(8) ^ u32.wrap(spaces)) & byte_masks[size].high,
  }
}

inline fn hash(low: u64, high: u32, seed: u64) -> u32 {
  (a, b) = (low ^ seed, (seed.rotate_left(32) ^ 0x9e37_79b9_7f4a_7c15) +% u64(high))
  u32.wrap(((a *% b) >> 32) ^ a.mul_high(b))
}

// Returns the word's slot, or the empty one where it belongs. A short word needn't be spelled.
inline fn Lexicon.find(self, key: Slot, word: fn() -> [u8]) -> Int {
  var at = Int(key.number) & (@slots.size - 1)
  while @slots[at].low != 0 {
    slot = @slots[at]
    if slot.low == key.low and slot.high == key.high {
      if key.high != long_mark or @spelling(slot.number) == word() { break }
    }

    at = (at + 1) & (@slots.size - 1)
  }

  at
}

inline fn Lexicon.find_or_add(edit self, key: Slot, word: fn() -> [u8]) -> u32 {
  at = @find(key, word)
  if @slots[at].low == 0 {
    @slots[at] = Slot { ..key, number: u32(@word_count()) }
    @letters.extend(word())
    @starts.push(u32(@letters.size))
  }

  @slots[at].number
}

// Leaves the table under half full, even if the next `more` words are all new.
fn Lexicon.grow(edit self, more: Int) {
  var size = @slots.size
  while 2 * (@word_count() + more) > size {
    size *= if size < 1 << 18 { 4 } else { 2 }
  }

  // The earliest words are likely to be the commonest, so they get the first choice of slots.
  var in_order = List.filled(@word_count(), Slot {}), slots = List.filled(size, Slot {})
  for slot in @slots {
    if slot.low != 0 { in_order[slot.number] = slot }
  }

  for slot in in_order {
    var at = Int(hash(slot.low, slot.high, @seed)) & (size - 1)
    while slots[at].low != 0 { at = (at + 1) & (size - 1) }
    slots[at] = slot
  }

  @slots = slots
}

pub fn Lexicon.word_count(self) -> Int { @starts.size - 1 }

pub fn Lexicon.spelling(self, number: u32) -> [u8] {
  @letters[@starts[number]..@starts[Int(number) + 1]]
}

// Adds the others' words, and returns for each lexicon the numbers here of its words.
pub fn Lexicon.take_in(edit self, others: [Lexicon]) -> List<List<u32>> {
  var renumbered = List<List<u32>>()
  for index, each in take parallel.map(others, other => @find_all(other)) {
    var numbers = take each.0
    if 2 * (@word_count() + each.1.size) > @slots.size { @grow(each.1.size) }
    for slot in each.1 {
      numbers[slot.number] = @find_or_add(@hashed(slot), () => others[index].spelling(slot.number))
    }

    renumbered.push(numbers)
  }

  renumbered
}

// Returns the numbers here of the other's words, and the other's slots for those that aren't here.
// Going by the slots, and not by the numbers, passes through both tables in order.
simd fn Lexicon.find_all(self, other: Lexicon) -> (List<u32>, List<Slot>) {
  require other.seed == @seed

  var numbers = List.filled(other.word_count(), u32(0)), missing = List<Slot>()
  for slots in other.slots.chunks(64) {
    var filled = masks.bitmask_x64(k => slots[k].low != 0)
    while filled != 0 {
      slot = slots[masks.first_set_bit(filled)]
      found = @slots[@find(@hashed(slot), () => other.spelling(slot.number))]
      numbers[slot.number] = found.number
      if found.low == 0 { missing.push(slot) }
      filled = masks.clear_first_set_bit(filled)
    }
  }

  (numbers, missing)
}

inline fn Lexicon.hashed(self, slot: Slot) -> Slot {
  Slot { ..slot, number: hash(slot.low, slot.high, @seed) }
}

// The number at an index.
pub spec fn Run.at(self, index: Int) -> u32 {
  small = @small.get(index) else return 0
  if small == escape {
    @large.get(@small[..index].count(number => number == escape)) else 0
  } else {
    u32(small)
  }
}

inline fn Run.of(numbers: [u32]) -> Run {
  claim result.size() == numbers.size
  claim every index, number in numbers { result.at(index) == number }

  small = numbers.map(number => u16(min(number, escape)))
  prove every index, number in numbers {
    if number >= escape {
      numbers.filter(each => each >= escape).get(small[..index].count(each => each == escape))
        == number
    }
  } by {
    escapes_are_in_order(numbers, small, index)
  }

  Run {
    small,
    large: if small.has(escape) { numbers.filter(number => number >= escape) } else { [] },
  }
}

proof fn escapes_are_in_order(numbers: [u32], small: [u16], index: Int) {
  require 0 <= index < numbers.size, numbers[index] >= escape, small.size == numbers.size
  require every at in 0..small.size { (small[at] == escape) == (numbers[at] >= escape) }
  claim numbers.filter(each => each >= escape).get(small[..index].count(each => each == escape))
    == numbers[index]

  prove every end in 0..index + 1 {
    small[..end].count(each => each == escape) == numbers[..end].filter(each => each >= escape).size
  }

  prove numbers == numbers[..index] + [numbers[index]] + numbers[index + 1..]
}

pub fn Run.size(self) -> Size { @small.size }

// Fills `into` with the numbers from index `from` on, each replaced by its item of `renumbered`.
pub simd fn Run.read(self, from: Int, renumbered: [u32], edit into: [u32]) {
  claim every index in 0..into.size { renumbered.get(@at(from + index)) == into[index] }

  small = @small[from..from + into.size]
  var escapes = @small[..from].count(number => number == escape)
  for index, number in small {
    invariant escapes == @small[..from + index].count(each => each == escape)
    invariant every done in 0..index { renumbered.get(@at(from + done)) == into[done] }

    into[index] = renumbered[if number == escape { @large[escapes] } else { u32(number) }]
    escapes += Int(number == escape)
  }
}

// Numbers a text in this many parts at once. The parts are in order, and none cuts a word.
pub fn number_in_parts(text: [u8], count: Int, seed: u64) -> List<Part> {
  cuts = List.filled_by(count + 1, index => {
    at = text.size * index / count
    if index == 0 { 0 } else { at + text[at..].find_in_or_end(whitespace) }
  })

  parallel.filled_by(count, index => {
    var numberer = Numberer.new(seed)
    numberer.add(text[cuts[index]..cuts[index + 1]])
    numberer.finish()
  })
}
