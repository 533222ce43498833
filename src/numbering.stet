// Splits a text into words, and numbers them as they first appear. Each core numbers its own part
// of a text, and vocabulary.stet then brings the parts into line.
import masks
import parallel
import xxh

// A text is scanned this many bytes at a time, so that the scratch lists stay in the cache.
const block_bytes = 8192

// Spaces after a block, so that it can be read in whole vectors.
const padding = 64

// A word of up to this many bytes is its own key in the table.
const short_bytes = 12

pub const whitespace = ascii_set_where(byte => byte.is_space())

// Stands for a number that doesn't fit in 16 bits, which few words have.
const escape = u16.max_value()

// The numbers of some words in a row. Each `escape` in `small` stands for the next of `large`.
pub type Run { small: List<u16>, large: List<u32> }

// A numbered part of a text.
pub type Part { pub words: Lexicon, pub runs: List<Run> }

// The different words of a part, and a hash table that finds their numbers.
pub type Lexicon {
  pub readonly letters: List<u8>,  // each word, with a space after it
  starts: List<u32>,               // where each word starts in `letters`, and then their size
  slots: List<Slot>,
  seed: u64,
}

// A short word's key is its bytes, each XORed with a space so that only the padding is zero. A long
// word's is its hash, with `long_mark`, which has zeros where a short word can't.
data Key { low: u64, high: u32 }
data Slot { low: u64 = 0, high: u32 = 0, number: u32 = 0 }

const long_mark: u32 = 0xff00_0000
const spaces: u64 = 0x2020_2020_2020_2020

const byte_masks = List.filled_by(short_bytes + 1, size => {
  Key { low: first_bytes(min(size, 8)), high: u32(first_bytes(max(size - 8, 0))) }
})

fn first_bytes(count: Int) -> u64 {
  if count == 8 { u64.max_value() } else { (1 << (8 * count)) - 1 }
}

// Takes a part in pieces of any size, which may cut its words.
pub type Numberer {
  words: Lexicon,
  runs: List<Run> = [],
  pending: List<u8> = [],  // the start of a word that the next piece may go on with
  edges: List<u32> = [],   // where each word of a block starts and ends
  keys: List<Slot> = [],   // each word's key, with its hash in place of its number
  numbers: List<u32> = [],
}

// The seed keeps a text from being made to collide in the table. It changes no number.
pub fn Numberer.new(seed: u64) -> Numberer {
  Numberer { words: Lexicon { letters: [], starts: [0], slots: List.filled(256, Slot {}), seed } }
}

pub fn Numberer.add(edit self, piece: [u8]) {
  for block in piece.chunks(block_bytes) {
    last_space = block.find_last_where(byte => byte.is_space()) else {
      @pending.extend(block)
      continue
    }

    @pending.extend(block[..last_space])
    @number_pending()
    @pending.extend(block[last_space + 1..])
  }
}

pub fn Numberer.finish(take self) -> Part {
  @number_pending()
  Part { words: take @words, runs: take @runs }
}

fn Numberer.number_pending(edit self) {
  most_words = min(@pending.size, block_bytes) / 2 + 2
  @edges.grow_to(2 * most_words + padding, 0)
  @keys.grow_to(most_words, Slot {})
  @numbers.grow_to(most_words, 0)
  @pending.grow_by(padding, ' ')

  count = find_edges(@pending, edit @edges) / 2
  @words.look_up(@pending, @edges[..2 * count], edit @keys[..count], edit @numbers[..count])
  if count > 0 { @runs.push(Run.of(@numbers[..count])) }
  @pending.clear()
}

// Returns how many edges it found. It writes eight at a time, and so may write some more.
simd fn find_edges(text: [u8], edit edges: [u32]) -> Int {
  var count = 0, in_word = u64(0), at: Size = 0
  while at + 64 <= text.size {
    block = text[at..at + 64]
    letters = ~masks.bitmask_x64(k => {
      byte = block[k]
      (byte == ' ') | (byte == '\n') | (byte == '\t') | (byte == '\r') | (byte == 12)
    })

    var changes = letters ^ ((letters <<% 1) | in_word), written = count
    in_word = letters >> 63
    count += changes.count_ones()
    while written < count {
      edit group = edges[written..written + 8]
      for k in 0..8 {
        group[k] = u32.wrap(at + masks.first_set_bit(changes))
        changes = masks.clear_first_set_bit(changes)
      }

      written += 8
    }

    at += 64
  }

  count
}

// Numbers a block's words. All their slots are fetched first, so that the waits overlap.
simd fn Lexicon.look_up(
  edit self,
  text: [u8],
  edges: [u32],
  edit keys: [Slot],
  edit numbers: [u32],
) {
  require edges.size == 2 * keys.size, numbers.size == keys.size

  @make_room(keys.size)
  mask = @slots.size - 1
  for index, edit key in keys {
    Key { low, high } = key_of(text, edges[2 * index], edges[2 * index + 1], @seed)
    key = Slot { low, high, number: hash(low, high, @seed) }
    @slots.prefetch(Int(key.number) & mask)
  }

  for index, key in keys {
    slot = @slots[Int(key.number) & mask]
    numbers[index] = if (slot.low == key.low) & (slot.high == key.high) & (key.high != long_mark) {
      slot.number
    } else {
      @find_or_add(key, text[edges[2 * index]..edges[2 * index + 1]])
    }
  }
}

inline fn key_of(text: [u8], start: u32, end: u32, seed: u64) -> Key {
  size = Int(end) - start
  if size > short_bytes {
    return Key { low: xxh.xxh64(text[start..end], seed) | 1, high: long_mark }
  }

  bytes = text[start..Int(start) + short_bytes]
  Key {
    low: (bytes.load_le64(0) ^ spaces) & byte_masks[size].low,
    high: (bytes.load_le32(8) ^ u32.wrap(spaces)) & byte_masks[size].high,
  }
}

inline fn hash(low: u64, high: u32, seed: u64) -> u32 {
  (a, b) = (low ^ seed, (seed.rotate_left(32) ^ 0x9e37_79b9_7f4a_7c15) +% u64(high))
  u32((((a *% b) ^ a.mul_high(b)) *% 0xd6e8_feb8_6659_fd93) >> 32)
}

fn Lexicon.find_or_add(edit self, key: Slot, word: [u8]) -> u32 {
  var at = Int(key.number) & (@slots.size - 1)
  while @slots[at].low != 0 {
    slot = @slots[at]
    if slot.low == key.low and slot.high == key.high {
      if key.high != long_mark or @spelling(slot.number) == word { return slot.number }
    }

    at = (at + 1) & (@slots.size - 1)
  }

  number = u32(@word_count())
  @slots[at] = Slot { ..key, number }
  @letters.extend(word)
  @letters.push(' ')
  @starts.push(u32(@letters.size))
  number
}

// Keeps the table under three quarters full, even if the next `more` words are all new.
fn Lexicon.make_room(edit self, more: Int) {
  var size = @slots.size
  while 4 * (@word_count() + more) > 3 * size { size *= 2 }
  if size == @slots.size { return }

  var slots = List.filled(size, Slot {})
  for slot in @slots {
    if slot.low == 0 { continue }
    var at = Int(hash(slot.low, slot.high, @seed)) & (size - 1)
    while slots[at].low != 0 { at = (at + 1) & (size - 1) }
    slots[at] = slot
  }

  @slots = slots
}

pub fn Lexicon.word_count(self) -> Int { @starts.size - 1 }

pub fn Lexicon.spelling(self, number: u32) -> [u8] {
  @letters[@starts[number]..@starts[Int(number) + 1] - 1]
}

// Adds the other's words. Returns the whole, and the number there of each of the other's words.
pub fn Lexicon.joined(take self, other: Lexicon) -> (Lexicon, List<u32>) {
  var numberer = Numberer { words: self }
  numberer.add(other.letters)
  Part { words, runs } = numberer.finish()
  (words, runs.flat_map(run => run.list()))
}

inline fn Run.of(numbers: [u32]) -> Run {
  small = numbers.map(number => u16(min(number, escape)))
  Run {
    small,
    large: if small.has(escape) { numbers.filter(number => number >= escape) } else { [] },
  }
}

pub fn Run.size(self) -> Size { @small.size }

// Fills `into` with the numbers from index `from` on, each replaced by its item of `renumbered`.
pub simd fn Run.read(self, from: Int, renumbered: [u32], edit into: [u32]) {
  small = @small[from..from + into.size]
  var escapes = @small[..from].count(number => number == escape)
  for index, number in small {
    into[index] = renumbered[if number == escape { @large[escapes] } else { u32(number) }]
    escapes += Int(number == escape)
  }
}

fn Run.list(self) -> List<u32> {
  var escapes = 0
  @small.map(number => {
    escapes += Int(number == escape)
    if number == escape { @large[escapes - 1] } else { u32(number) }
  })
}

// Numbers a text in this many parts at once. The parts are in order, and none cuts a word.
pub fn number_in_parts(text: [u8], count: Int, seed: u64) -> List<Part> {
  cuts = List.filled_by(count + 1, index => {
    at = text.size * index / count
    if index == 0 { 0 } else { at + text[at..].find_in_or_end(whitespace) }
  })

  parallel.filled_by(count, index => {
    var numberer = Numberer.new(seed)
    numberer.add(text[cuts[index]..cuts[index + 1]])
    numberer.finish()
  })
}
