// Splits a text into words, and numbers them as they first appear. Each core numbers its own part
// of a text, and vocabulary.stet then brings the parts into line.
part proofs/numbering

import cores
import io
import masks
import parallel
import xxh
import ./bit_lists { add_set_bits }
import ./plain { spell }
import ./source { InMemory, Source }

// A text is read this many bytes at a time.
pub const piece_bytes = 1 << 16

// A piece is scanned this many bytes at a time, so that the scratch lists stay in the cache.
const block_bytes = 8192

// Spaces after a block, so that it can be read in whole vectors.
const padding = 64

// A word of up to this many bytes is its own key in the table.
const short_bytes = 12

const whitespace = ascii_set_where(byte => byte.is_space())

// Stands for a number that doesn't fit in 16 bits, which few words have.
const escape = u16.max_value()

// The numbers of some words in a row. Each `escape` in `small` stands for the next of `large`.
pub type Run { small: List<u16>, large: List<u32> }

// A numbered part of a text.
pub type Part { pub readonly words: Lexicon, pub readonly runs: List<Run> }
  claim every number in numbers_in(@runs, @runs.size) { number < @words.word_count() }

// The part's words, in order.
pub spec fn Part.spelled(self) -> [[u8]] {
  claim spell(numbers_in(@runs, @runs.size), @words.dictionary(), result)

  numbers_in(@runs, @runs.size).map(number => @words.dictionary().get(number) else [])
}

// Several parts, with one lexicon of all their words. Their runs still have their own numbers.
pub data Pool {
  words: Lexicon,
  runs: List<List<Run>>,        // for each part
  renumbered: List<List<u32>>,  // for each part after the first, whose numbers are the pool's
}

// Only the first part's table is kept, and the others' words are added to it.
pub fn Pool.of(take parts: List<Part>) -> Pool {
  require parts.size > 0
  claim result.runs.size == parts.size and result.renumbered.size == parts.size - 1
  claim every index, part in parts { result.runs[index] == part.runs }
  claim parts[0].words.dictionary().is_prefix_of(result.words.dictionary())
  claim every index in 1..parts.size {
    spell(result.renumbered[index - 1], result.words.dictionary(), parts[index].words.dictionary())
  }

  spec all_parts = parts
  var lexicons = List<Lexicon>(), runs = List<List<Run>>()
  for index, part in take parts {
    invariant lexicons.size == index and runs.size == index
    invariant every done in 0..index {
      runs[done] == all_parts[done].runs
        and lexicons[done].dictionary() == all_parts[done].words.dictionary()
    }

    Part { words: own_words, runs: own_runs } = take part
    lexicons.push(own_words)
    runs.push(own_runs)
  }

  var words = lexicons.remove(0)
  renumbered = words.take_in(lexicons)
  Pool { words, runs, renumbered }
}

// Makes one part of several, so that they don't each keep a table.
pub fn merge(take parts: List<Part>) -> Part {
  require parts.size > 0
  claim result.spelled() == spelled(parts, parts.size)

  spec all_parts = parts
  Pool { words, runs: all_runs, renumbered } = Pool.of(parts)
  var later_runs = take all_runs
  var runs = later_runs.remove(0)
  for index, more in take later_runs {
    invariant spell_runs(runs, words.dictionary(), spelled(all_parts, index + 1))

    added = parallel.map(more, run => run.renumbered(renumbered[index]))
    proof renumbered_runs(more, added, renumbered[index], more.size)
    prove spell_runs(added, words.dictionary(), all_parts[index + 1].spelled())
    proof runs_join(runs, added, added.size)
    runs.append(added)
  }

  Part { words, runs }
}

// The different words of a part, and a hash table that finds their numbers.
pub type Lexicon {
  letters: List<u8>,
  starts: List<u32>,  // where each word starts in `letters`, and then their size
  slots: List<Slot>,
  pub readonly seed: u64,
}
  claim are_words(@letters, @starts) and plain.are_different(words_in(@letters, @starts))
  claim is_table(@slots, words_in(@letters, @starts), @seed)

// The words, by their numbers.
pub spec fn Lexicon.dictionary(self) -> [[u8]] {
  claim result.size == @word_count() and plain.are_different(result)
  claim every word in result { word.size > 0 }

  words_in(@letters, @starts)
}

// A short word's key is its bytes, each XORed with a space so that only the padding is zero. A long
// word's is its hash, with `long_mark`, which has zeros where a short word can't.
data Key { low: u64, high: u32 }
data Slot { low: u64 = 0, high: u32 = 0, number: u32 = 0 }

const long_mark: u32 = 0xff00_0000
const spaces: u64 = 0x2020_2020_2020_2020

const byte_masks = List.filled_by(short_bytes + 1, size => {
  Key { low: first_bytes(min(size, 8)), high: u32(first_bytes(max(size - 8, 0))) }
})

fn first_bytes(count: Int) -> u64 {
  if count == 8 { u64.max_value() } else { (1 << (8 * count)) - 1 }
}

// Takes a part in pieces of any size, which may cut its words.
type Numberer {
  words: Lexicon,
  runs: List<Run> = [],
  pending: List<u8> = [],  // the start of a word that the next piece may go on with
  edges: List<u32> = [],   // where each word of a block starts and ends
  keys: List<Slot> = [],   // each word's key, with its hash in place of its number
  numbers: List<u32> = [],
  misses: List<u16> = [],
  text: ProofOnly<List<u8>> = proof_only([]),  // all the pieces so far
}

// Whether it has numbered all of its text but what's pending.
spec fn Numberer.is_right(self) -> Bool {
  opaque
  cut = @text.size - @pending.size
  cut >= 0
    and @text[cut..] == @pending
    and (cut == 0 or @text[cut - 1].is_space())
    and @has_numbered(@text[..cut].word_list())
}

spec fn Numberer.has_numbered(self, words: [[u8]]) -> Bool {
  spell(numbers_in(@runs, @runs.size), @words.dictionary(), words)
}

// The seed keeps a text from being made to collide in the table. It changes no number.
fn Numberer.new(seed: u64) -> Numberer {
  claim result.is_right() and result.text.size == 0

  Numberer { words: Lexicon.new(seed) }
}

fn Lexicon.new(seed: u64) -> Lexicon {
  claim result.word_count() == 0

  Lexicon { letters: [], starts: [0], slots: List.filled(256, Slot {}), seed }
}

fn Numberer.add(edit self, piece: [u8]) {
  claim @text == old @text + piece and (if (old self).is_right() { @is_right() })

  var at: Size = 0
  while at < piece.size {
    end = min(at + block_bytes, piece.size)
    @add_block(piece[at..end])
    at = end
  }
}

inline fn Numberer.add_block(edit self, block: [u8]) {
  claim @text == old @text + block and (if (old self).is_right() { @is_right() })

  spec cut = @text.size - @pending.size
  @text = proof_only(@text + block)
  last_space = block.find_last_where(byte => byte.is_space()) else {
    @pending.extend(block)

    return
  }

  @pending.extend(block[..last_space])
  spec end = (old @text).size + last_space + 1
  proof if (old self).is_right() { words_up_to_space(@text, cut, end) }

  @number_pending(proof_only(@text[..max(cut, 0)].word_list()))
  @pending.extend(block[last_space + 1..])
}

fn Numberer.finish(take self) -> Part {
  proved require @is_right()
  claim result.spelled() == @text.word_list()

  spec cut = @text.size - @pending.size
  proof plain.words_split(@text, cut)
  @number_pending(proof_only(@text[..cut].word_list()))
  Part { words: take @words, runs: take @runs }
}

fn Numberer.number_pending(edit self, earlier: ProofOnly<List<List<u8>>>) {
  claim @text == old @text and @pending.is_empty()
  claim if (old self).has_numbered(earlier) { @has_numbered(earlier + (old @pending).word_list()) }

  most_words = min(@pending.size, block_bytes) / 2 + 2
  @edges.grow_to(2 * most_words + bit_lists.room, 0)
  @keys.grow_to(most_words, Slot {})
  @numbers.grow_to(most_words, 0)
  @misses.grow_to(most_words, 0)
  @pending.grow_by(padding, ' ')
  proof {
    plain.words_split(@pending, (old @pending).size)
    plain.spaces_are_no_words(@pending[(old @pending).size..])
    prove @pending[..(old @pending).size] == old @pending
  }

  count = find_edges(@pending, edit @edges) / 2
  @words.look_up(
    @pending,
    @edges[..2 * count],
    edit @keys[..count],
    edit @numbers[..count],
    edit @misses[..count],
  )
  prove spell(@numbers[..count], @words.dictionary(), (old @pending).word_list())
  if count > 0 { @runs.push(Run.of(@numbers[..count])) }
  proof same_runs_have_same_numbers(@runs, old @runs, (old @runs).size)
  prove numbers_in(@runs, @runs.size) == numbers_in(old @runs, (old @runs).size) + @numbers[..count]
  @pending.clear()
}

// Returns how many edges it found.
simd fn find_edges(text: [u8], edit edges: [u32]) -> Int {
  proved require text.size >= padding,
    every at in text.size - padding..text.size { text[at] == ' ' }
  claim 0 <= result <= edges.size and are_edges(edges[..result], text)

  spec flags = edge_flags(text)
  var count = 0, in_word = u64(0), at: Size = 0
  while at + 64 <= text.size {
    invariant at % 64 == 0 and at <= text.size and in_word == Int(is_letter(text, at - 1))

    block = text[at..at + 64]
    blanks = masks.bitmask_x64(k => {
      byte = block[k]
      (byte == ' ') | (byte == '\n') | (byte == '\t') | (byte == '\r') | (byte == 12)
    })

    letters = ~blanks
    proof mask_has_edges(text, at, blanks, in_word)
    spec before = edges[..count]
    count = add_set_bits(letters ^ ((letters <<% 1) | in_word), u32(at), edit edges, count)
    proof bit_lists.lists_more(
      letters ^ ((letters <<% 1) | in_word),
      u32(at),
      before,
      edges[..count],
      flags,
    )
    in_word = letters >> 63
    at += 64
  }

  proof edges_are_of_words(edges[..count], text, at)
  count
}

// Numbers a block's words.
simd fn Lexicon.look_up(
  edit self,
  text: [u8],
  edges: [u32],
  edit keys: [Slot],
  edit numbers: [u32],
  edit misses: [u16],
) {
  require edges.size == 2 * keys.size, numbers.size == keys.size, misses.size == keys.size
  require keys.size <= 1 << 16
  proved require are_edges(edges, text)

  claim (old self).dictionary().is_prefix_of(@dictionary())
  claim spell(numbers, @dictionary(), text.word_list())

  spec words = text.word_list()
  if 2 * (@word_count() + keys.size) > @slots.size { @grow(keys.size) }
  seed = @seed
  for index, edit key in keys {
    invariant every done in 0..index { is_hashed_key(keys[done], words[done], seed) }

    Key { low, high } = key_of(text, edges[2 * index], edges[2 * index + 1], seed)
    key = Slot { low, high, number: hash(low, high, seed) }
  }

  miss_count = find_at_once(@slots, keys, edit numbers, edit misses)
  prove every index in 0..keys.size {
    misses[..miss_count].has(u16(index))
      or (numbers[index] < @word_count() and @dictionary()[numbers[index]] == words[index])
  } by {
    hit_has_word(@slots, @dictionary(), seed, keys[index], words[index])
  }

  for done, miss in misses[..miss_count] {
    invariant every index in 0..keys.size {
      (any later in done..miss_count { misses[later] == index })
        or (numbers[index] < @word_count() and @dictionary()[numbers[index]] == words[index])
    }

    numbers[miss] =
      @find_or_add(keys[miss], () => text[edges[2 * Int(miss)]..edges[2 * Int(miss) + 1]])
  }
}

// Numbers the short words that are in the first slot they try, with no branches. Lists the others
// in `misses`, and returns how many there are.
inline fn find_at_once(
  slots: [Slot],
  keys: [Slot],
  edit numbers: [u32],
  edit misses: [u16],
) -> Int {
  require slots.size.is_power_of_two(), numbers.size == keys.size, misses.size == keys.size
  proved require keys.size <= 1 << 16

  claim 0 <= result <= keys.size and every miss in misses[..result] { miss < keys.size }
  claim every index, key in keys {
    misses[..result].has(u16(index))
      or (is_hit(slots, key) and numbers[index] == slots[home_of(key.number, slots.size)].number)
  }

  var count = 0
  for index, key in keys {
    // Every word gets a number and a place in `misses`, but only one of the two is kept.
    invariant every done in 0..index {
      (any at in 0..count { misses[at] == done })
        or (is_hit(slots, keys[done])
          and numbers[done] == slots[home_of(keys[done].number, slots.size)].number)
    }

    slots.prefetch(Int(keys[min(index + 32, keys.size - 1)].number) & (slots.size - 1))
    slot = slots[Int(key.number) & (slots.size - 1)]
    numbers[index] = slot.number
    misses[count] = u16.wrap(index)
    prove (((slot.low ^ key.low) | u64(slot.high ^ key.high)) == 0)
      == (slot.low == key.low and slot.high == key.high) by bits
    count += Int(
      (((slot.low ^ key.low) | u64(slot.high ^ key.high)) != 0) | (key.high == long_mark)
    )
  }

  count
}

inline fn key_of(text: [u8], start: u32, end: u32, seed: u64) -> Key {
  proved require start < end <= text.size
  claim is_key(result.low, result.high, text[start..end], seed)

  size = Int(end) - start
  if size > short_bytes {
    return Key { low: xxh.xxh64(text[start..end], seed) | 1, high: long_mark }
  }

  bytes = text[start..Int(start) + short_bytes]
  prove byte_masks[size].low == first_bytes(min(size, 8))
    and byte_masks[size].high == first_bytes(max(size - 8, 0))

  proof masked_load_is_key(bytes, size, seed)
  Key {
    low: (bytes.load_le64(0) ^ spaces) & byte_masks[size].low,
    high: (bytes.load_le32(8) ^ u32.wrap(spaces)) & byte_masks[size].high,
  }
}

inline fn hash(low: u64, high: u32, seed: u64) -> u32 {
  (a, b) = (low ^ seed, (seed.rotate_left(32) ^ 0x9e37_79b9_7f4a_7c15) +% u64(high))
  u32.wrap(((a *% b) >> 32) ^ a.mul_high(b))
}

// Returns the word's slot, or the empty one where it belongs. A short word needn't be spelled.
inline fn Lexicon.find(self, key: Slot, spell_word: fn() -> [u8]) -> Int {
  spec word = spell_word()
  proved require is_word(word) and is_hashed_key(key, word, @seed)

  claim 0 <= result < @slots.size
  claim if @slots[result].low != 0 { @dictionary().get(@slots[result].number) == word }
  claim if @slots[result].low == 0 {
    not @dictionary().has(word) and is_reached(@slots, key.number, result)
  }

  var at = Int(key.number) & (@slots.size - 1)
  while @slots[at].low != 0 {
    slot = @slots[at]
    proof keys_tell_words(@slots, @dictionary(), @seed, at, key, word)
    if slot.low == key.low and slot.high == key.high {
      if key.high != long_mark or @spelling(slot.number) == spell_word() { return at }
    }

    at = (at + 1) & (@slots.size - 1)
  }

  proof empty_slot_ends_search(@slots, @dictionary(), @seed, at, key, word)

  at
}

inline fn Lexicon.find_or_add(edit self, key: Slot, spell_word: fn() -> [u8]) -> u32 {
  spec word = spell_word()
  proved require is_word(word), is_hashed_key(key, word, @seed)

  claim (old self).dictionary().is_prefix_of(@dictionary()) and @seed == old @seed
  claim result < @word_count() and @dictionary()[result] == word

  at = @find(key, spell_word)
  if @slots[at].low == 0 {
    @slots[at] = Slot { ..key, number: u32(@word_count()) }
    @letters.extend(spell_word())
    @starts.push(u32(@letters.size))
    proof {
      one_more_word(old @letters, old @starts, word)
      table_takes_word(
        old @slots,
        @slots,
        words_in(old @letters, old @starts),
        @seed,
        at,
        key,
        word,
      )
    }
  }

  @slots[at].number
}

// Leaves the table under half full, even if the next `more` words are all new.
fn Lexicon.grow(edit self, more: Int) {
  claim @letters == old @letters and @starts == old @starts and @seed == old @seed

  var size = @slots.size
  while 2 * (@word_count() + more) > size {
    invariant size.is_power_of_two()

    size *= if size < 1 << 18 { 4 } else { 2 }
  }

  // The earliest words are likely to be the commonest, so they get the first choice of slots.
  spec words = @dictionary()
  var in_order = List.filled(@word_count(), Slot {}), slots = List.filled(size, Slot {})
  for at, slot in @slots {
    invariant every done in 0..at {
      if @slots[done].low != 0 {
        is_slot_of(in_order[@slots[done].number], @slots[done].number, words, @seed)
      }
    }

    if slot.low != 0 { in_order[slot.number] = slot }
  }

  prove every number, slot in in_order { is_slot_of(slot, number, words, @seed) }
  for number, slot in in_order {
    key = @hashed(slot)
    var at = Int(key.number) & (size - 1)
    while slots[at].low != 0 {
      invariant 0 <= at < size and is_reached(slots, key.number, at)

      at = (at + 1) & (size - 1)
    }

    spec before = slots
    slots[at] = slot
    proof table_takes_word(before, slots, words[..number], @seed, at, key, words[number])
  }

  @slots = slots
}

pub fn Lexicon.word_count(self) -> Int { @starts.size - 1 }

pub fn Lexicon.spelling(self, number: u32) -> [u8] {
  require number < @word_count()
  claim result == @dictionary()[number]
  claim never panics

  @letters[@starts[number]..@starts[Int(number) + 1]]
}

// Adds the others' words, and returns for each lexicon the numbers here of its words.
fn Lexicon.take_in(edit self, others: [Lexicon]) -> List<List<u32>> {
  claim (old self).dictionary().is_prefix_of(@dictionary()) and result.size == others.size
  claim every index, other in others { spell(result[index], @dictionary(), other.dictionary()) }

  var all_found = parallel.map(others, other => @find_all(other))
  var renumbered = List<List<u32>>()
  for index, found in take all_found {
    invariant (old self).dictionary().is_prefix_of(@dictionary())
      and @seed == old @seed
      and renumbered.size == index

    renumbered.push(@add_missing(found, others[index], proof_only((old self).dictionary())))
  }

  renumbered
}

// The numbers here of another lexicon's words, and its slots for those that aren't here.
type Found { numbers: List<u32>, missing: List<Slot> }

fn Lexicon.add_missing(
  edit self,
  take found: Found,
  other: Lexicon,
  known: ProofOnly<List<List<u8>>>,
) -> List<u32> {
  proved require found.is_for(other, known, @seed), known.is_prefix_of(@dictionary())
  claim (old self).dictionary().is_prefix_of(@dictionary()) and @seed == old @seed
  claim spell(result, @dictionary(), other.dictionary())

  proof unfold found.is_for(other, known, @seed)
  Found { numbers: found_numbers, missing } = take found
  var numbers = take found_numbers
  if 2 * (@word_count() + missing.size) > @slots.size { @grow(missing.size) }
  for done, slot in missing {
    invariant every number, word in other.dictionary() {
      (any later in done..missing.size { missing[later].number == number })
        or @dictionary().get(numbers[number]) == word
    }

    numbers[slot.number] = @find_or_add(@hashed(slot), () => other.spelling(slot.number))
  }

  numbers
}

// Going by the slots, and not by the numbers, passes through both tables in order.
simd fn Lexicon.find_all(self, other: Lexicon) -> Found {
  require other.seed == @seed
  claim result.is_for(other, @dictionary(), @seed)

  var found = Found { numbers: List.filled(other.word_count(), u32(0)), missing: [] }
  var first: Size = 0
  while first < other.slots.size {
    invariant first <= other.slots.size and found.has_slots(other, @dictionary(), first)

    slots = other.slots[first..first + 64]
    var filled = masks.bitmask_x64(k => slots[k].low != 0)
    spec var done = 0
    while filled != 0 {
      invariant 0 <= done <= 64 and found.has_slots(other, @dictionary(), first + done)
      invariant every k in 0..64 {
        has_bit(filled, k) == (k >= done and other.slots[first + k].low != 0)
      }

      spec at = first + masks.first_set_bit(filled)

      slot = slots[masks.first_set_bit(filled)]
      prove slot == other.slots[at] and is_slot_of(slot, slot.number, other.dictionary(), @seed)
      here = @slots[@find(@hashed(slot), () => other.spelling(slot.number))]
      found.numbers[slot.number] = here.number
      if here.low == 0 { found.missing.push(slot) }
      spec done = masks.first_set_bit(filled) + 1
      filled = masks.clear_first_set_bit(filled)
    }

    first += 64
  }

  found
}

inline fn Lexicon.hashed(self, slot: Slot) -> Slot {
  Slot { ..slot, number: hash(slot.low, slot.high, @seed) }
}

// The number at an index.
pub spec fn Run.at(self, index: Int) -> u32 {
  small = @small.get(index) else return 0
  if small == escape {
    @large.get(@small[..index].count(number => number == escape)) else 0
  } else {
    u32(small)
  }
}

inline fn Run.of(numbers: [u32]) -> Run {
  claim result.size() == numbers.size
  claim every index, number in numbers { result.at(index) == number }

  small = numbers.map(number => u16(min(number, escape)))
  prove every index, number in numbers {
    if number >= escape {
      numbers.filter(each => each >= escape).get(small[..index].count(each => each == escape))
        == number
    }
  } by {
    escapes_are_in_order(numbers, small, index)
  }

  Run {
    small,
    large: if small.has(escape) { numbers.filter(number => number >= escape) } else { [] },
  }
}

pub fn Run.size(self) -> Size { @small.size }

// Fills `into` with the numbers from index `from` on, each replaced by its item of `renumbered`.
pub simd fn Run.read(self, from: Int, renumbered: [u32], edit into: [u32]) {
  claim every index in 0..into.size { renumbered.get(@at(from + index)) == into[index] }

  small = @small[from..from + into.size]
  var escapes = @small[..from].count(number => number == escape)
  for index, number in small {
    invariant escapes == @small[..from + index].count(each => each == escape)

    into[index] = renumbered[if number == escape { @large[escapes] } else { u32(number) }]
    escapes += Int(number == escape)
  }
}

simd fn Run.renumbered(self, renumbered: [u32]) -> Run {
  claim are_renumbered(result.numbers(), @numbers(), renumbered)

  var numbers = List.filled(@size(), u32(0))
  @read(0, renumbered, edit numbers)
  Run.of(numbers)
}

// Numbers a text from `start` to its end, in this many parts at once. The parts are in order, and
// none cuts a word. Each core reads its own a piece at a time, so a file is never all in memory.
pub fn number_in_parts<S: Source>(
  text: S,
  start: Size,
  end: Size,
  count: Int,
  seed: u64,
) -> List<Part> fails io.Error {
  require start <= end, count > 0
  spec bytes = text.contents() else []
  spec is_known = text.contents() is not none and end == bytes.size
  claim if succeeds { result.size == count }
  claim if succeeds and is_known { spelled(result, result.size) == bytes[start..].word_list() }

  var cuts: List<Size> = [start]
  for part in 1..count + 1 {
    invariant cuts.size == part and cuts[0] == start and (part <= count or cuts[count] == end)

    from = if part == count { end } else { max(end / count * part, cuts[part - 1]) }
    cuts.push(next_space(text, from, end))
  }

  parts = cores.map(
    List.filled_by(count, part => part),
    part => number_part(text, cuts[part], cuts[part + 1], seed),
  )

  proof if is_known {
    parts_have_the_words(bytes[start..], cuts.map(cut => cut - start), parts, count)
  }

  parts
}

// The same, for a whole text that's in memory.
pub fn number_text(text: [u8], count: Int, seed: u64) -> List<Part> {
  require count > 0
  claim result.size == count and spelled(result, result.size) == text.word_list()

  number_in_parts(InMemory { file: text }, 0, text.size, count, seed) catch _ {
    panic("bytes in memory can be read")
  }
}

fn next_space<S: Source>(text: S, from: Size, end: Size) -> Size fails io.Error {
  require from <= end
  claim if succeeds { from <= result <= end }
  claim if succeeds and text.contents() is some(bytes) and end == bytes.size {
    result == end or bytes[result].is_space()
  }

  var piece = List.filled(min(piece_bytes, end - from), u8(0))
  for at in from..end by piece_bytes {
    piece.truncate(end - at)
    text.read(at, edit piece)
    if piece.find_in(whitespace) is some(offset) { return at + offset }
  }

  end
}

fn number_part<S: Source>(text: S, from: Size, end: Size, seed: u64) -> Part fails io.Error {
  require from <= end
  spec bytes = text.contents() else []
  spec is_known = text.contents() is not none and end <= bytes.size
  claim if succeeds and is_known { result.spelled() == bytes[from..end].word_list() }

  var numberer = Numberer.new(seed), piece = List.filled(piece_bytes, u8(0)), at = from
  while at < end {
    invariant from <= at <= end
      and numberer.is_right()
      and (if is_known { numberer.text == bytes[from..at] })

    piece.truncate(end - at)
    text.read(at, edit piece)
    numberer.add(piece)
    at += piece.size
  }

  numberer.finish()
}
