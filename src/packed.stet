// Numbers that are packed into bytes at one width, lowest bit first.
part proofs/packed

import cursor/low_bits { bit_at, number_at }

pub type Width = Int where 1 <= it <= 32

// Spare bytes after the numbers, so that the last of them can be read with one load.
pub const padding = 8

pub fn byte_size(count: Size, width: Width) -> Int { (count * width).ceil_div(8) + padding }

pub spec fn fit(numbers: [u32], width: Width) -> Bool {
  every number in numbers { number < 1 << width }
}

// The number at an index, read a bit at a time.
pub spec fn item(bytes: [u8], width: Width, index: Int) -> Int {
  number_at(bytes, index * width, width)
}

// Writes the numbers, which have to fit the width, at the start of `bytes`.
pub simd fn write(numbers: [u32], width: Width, edit bytes: [u8]) {
  require bytes.size >= byte_size(numbers.size, width)

  claim if fit(numbers, width) {
    every index in 0..numbers.size { item(bytes, width, index) == numbers[index] }
  }

  claim never panics

  var pending = u64(0), bit: Size = 0
  for done, number in numbers {
    invariant bit == done * width
    invariant if fit(numbers, width) { is_pending(pending, bytes, bit) }
    invariant if fit(numbers, width) {
      every index in 0..done { item(bytes, width, index) == numbers[index] }
    }

    spec before = bytes
    spec was_pending = pending
    pending |= u64(number) << (bit & 7)
    bytes.store_le64(bit >> 3, pending)
    pending >>= ((bit & 7) + width) & 56
    proof if fit(numbers, width) {
      store_appends(before, bytes, was_pending, bit, number, width)
      prove every index in 0..done { item(bytes, width, index) == item(before, width, index) } by {
        prove index * width + width <= bit
        low_bits.same_bits_give_same_number(bytes, index * width, before, index * width, width)
      }
    }

    bit += width
  }
}

pub inline fn at(bytes: [u8], width: Width, index: Int) -> u32 {
  claim result == item(bytes, width, index)

  bit = index * width
  number = u32((bytes.load_le64(bit >> 3) >> (bit & 7)) & ((u64(1) << width) - 1))
  proof load_gives_number(bytes, bit, width)
  number
}

pub spec fn are_within(bytes: [u8], width: Width, count: Int, low: Int, end: Int) -> Bool {
  every index in 0..count { low <= item(bytes, width, index) < end }
}

fn plain_all_within(bytes: [u8], width: Width, count: Size, low: u32, end: Int) -> Bool {
  require bytes.size >= byte_size(count, width), low < end <= 1 << width
  claim result == are_within(bytes, width, count, low, end)

  for index in 0..count {
    if not (low <= at(bytes, width, index) < end) { return false }
  }

  true
}

// Whether the first `count` numbers are all in low..end.
//
// Eight numbers take `width` bytes. As many eights as fit in a vector are tested without being
// unpacked: taking away `low` and adding what's left of the width carries out of a bad one.
pub fn all_within(bytes: [u8], width: Width, count: Size, low: u32, end: Int) -> Bool {
  require bytes.size >= byte_size(count, width), low < end <= 1 << width

  claim result == are_within(bytes, width, count, low, end)
  claim same as plain_all_within
  claim never panics
  claim terminates

  // The last group is left over too, since a vector would read past it.
  groups = max(count / RangeMasks.count(width) - 1, 0)
  proof groups_fit(width, count)
  for index in groups * RangeMasks.count(width)..count {
    if not (low <= at(bytes, width, index) < end) { return false }
  }

  // A number that straddles two lanes is inside one lane of the vector that's four bytes on.
  (even, odd) = (RangeMasks.of(0, width, low, end), RangeMasks.of(32, width, low, end))
  proof groups_are_tested(bytes, groups, width, low, end, even, odd)
  even.none_carry(bytes, groups, width) and odd.none_carry(bytes[4..], groups, width)
}

// Constants for the numbers that lie wholly inside each 64-bit lane of a vector.
data RangeMasks { lows: [u64; 8], slack: [u64; 8], tops: [u64; 8] }

// How many numbers a vector tests.
fn RangeMasks.count(width: Width) -> Int { 8 * (64 / width) }

fn RangeMasks.group_bytes(width: Width) -> Int { 64 / width * width }

fn RangeMasks.of(first_bit: Int, width: Width, low: u32, end: Int) -> RangeMasks {
  proved require 0 <= first_bit <= 32, low < end <= 1 << width
  claim result.are_for(first_bit, width, low, end, RangeMasks.count(width))
  claim never panics
  claim terminates

  var masks = RangeMasks { lows: [0; 8], slack: [0; 8], tops: [0; 8] }
  for index in 0..RangeMasks.count(width) {
    invariant masks.are_for(first_bit, width, low, end, index)

    bit = index * width - first_bit
    if bit < 0 or bit % 64 + width > 64 { continue }
    masks.lows[bit / 64] |= u64(low) << (bit % 64)
    masks.slack[bit / 64] |= u64((1 << width) - (end - low)) << (bit % 64)
    masks.tops[bit / 64] |= u64(1) << (bit % 64 + width - 1)
  }

  masks
}

// The bits that carry when `lows` are taken from a word, and then `slack` is added.
inline fn carries_of(word: u64, lows: u64, slack: u64) -> u64 {
  excess = word -% lows
  (excess & slack) | ((excess | slack) & ~(excess +% slack))
}

simd fn RangeMasks.none_carry(self, bytes: [u8], groups: Size, width: Width) -> Bool {
  proved require groups == 0 or (groups - 1) * RangeMasks.group_bytes(width) + 64 <= bytes.size
  claim result == every k in 0..8 { @lane_passes(k, bytes, groups, width) }
  claim never panics
  claim terminates

  group_bytes = RangeMasks.group_bytes(width)
  var carries = [u64(0); 8]
  for group in 0..groups {
    invariant every k in 0..8 {
      ((carries[k] & @tops[k]) == 0) == @lane_passes(k, bytes, group, width)
    }

    vector = bytes[group * group_bytes..][..64]
    for k in 0..8 {
      invariant every j in 0..k {
        ((carries[j] & @tops[j]) == 0) == @lane_passes(j, bytes, group + 1, width)
      }

      proof low_bits.load_matches(bytes, group * group_bytes + 8 * k)
      prove vector.load_le64(8 * k) == bytes.load_le64(group * group_bytes + 8 * k)
      proof or_is_clear(
        carries[k],
        carries_of(vector.load_le64(8 * k), @lows[k], @slack[k]),
        @tops[k],
      )
      carries[k] |= carries_of(vector.load_le64(8 * k), @lows[k], @slack[k])
    }
  }

  var bad = u64(0)
  for k in 0..8 {
    invariant (bad == 0) == every j in 0..k { (carries[j] & @tops[j]) == 0 }

    bad |= carries[k] & @tops[k]
  }

  bad == 0
}
