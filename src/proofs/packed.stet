part of packed

proof fn load_gives_number(bytes: [u8], bit: Int, width: Width) {
  require 0 <= bit, bit / 8 + 8 <= bytes.size
  claim (bytes.load_le64(bit / 8) >> (bit % 8)) & ((u64(1) << width) - 1)
    == number_at(bytes, bit, width)

  low_bits.load_matches(bytes, bit / 8)
  low_bits.field_is_number(bytes.load_le64(bit / 8), bytes, 8 * (bit / 8), bit % 8, width)
}

// Whether `pending` has just the bits that have been written to the byte that `bit` is in.
spec fn is_pending(pending: u64, bytes: [u8], bit: Int) -> Bool {
  0 <= bit
    and (pending >> (bit % 8)) == 0
    and low_bits.word_matches(pending, bytes, 8 * (bit / 8), 0, bit % 8)
}

proof fn or_adds_field(pending: u64, used: Int, number: u32, width: Width) {
  require 0 <= used < 8, (pending >> used) == 0, (u64(number) >> width) == 0

  spec word = pending | (u64(number) <<% used)
  claim (word >> used) & ((u64(1) <<% width) -% 1) == number by bits
  claim (word >> ((used + width) & 56)) >> ((used + width) & 7) == 0 by bits
  claim every k in 0..8 {
    if k < used { has_bit(word, k) == has_bit(pending, k) }
  } by bits
}

// A store adds one number, and changes no earlier bit.
proof fn store_appends(
  before: [u8],
  after: [u8],
  pending: u64,
  bit: Int,
  number: u32,
  width: Width,
) {
  spec word = pending | (u64(number) <<% (bit % 8))

  require is_pending(pending, before, bit), number < 1 << width
  require bit / 8 + 8 <= before.size, after.size == before.size
  require after.load_le64(bit / 8) == word, every k in 0..bit / 8 { after[k] == before[k] }

  claim number_at(after, bit, width) == number
  claim every earlier in 0..bit { bit_at(after, earlier) == bit_at(before, earlier) }
  claim is_pending(word >> ((bit % 8 + width) & 56), after, bit + width)

  or_adds_field(pending, bit % 8, number, width)
  low_bits.load_matches(after, bit / 8)
  load_gives_number(after, bit, width)
  prove (bit % 8 + width) & 56 == 8 * ((bit + width) / 8) - 8 * (bit / 8)
  low_bits.right_shift_matches(word, after, 8 * (bit / 8), 64, (bit % 8 + width) & 56)
  prove every earlier in 0..bit { bit_at(after, earlier) == bit_at(before, earlier) } by {
    if earlier >= 8 * (bit / 8) {
      prove has_bit(word, earlier - 8 * (bit / 8)) == has_bit(pending, earlier - 8 * (bit / 8))
    }
  }
}
