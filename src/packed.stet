// Numbers that are packed into bytes at one width, lowest bit first.

pub type Width = Int where 1 <= it <= 32

// Spare bytes after the numbers, so that the last of them can be read with a whole vector.
pub const padding = 40

pub fn byte_size(count: Size, width: Width) -> Int { (count * width).ceil_div(8) + padding }

// Writes the numbers, which have to fit the width, at the start of `bytes`.
pub simd fn write(numbers: [u32], width: Width, edit bytes: [u8]) {
  require bytes.size >= byte_size(numbers.size, width)

  var pending = u64(0), bit: Size = 0
  for number in numbers {
    pending |= u64(number) << (bit & 7)
    bytes.store_le64(bit >> 3, pending)
    pending >>= ((bit & 7) + width) & 56
    bit += width
  }
}

pub inline fn at(bytes: [u8], width: Width, index: Int) -> u32 {
  bit = index * width
  u32((bytes.load_le64(bit >> 3) >> (bit & 7)) & ((u64(1) << width) - 1))
}

fn plain_all_within(bytes: [u8], width: Width, count: Size, low: u32, end: Int) -> Bool {
  require bytes.size >= byte_size(count, width), low < end <= 1 << width

  for index in 0..count {
    if not (low <= at(bytes, width, index) < end) { return false }
  }

  true
}

// Whether the first `count` numbers are all in low..end.
//
// Eight numbers take `width` bytes, so they fit in a vector, where they're tested without being
// unpacked: taking away `low` and adding what's left of the width carries out of a bad one.
pub simd fn all_within(bytes: [u8], width: Width, count: Size, low: u32, end: Int) -> Bool {
  require bytes.size >= byte_size(count, width), low < end <= 1 << width
  tested claim same as plain_all_within

  // A number that straddles two lanes is inside one lane of the vector that's four bytes on.
  even = Lanes.of(0, width, low, end)
  odd = Lanes.of(32, width, low, end)
  var even_carries = [u64(0); 4], odd_carries = [u64(0); 4]
  for group in 0..count / 8 {
    vectors = bytes[group * width..group * width + 36]
    for k in 0..4 { even_carries[k] |= even.carries(k, vectors.load_le64(8 * k)) }
    for k in 0..4 {
      odd_carries[k] |= odd.carries(k, vectors.load_le64(8 * k + 4))
    }
  }

  var bad = u64(0)
  for k in 0..4 {
    bad |= (even_carries[k] & even.tops[k]) | (odd_carries[k] & odd.tops[k])
  }

  bad == 0 and plain_all_within(bytes[count / 8 * width..], width, count % 8, low, end)
}

// Constants for the numbers that lie wholly inside each lane of a vector.
data Lanes { lows: [u64; 4], slack: [u64; 4], tops: [u64; 4] }

fn Lanes.of(first_bit: Int, width: Width, low: u32, end: Int) -> Lanes {
  var lanes = Lanes { lows: [0; 4], slack: [0; 4], tops: [0; 4] }
  for index in 0..8 {
    bit = index * width - first_bit
    if bit < 0 or bit % 64 + width > 64 { continue }
    lanes.lows[bit / 64] |= u64(low) << (bit % 64)
    lanes.slack[bit / 64] |= u64((1 << width) - (end - low)) << (bit % 64)
    lanes.tops[bit / 64] |= u64(1) << (bit % 64 + width - 1)
  }

  lanes
}

// Returns which bits of the sum carry into the next.
inline fn Lanes.carries(self, k: Int, numbers: u64) -> u64 {
  excess = numbers -% @lows[k]
  (excess & @slack[k]) | ((excess | @slack[k]) & ~(excess +% @slack[k]))
}
