import bytes

// How the first release wrote a column.
fn Column.of(numbers: [u32]) -> Column {
  var bases = List<u32>(), offsets: List<u32> = [0], bits = List<u8>()
  for block in numbers.chunks(block_size) {
    var base = u32.max_value(), top = u32(0)
    for number in block {
      base = min(base, number)
      top = max(top, number)
    }

    pack(block, base, u64(top - base).bit_width(), edit bits)
    bases.push(base)
    offsets.push(u32(bits.size / 8))
  }

  bits.grow_by(padding, 0)
  Column { size: numbers.size, bases, offsets, bits }
}

// Appends a block, lowest bit first. A short one is filled up with zeros.
fn pack(block: [u32], base: u32, width: Int, edit bits: List<u8>) {
  end = bits.size + 8 * width
  var pending = u64(0), pending_bits = 0
  for number in block {
    pending |= u64(number - base) << pending_bits
    pending_bits += width
    if pending_bits >= 32 {
      bits.put_le32(u32.wrap(pending))
      pending >>= 32
      pending_bits -= 32
    }
  }

  if pending_bits > 0 { bits.put_le32(u32(pending)) }
  bits.grow_to(end, 0)
}

fn Column.byte_size(self) -> Int { 4 * (@bases.size + @offsets.size) + @bits.size }

test "a column gives back the numbers that it was made of" (numbers: List<u32>) {
  expect Column.of(numbers).list() == numbers
}

// Generated lists seldom end just at a block's edge, or need one particular width.
test "every width, at the edges of a block" {
  for width in 0..=max_width {
    for size in [1, 2, 63, 64, 65, 128, 200] {
      spread = (1 << width) - 1
      base = Int(u32.max_value()) - spread
      numbers = List.filled_by(size, i => u32(base + spread * (i % 4) / 3))
      expect Column.of(numbers).list() == numbers
    }
  }
}

test "large running totals take about a byte each" {
  totals = List.filled_by(6400, i => u32(4_000_000_000 + 2 * i))
  expect Column.of(totals).byte_size() <= 6400 + 16
}

test "a column reads back from its bytes" (numbers: List<u32>) {
  expect bytes.try_decode<Column>(bytes.encode(Column.of(numbers)))?.list() == numbers
}

test "parts that don't fit together aren't a column" {
  expect is_well_formed(3, [0], [0, 1], List.filled(16, u8(0)))
  expect not is_well_formed(65, [0], [0, 1], List.filled(16, u8(0)))
  expect not is_well_formed(3, [0], [0], List.filled(8, u8(0)))
  expect not is_well_formed(3, [0], [1, 0], List.filled(8, u8(0)))
  expect not is_well_formed(3, [0], [0, 33], List.filled(272, u8(0)))
  expect not is_well_formed(3, [0], [0, 1], List.filled(15, u8(0)))
}

test "cuts rise from 0 to the total" {
  expect Column.of([0]).cuts(0) and Column.of([0, 2, 5]).cuts(5)
  expect not Column.of([]).cuts(0)
  expect not Column.of([1, 5]).cuts(5)
  expect not Column.of([0, 2, 2, 5]).cuts(5)
  expect not Column.of([0, 2, 4]).cuts(5)
}
