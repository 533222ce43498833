fn packed(numbers: [u32], width: Width) -> List<u8> {
  var bytes = List.filled(byte_size(numbers.size, width), u8(0))
  write(numbers, width, edit bytes)
  bytes
}

test "numbers read back as they were written" (any_numbers: List<u32>, width: Width) {
  numbers = any_numbers.map(number => u32(Int(number) % (1 << width)))
  bytes = packed(numbers, width)
  expect List.filled_by(numbers.size, index => at(bytes, width, index)) == numbers
}

test "one number that's just out of range is noticed, at any place and width" {
  for width in 2..=32 {
    for end in [2, 1 << (width - 1), (1 << (width - 1)) + 1, (1 << width) - 1] {
      count = 1100 / width  // That's a whole vector, and some over.
      good = List.filled_by(count, index => u32(if index % 3 == 0 { 1 } else { end - 1 }))
      expect all_within(packed(good, width), width, count, 1, end)
      for index in 0..count {
        for bad in [0, end, (1 << width) - 1] {
          var numbers = copy good
          numbers[index] = u32(bad)
          expect not all_within(packed(numbers, width), width, count, 1, end)
        }
      }
    }
  }
}

test "what comes after the numbers isn't tested" (width: Width, count: u8) {
  bytes = packed(List.filled(count, u32(0)) + List.filled(9, u32(1)), width)
  expect all_within(bytes, width, count, 0, 1)
}
