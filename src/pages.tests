type WordLimit = u32 where 0 < it < u32.max_value() - 1

fn whole_of(layout: Layout, codes: [u32]) -> List<u8> {
  var whole = List.filled(layout.whole_size(), u8(0))
  packed.write(codes, layout.width(), edit whole[layout.byte_at(0)..])
  whole
}

test "the pages have the text's codes and keys, with zeros before its start" (
  size: u8,
  word_limit: WordLimit,
  step: u32,
) {
  text = List.filled_by(Int(size) + 1, index => u32(index * step % word_limit))
  layout = Layout { size: text.size, word_limit, page_bits: 6 }
  whole = whole_of(layout, text.map(number => number + 1))
  pages = Pages.of_whole(layout, whole)
  for page, bytes in pages.pages { expect layout.is_page(page, bytes) }
  for position, number in text { expect pages.code_at(u32(position)) == number + 1 }
  for position in 0..=text.size {
    for depth in 0..12 {
      var key = pages.key_before(u32(position), u8(depth))
      for back in depth..depth + pages.key_words {
        code = text.get(position - 1 - back).map(number => number + 1) else 0
        expect (key >> (64 - pages.width)) == code
        expect pages.code_before(u32(position), u8(back)) == code
        key <<%= pages.width
      }
    }
  }
}

test "a page has to have its size, and only the vocabulary's words" {
  layout = Layout { size: 2, word_limit: 5, page_bits: 6 }
  expect layout.is_page(0, whole_of(layout, [1, 5]))
  expect not layout.is_page(0, whole_of(layout, [1, 5]) + [0])
  expect not layout.is_page(0, whole_of(layout, [0, 5]))
  expect not layout.is_page(0, whole_of(layout, [1, 6]))
}
