type WordLimit = u32 where 0 < it < u32.max_value() - 1

fn page_bytes(layout: Layout, text: [u32]) -> List<List<u8>> {
  List.filled_by(layout.page_count(), page => {
    layout.pack(layout.codes(page, (from, edit into) => into.copy_from(text[from..][..into.size])))
  })
}

test "the pages have the text's codes and keys, with zeros before its start" (
  size: u8,
  word_limit: WordLimit,
  step: u32,
) {
  text = List.filled_by(Int(size) + 1, index => u32(index * step % word_limit))
  layout = Layout { size: text.size, word_limit, page_bits: 6 }
  bytes = page_bytes(layout, text)
  for page, each in bytes { expect layout.is_page(page, each) }

  pages = Pages.new(layout, bytes.map(page => page[..]))
  for position, number in text { expect pages.code_at(u32(position)) == number + 1 }
  for position in 0..=text.size {
    for depth in 0..12 {
      var key = pages.key_before(u32(position), u8(depth))
      for back in depth..depth + pages.key_words {
        code = text.get(position - 1 - back).map(number => number + 1) else 0
        expect (key >> (64 - pages.width)) == code
        expect pages.code_before(u32(position), u8(back)) == code
        key <<%= pages.width
      }
    }
  }
}

test "a page has to have its size, and only the vocabulary's words" {
  layout = Layout { size: 2, word_limit: 5, page_bits: 6 }
  before = List.filled(lead, u32(0))
  expect layout.is_page(0, layout.pack(before + [1, 5]))
  expect not layout.is_page(0, layout.pack(before + [1, 5]) + [0])
  expect not layout.is_page(0, layout.pack(before + [0, 5]))
  expect not layout.is_page(0, layout.pack(before + [1, 6]))
}
