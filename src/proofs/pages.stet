part of pages

pub proof fn page_starts_at_byte(layout: Layout, page: Int) {
  require 0 <= page < layout.page_count()
  claim layout.page_start(page) == page << layout.page_bits
  claim layout.page_start(page) % 64 == 0
  claim layout.page_start(page) * layout.width() % 8 == 0
}

pub proof fn pages_follow(layout: Layout, page: Int) {
  require 0 <= page < layout.page_count()
  claim layout.page_start(0) == 0 and layout.page_start(layout.page_count()) == layout.size

  claim 0
    <= layout.page_start(page + 1) - layout.page_start(page)
    <= layout.page_start(1)
    <= 1 << 16

  claim (layout.page_start(page) == 0) == (page == 0)
}

pub proof fn pages_rise(layout: Layout, earlier: Int, later: Int) {
  require 0 <= earlier <= later <= layout.page_count()
  claim layout.page_start(earlier) <= layout.page_start(later)
  claim layout.page_start(earlier) * layout.width() <= layout.page_start(later) * layout.width()
}

// The codes stay where they are if the bytes that hold them do.
pub proof fn packs_same(
  bytes: [u8],
  other: [u8],
  size: Int,
  width: Width,
  text: [u32],
  from: Int,
  to: Int,
) {
  require packs(bytes, width, text, from, to), 0 <= size, (to - from) * width <= 8 * size
  require size <= bytes.size, size <= other.size, every at in 0..size { bytes[at] == other[at] }
  claim packs(other, width, text, from, to)

  prove every position in from..to {
    packed.item(other, width, position - from) == packed.item(bytes, width, position - from)
  }
}

pub proof fn packs_join(
  bytes: [u8],
  at: Int,
  end: Int,
  width: Width,
  text: [u32],
  from: Int,
  middle: Int,
  to: Int,
) {
  require from <= middle <= to, 0 <= at <= end <= bytes.size, 8 * at == (middle - from) * width
  require packs(bytes, width, text, from, middle), packs(bytes[at..end], width, text, middle, to)
  claim packs(bytes, width, text, from, to)

  prove every position in middle..to {
    packed.item(bytes, width, position - from)
      == packed.item(bytes[at..end], width, position - middle)
  } by {
    bit = (position - middle) * width
    low_bits.slice_has_same_number(bytes, at, end, bit, width)
  }
}

pub proof fn packs_part(
  bytes: [u8],
  at: Int,
  end: Int,
  width: Width,
  text: [u32],
  from: Int,
  to: Int,
  first: Int,
  last: Int,
) {
  require from <= first <= last <= to,
    0 <= at <= end <= bytes.size,
    8 * at == (first - from) * width
  require packs(bytes, width, text, from, to), (last - first) * width <= 8 * (end - at)
  claim packs(bytes[at..end], width, text, first, last)

  prove every position in first..last {
    packed.item(bytes, width, position - from)
      == packed.item(bytes[at..end], width, position - first)
  } by {
    bit = (position - first) * width
    low_bits.slice_has_same_number(bytes, at, end, bit, width)
  }
}

proof fn zeros_are_zero(bytes: [u8], size: Int, bit: Int, count: Int) {
  require 0 <= bit,
    bit + count <= 8 * size,
    size <= bytes.size,
    every at in 0..size { bytes[at] == 0 }
  decreases max(count, 0)
  claim low_bits.number_at(bytes, bit, count) == 0

  if count > 0 { zeros_are_zero(bytes, size, bit + 1, count - 1) }
}

pub proof fn zeros_pack_the_lead(bytes: [u8], width: Width, text: [u32]) {
  require 8 * width <= bytes.size, every at in 0..8 * width { bytes[at] == 0 }
  claim packs(bytes, width, text, -lead, 0)

  prove every position in -lead..0 { packed.item(bytes, width, position + lead) == 0 } by {
    zeros_are_zero(bytes, 8 * width, (position + lead) * width, width)
  }
}

pub spec fn key_at(bytes: [u8], end_bit: Int) -> u64 {
  opaque
  if not (57 <= end_bit <= 8 * bytes.size) { return 0 }
  bytes.load_le64((end_bit - 57) / 8) <<% (7 - (end_bit - 57) % 8)
}

pub proof fn key_has_context(
  bytes: [u8],
  width: Width,
  text: [u32],
  from: Int,
  to: Int,
  position: Int,
  depth: Int,
  count: Int,
) {
  spec end_bit = (position - depth - from) * width

  require packs(bytes, width, text, from, to), 0 <= count, count * width <= 57, width >= 2
  require from + 52 <= position - depth <= to

  claim 57 <= end_bit <= 8 * bytes.size
  claim is_key(key_at(bytes, end_bit), width, count, text, position, depth)

  unfold packs(bytes, width, text, from, to)
  (at, shift) = ((end_bit - 57) / 8, 7 - (end_bit - 57) % 8)
  key = key_at(bytes, end_bit)
  low_bits.load_matches(bytes, at)
  prove every index in 0..count {
    word_of(key, width, index) == plain.code_before(text, position, depth + index)
  } by {
    low_bits.field_is_number(key, bytes, end_bit - 64, 64 - index * width - width, width)
  }
}

proof fn fields_compare(a: u64, b: u64, offset: Int, width: Width) {
  require 0 <= offset, offset + width <= 64

  spec x = (a >> (64 - offset - width)) & low_bits.low_mask(width)
  spec y = (b >> (64 - offset - width)) & low_bits.low_mask(width)
  claim if offset + width <= (a ^ b).leading_zeros() { x == y } by bits
  claim if offset <= (a ^ b).leading_zeros() < offset + width {
    x != y and (x < y) == (a < b)
  } by bits
}

// Keys compare as their first words do, and their leading bits say how many of those are the same.
pub proof fn keys_compare(a: u64, b: u64, width: Width, count: Int) {
  require 0 <= count, count * width <= 64

  spec same = min((a ^ b).leading_zeros() / width, count)
  claim every index in 0..same { word_of(a, width, index) == word_of(b, width, index) }
  claim if same < count {
    word_of(a, width, same) != word_of(b, width, same)
      and (word_of(a, width, same) < word_of(b, width, same)) == (a < b)
  }

  prove every index in 0..same { word_of(a, width, index) == word_of(b, width, index) } by {
    fields_compare(a, b, index * width, width)
  }

  if same < count { fields_compare(a, b, same * width, width) }
}

pub spec fn Layout.is_well_formed_page(self, page: Int, bytes: [u8]) -> Bool {
  0 <= page < @page_count()
    and bytes.size == packed.byte_size(lead + @page_size(page), @width())
    and 8 * @width() <= bytes.size
    and packed.are_within(bytes[8 * @width()..], @width(), @page_size(page), 1, @word_limit + 1)
}

pub proof fn whole_has_page(layout: Layout, whole: [u8], text: [u32], page: Int) {
  require layout.is_whole(whole, text), 0 <= page < layout.page_count()
  claim layout.is_page_of(page, layout.page_in(whole, page), text)

  (from, to) = layout.page_range(page)
  packs_part(
    whole,
    from,
    to,
    layout.width(),
    text,
    -lead,
    layout.size,
    layout.page_start(page) - lead,
    layout.page_start(page + 1),
  )
}

pub proof fn page_is_well_formed(layout: Layout, page: Int, bytes: [u8], text: [u32]) {
  require layout.is_for(text), layout.is_page_of(page, bytes, text)
  claim layout.is_well_formed_page(page, bytes)

  (from, to, width) = (layout.page_start(page), layout.page_start(page + 1), layout.width())
  packs_part(bytes, 8 * width, bytes.size, width, text, from - lead, to, from, to)
}

proof fn position_is_in_page(layout: Layout, position: Int) {
  require 0 <= position <= layout.size

  spec page = position >> layout.page_bits
  claim 0 <= page < layout.page_count()
  claim position % (1 << layout.page_bits) == position - layout.page_start(page)

  claim position & ((1 << layout.page_bits) - 1) == position % (1 << layout.page_bits)

  claim layout.page_start(page) <= position <= layout.page_start(page + 1)

  claim position < layout.page_start(page + 1) or position == layout.size
}

pub proof fn page_has_code(pages: Pages, text: [u32], position: Int, back: Int) {
  require pages.hold(text),
    0 <= position <= pages.size,
    0 <= back <= lead,
    position - back < pages.size

  spec page = position >> pages.page_bits
  spec index = lead + position % (1 << pages.page_bits) - back
  claim position & ((1 << pages.page_bits) - 1) == position % (1 << pages.page_bits)
  claim 0 <= page < pages.pages.size
    and 0 <= index * pages.width
    and index * pages.width / 8 + 8 <= pages.pages[page].size
  claim pages.stored(position, back) == plain.code_at(text, position - back)

  layout = pages.layout
  position_is_in_page(layout, position)
  prove layout.is_page_of(page, pages.pages[page], text)
  prove index * pages.width <= (lead + layout.page_size(page)) * pages.width
}

proof fn page_has_key(pages: Pages, text: [u32], position: Int, depth: Int) {
  require pages.hold(text), 0 <= position <= pages.size, 0 <= depth <= 12

  spec page = position >> pages.page_bits
  spec end_bit = (lead + (position & ((1 << pages.page_bits) - 1)) - depth) * pages.width
  claim 0 <= page < pages.pages.size
  claim is_key(
    key_at(pages.pages[page], end_bit),
    pages.width,
    pages.key_words,
    text,
    position,
    depth,
  )

  layout = pages.layout
  position_is_in_page(layout, position)
  key_has_context(
    pages.pages[page],
    pages.width,
    text,
    layout.page_start(page) - lead,
    layout.page_start(page + 1),
    position,
    depth,
    pages.key_words,
  )
}

// What's read from the pages is the text that they were made from.
pub proof fn pages_read_back(pages: Pages, text: [u32]) {
  require pages.hold(text)
  claim pages.numbers() == text and pages.layout.is_for(text)

  prove every position in 0..text.size { pages.stored(position, 0) == text[position] + 1 } by {
    page_has_code(pages, text, position, 0)
  }
}

proof fn shift_moves_field(key: u64, code: u64, offset: Int, width: Width) {
  require 0 <= offset, offset + 2 * width <= 64

  spec mask = low_bits.low_mask(width)
  claim (((key >> width) | (code <<% (64 - width))) >> (64 - offset - 2 * width)) & mask
      == (key >> (64 - offset - width)) & mask by {
    cases width
  }
}

// A word that's put on top of a key moves the others down by one.
pub proof fn key_takes_word(key: u64, code: u64, width: Width, count: Int) {
  require code < 1 << width, 0 <= count, (count + 1) * width <= 64

  spec longer = (key >> width) | (code <<% (64 - width))
  claim word_of(longer, width, 0) == code
  claim every index in 1..count + 1 {
    word_of(longer, width, index) == word_of(key, width, index - 1)
  } by {
    shift_moves_field(key, code, (index - 1) * width, width)
  }
}
