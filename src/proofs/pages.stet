part of pages

pub proof fn page_starts_at_byte(layout: Layout, page: Int) {
  require 0 <= page < layout.page_count()
  claim layout.page_start(page) == page << layout.page_bits by { cases layout.page_bits }
  claim layout.page_start(page) % 64 == 0 by { cases layout.page_bits }
  claim layout.page_start(page) * layout.width() % 8 == 0 by { cases layout.width() }
}

pub proof fn pages_follow(layout: Layout, page: Int) {
  require 0 <= page < layout.page_count()
  claim layout.page_start(0) == 0 and layout.page_start(layout.page_count()) == layout.size by {
    cases layout.page_bits
  }

  claim 0
      <= layout.page_start(page + 1) - layout.page_start(page)
      <= layout.page_start(1)
      <= 1 << 16 by {
    cases layout.page_bits
  }

  claim (layout.page_start(page) == 0) == (page == 0) by { cases layout.page_bits }
}

pub proof fn pages_rise(layout: Layout, earlier: Int, later: Int) {
  require 0 <= earlier <= later <= layout.page_count()
  claim layout.page_start(earlier) <= layout.page_start(later) by { cases layout.page_bits }
  claim layout.page_start(earlier) * layout.width() <= layout.page_start(later) * layout.width()
}

// The codes stay where they are if the bytes that hold them do.
pub proof fn packs_same(
  bytes: [u8],
  other: [u8],
  size: Int,
  width: Width,
  text: [u32],
  from: Int,
  to: Int,
) {
  require packs(bytes, width, text, from, to), 0 <= size, (to - from) * width <= 8 * size
  require size <= bytes.size, size <= other.size, every at in 0..size { bytes[at] == other[at] }
  claim packs(other, width, text, from, to)

  prove every position in from..to {
    packed.item(other, width, position - from) == packed.item(bytes, width, position - from)
  } by {
    bit = (position - from) * width
    prove 0 <= bit and bit + width <= (to - from) * width
    low_bits.same_bits_give_same_number(other, bit, bytes, bit, width)
  }
}

pub proof fn packs_join(
  bytes: [u8],
  at: Int,
  end: Int,
  width: Width,
  text: [u32],
  from: Int,
  middle: Int,
  to: Int,
) {
  require from <= middle <= to, 0 <= at <= end <= bytes.size, 8 * at == (middle - from) * width
  require packs(bytes, width, text, from, middle), packs(bytes[at..end], width, text, middle, to)
  claim packs(bytes, width, text, from, to)

  unfold packs(bytes[at..end], width, text, middle, to)
  prove every position in middle..to {
    packed.item(bytes, width, position - from)
      == packed.item(bytes[at..end], width, position - middle)
  } by {
    bit = (position - middle) * width
    prove 0 <= bit and bit + width <= (to - middle) * width
    low_bits.slice_has_same_number(bytes, at, end, bit, width)
  }
}

pub proof fn packs_part(
  bytes: [u8],
  at: Int,
  end: Int,
  width: Width,
  text: [u32],
  from: Int,
  to: Int,
  first: Int,
  last: Int,
) {
  require from <= first <= last <= to,
    0 <= at <= end <= bytes.size,
    8 * at == (first - from) * width
  require packs(bytes, width, text, from, to), (last - first) * width <= 8 * (end - at)
  claim packs(bytes[at..end], width, text, first, last)

  unfold packs(bytes, width, text, from, to)
  prove every position in first..last {
    packed.item(bytes, width, position - from)
      == packed.item(bytes[at..end], width, position - first)
  } by {
    bit = (position - first) * width
    prove 0 <= bit and bit + width <= (last - first) * width
    low_bits.slice_has_same_number(bytes, at, end, bit, width)
  }
}

proof fn zeros_are_zero(bytes: [u8], size: Int, bit: Int, count: Int) {
  require 0 <= bit,
    bit + count <= 8 * size,
    size <= bytes.size,
    every at in 0..size { bytes[at] == 0 }
  decreases max(count, 0)
  claim low_bits.number_at(bytes, bit, count) == 0

  if count > 0 { zeros_are_zero(bytes, size, bit + 1, count - 1) }
}

pub proof fn zeros_pack_the_lead(bytes: [u8], width: Width, text: [u32]) {
  require 8 * width <= bytes.size, every at in 0..8 * width { bytes[at] == 0 }
  claim packs(bytes, width, text, -lead, 0)

  prove every position in -lead..0 { packed.item(bytes, width, position + lead) == 0 } by {
    zeros_are_zero(bytes, 8 * width, (position + lead) * width, width)
  }
}
