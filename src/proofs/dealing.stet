part of sorting

// How many of the positions in from..to belong to a shard.
pub spec fn Shape.tally(self, text: [u32], shard: Int, from: Int, to: Int) -> Int {
  require 0 <= shard < @shard_count()

  tally(text, @first_code(shard), @first_code(shard + 1), from, to)
}

// Whether the position is the shard's nth in from..to, counting from 0.
spec fn Shape.is_nth(
  self,
  text: [u32],
  shard: Int,
  from: Int,
  to: Int,
  n: Int,
  position: Int,
) -> Bool {
  0 <= shard < @shard_count()
    and from <= position < to
    and @first_code(shard) <= code_before(text, position, 0) < @first_code(shard + 1)
    and @tally(text, shard, from, position) == n
}

// Whether it lists each shard's positions in from..to, in order.
spec fn Hand.is_for(self, shape: Shape, text: [u32], from: Int, to: Int) -> Bool {
  opaque
  @starts.size == shape.shard_count() + 1 and every shard in 0..shape.shard_count() {
    @starts[shard + 1] == @starts[shard] + shape.tally(text, shard, from, to)
      and @starts[shard + 1] <= @offsets.size
      and every index in @starts[shard]..@starts[shard + 1] {
        shape.is_nth(text, shard, from, to, index - @starts[shard], from + @offsets[index])
      }
  }
}

spec fn are_hands(
  hands: [Hand],
  shape: Shape,
  text: [u32],
  first_page: Int,
  end_page: Int,
) -> Bool {
  0 <= first_page <= end_page <= shape.text.page_count()
    and hands.size == end_page - first_page
    and every page in first_page..end_page {
      hands[page - first_page].is_for(
        shape,
        text,
        shape.text.page_start(page),
        shape.text.page_start(page + 1),
      )
    }
}

spec fn are_counts(counts: [u32], shape: Shape, text: [u32], from: Int, to: Int) -> Bool {
  counts.size == shape.text.word_limit + 1
    and every code in 0..counts.size { counts[code] == tally(text, code, code + 1, from, to) }
}

spec fn DealtPart.is_for(self, shape: Shape, text: [u32], first_page: Int, end_page: Int) -> Bool {
  opaque
  are_hands(@hands, shape, text, first_page, end_page)
    and are_counts(
      @counts,
      shape,
      text,
      shape.text.page_start(first_page),
      shape.text.page_start(end_page),
    )
}

spec fn are_packed(
  bytes: [u8],
  layout: Layout,
  text: [u32],
  first_page: Int,
  end_page: Int,
) -> Bool {
  opaque
  0 <= first_page <= end_page <= layout.page_count()
    and packs(
      bytes,
      layout.width(),
      text,
      layout.page_start(first_page),
      layout.page_start(end_page),
    )
}

spec fn are_first_pages(first_pages: [Int], layout: Layout) -> Bool {
  first_pages.size >= 2
    and first_pages[0] == 0
    and first_pages[first_pages.size - 1] == layout.page_count()
    and every part in 0..first_pages.size - 1 {
      0 <= first_pages[part] < first_pages[part + 1] <= layout.page_count()
    }
}

spec fn are_bounds(bounds: [Int], first_pages: [Int], layout: Layout) -> Bool {
  are_first_pages(first_pages, layout)
    and bounds.size == first_pages.size
    and bounds[0] == 8 * layout.width()
    and every part in 0..bounds.size - 1 {
      (from, to) = (layout.page_start(first_pages[part]), layout.page_start(first_pages[part + 1]))
      0 <= bounds[part] <= bounds[part + 1] <= layout.whole_size()
        and from <= to
        and 8 * bounds[part] == (pages.lead + from) * layout.width()
        and (to - from) * layout.width() <= 8 * (bounds[part + 1] - bounds[part])
    }
}

proof fn bounds_hold_pages(layout: Layout, first_pages: [Int], bounds: [Int]) {
  require are_first_pages(first_pages, layout), bounds.size == first_pages.size
  require bounds[bounds.size - 1] == layout.whole_size()
  require every part in 0..bounds.size - 1 {
    bounds[part] == layout.byte_at(layout.page_start(first_pages[part]))
  }

  claim are_bounds(bounds, first_pages, layout)

  prove every part in 0..bounds.size - 1 {
    8 * bounds[part] == (pages.lead + layout.page_start(first_pages[part])) * layout.width()
      and layout.page_start(first_pages[part]) <= layout.page_start(first_pages[part + 1])
      and layout.page_start(first_pages[part]) * layout.width()
        <= layout.page_start(first_pages[part + 1]) * layout.width()
      and layout.page_start(first_pages[part + 1]) * layout.width() <= layout.size * layout.width()
  } by {
    pages.page_starts_at_byte(layout, first_pages[part])
    pages.pages_rise(layout, first_pages[part], first_pages[part + 1])
  }
}

proof fn parts_pack_the_text(
  whole: [u8],
  layout: Layout,
  text: [u32],
  first_pages: [Int],
  bounds: [Int],
  count: Int,
) {
  require are_bounds(bounds, first_pages, layout),
    whole.size == layout.whole_size(),
    0 <= count < bounds.size
  require every at in 0..bounds[0] { whole[at] == 0 }
  require every part in 0..count {
    are_packed(
      whole[bounds[part]..bounds[part + 1]],
      layout,
      text,
      first_pages[part],
      first_pages[part + 1],
    )
  }

  decreases count
  claim packs(whole, layout.width(), text, -pages.lead, layout.page_start(first_pages[count]))

  if count == 0 {
    pages.zeros_pack_the_lead(whole, layout.width(), text)
  } else {
    parts_pack_the_text(whole, layout, text, first_pages, bounds, count - 1)
    (from, to) = (layout.page_start(first_pages[count - 1]), layout.page_start(first_pages[count]))
    pages.packs_join(
      whole,
      bounds[count - 1],
      bounds[count],
      layout.width(),
      text,
      -pages.lead,
      from,
      to,
    )
  }
}

proof fn page_fits(layout: Layout, first_page: Int, page: Int, end_page: Int) {
  require 0 <= first_page <= page < end_page <= layout.page_count()

  spec from = layout.page_start(page)
  spec to = layout.page_start(page + 1)
  claim layout.page_start(first_page) <= from <= to <= layout.page_start(end_page)
  claim to - from <= layout.page_start(1) <= 1 << 16, (from == 0) == (page == 0)
  claim to * layout.width() <= layout.page_start(end_page) * layout.width()
  claim (to - from) * layout.width() <= layout.page_start(1) * layout.width()
  claim if page + 1 < end_page { (to - from) * layout.width() % 8 == 0 }

  pages.page_starts_at_byte(layout, page)
  if page + 1 < end_page { pages.page_starts_at_byte(layout, page + 1) }
}

pub proof fn shards_follow(shape: Shape, shard: Int) {
  require 0 <= shard < shape.shard_count()
  claim shape.first_code(0) == 0
    and shape.first_code(shape.shard_count()) == shape.text.word_limit + 1

  claim shape.first_code(shard) == shard << shape.shard_bits
  claim shape.first_code(shard) < shape.first_code(shard + 1)
}

pub proof fn code_has_one_shard(shape: Shape, code: Int) {
  require 0 <= code <= shape.text.word_limit
  claim 0 <= code >> shape.shard_bits < shape.shard_count()
  claim every shard in 0..shape.shard_count() {
    (shape.first_code(shard) <= code < shape.first_code(shard + 1))
      == (shard == code >> shape.shard_bits)
  }
}

pub proof fn shard_totals(shape: Shape, text: [u32], from: Int, to: Int, sizes: [u32], count: Int) {
  require 0 <= count <= sizes.size, sizes.size == shape.shard_count()
  require every shard in 0..sizes.size { sizes[shard] == shape.tally(text, shard, from, to) }
  decreases count
  claim sizes[..count].sum() == tally(text, 0, shape.first_code(count), from, to)

  if count > 0 {
    shard_totals(shape, text, from, to, sizes, count - 1)
    plain.tally_joins_codes(text, 0, shape.first_code(count - 1), shape.first_code(count), from, to)
  }
}

proof fn code_totals(text: [u32], first_code: Int, counts: [u32], count: Int) {
  require 0 <= count <= counts.size
  require every word in 0..counts.size {
    counts[word] == tally(text, first_code + word, first_code + word + 1, 0, text.size)
  }

  decreases count
  claim counts[..count].sum() == tally(text, first_code, first_code + count, 0, text.size)

  if count > 0 {
    code_totals(text, first_code, counts, count - 1)
    plain.tally_joins_codes(
      text,
      first_code,
      first_code + count - 1,
      first_code + count,
      0,
      text.size,
    )
  }
}
