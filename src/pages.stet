// A text of word numbers, packed into pages that can be made, saved and checked separately.
//
// A word is stored as its code, which is its number plus one. The code 0 stands for the nothing
// before the text, so every position has a context of any length, and the text's start sorts first.
//
// A later word has higher bits, so one load of the bits before a position gives a key: several
// words of its context, with the latest on top. Keys then compare as contexts do, latest word
// first.
part proofs/pages

import cursor/low_bits
import ./packed { Width }
import ./plain

// Each page begins with this many words from before it, so that no key spans two pages.
pub const lead = 64

pub type PageBits = Int where 6 <= it <= 16

pub data Layout {
  size: Int where 0 < it <= u32.max_value(),
  word_limit: u32 where 0 < it < u32.max_value() - 1,  // every word's number is below this
  page_bits: PageBits,  // a page has 2 to the power of this many words
}

// There's room for one code more, which any word that the text lacks can have.
pub fn Layout.width(self) -> Width {
  claim result >= 2 and @word_limit + 1 < 1 << result

  (u64(@word_limit) + 1).bit_width()
}

// How many whole words a key has.
pub fn Layout.key_words(self) -> u8 {
  claim result >= 1 and result * @width() <= 57

  u8(57 / @width())
}

// The last page may be empty, so that even the text's end has one.
pub fn Layout.page_count(self) -> Int {
  claim 1 <= result <= 1 << 26

  (@size >> @page_bits) + 1
}

pub fn Layout.page_start(self, page: Int) -> Int {
  require 0 <= page <= @page_count()
  claim 0 <= result <= @size
  claim never panics

  min(page << @page_bits, @size)
}

fn Layout.page_size(self, page: Int) -> Size {
  require 0 <= page < @page_count()
  claim result == @page_start(page + 1) - @page_start(page)
  claim never panics

  @page_start(page + 1) - @page_start(page)
}

// While it's learned, a text is packed whole, after one lead. Its pages are overlapping parts of
// that.
pub fn Layout.whole_size(self) -> Int { packed.byte_size(lead + @size, @width()) }

// Where the word at this position starts in the whole, if that's at a byte.
pub fn Layout.byte_at(self, position: Int) -> Int { (lead + position) * @width() / 8 }

pub fn Layout.page_range(self, page: Int) -> (Int, Int) {
  require 0 <= page < @page_count()
  claim 0 <= result.0 <= result.1 <= @whole_size()
  claim 8 * result.0 == @page_start(page) * @width()
  claim result.1 - result.0 == packed.byte_size(lead + @page_size(page), @width())
  claim never panics

  proof page_starts_at_byte(self, page)
  from = @byte_at(@page_start(page) - lead)
  (from, from + packed.byte_size(lead + @page_size(page), @width()))
}

pub fn Layout.page_in(self, whole: [u8], page: Int) -> [u8] {
  require 0 <= page < @page_count(), whole.size == @whole_size()
  claim never panics

  (from, to) = @page_range(page)
  whole[from..to]
}

// Whether the bytes start with the codes of the text's positions from..to.
pub spec fn packs(bytes: [u8], width: Width, text: [u32], from: Int, to: Int) -> Bool {
  opaque
  (to - from) * width <= 8 * bytes.size and every position in from..to {
    packed.item(bytes, width, position - from) == plain.code_at(text, position)
  }
}

// Whether the text is as long as this, and has only the vocabulary's words.
pub spec fn Layout.is_for(self, text: [u32]) -> Bool {
  text.size == @size and every number in text { number < @word_limit }
}

pub spec fn Layout.is_whole(self, whole: [u8], text: [u32]) -> Bool {
  @is_for(text) and whole.size == @whole_size() and packs(whole, @width(), text, -lead, @size)
}

// Whether the bytes are as long as that page, and all its own words are in the vocabulary.
pub fn Layout.is_page(self, page: Int, bytes: [u8]) -> Bool {
  require 0 <= page < @page_count()

  claim result == @is_well_formed_page(page, bytes)
  claim never panics
  claim terminates

  (size, width) = (@page_size(page), @width())
  bytes.size == packed.byte_size(lead + size, width)
    and packed.all_within(bytes[lead / 8 * width..], width, size, 1, Int(@word_limit) + 1)
}

pub type Pages {
  pub readonly size: Size,
  pub readonly width: Width,
  pub readonly key_words: u8,  // how many whole words a key has. The bits below them are ignored.
  words_in_bits: [u8; 65],     // a table, to save dividing by the width
  page_bits: PageBits,
  pages: List<[u8]>,
  pub readonly layout: ProofOnly<Layout>,
}
  claim @size == @layout.size and @width == @layout.width() and @page_bits == @layout.page_bits
  claim @key_words == @layout.key_words()
  claim every bits in 0..65 { @words_in_bits[bits] == min(bits, 57) / @width }

// Whether the pages are this text's, each with its lead.
pub spec fn Pages.hold(self, text: [u32]) -> Bool { @layout.are_pages(@pages, text) }

pub spec fn Layout.are_pages(self, pages: [[u8]], text: [u32]) -> Bool {
  opaque
  @is_for(text)
    and pages.size == @page_count()
    and every page, bytes in pages { @is_page_of(page, bytes, text) }
}

pub spec fn Layout.is_page_of(self, page: Int, bytes: [u8], text: [u32]) -> Bool {
  0 <= page < @page_count()
    and bytes.size == packed.byte_size(lead + @page_size(page), @width())
    and packs(bytes, @width(), text, @page_start(page) - lead, @page_start(page + 1))
}

// The text, as it's read from the pages.
pub spec fn Pages.numbers(self) -> [u32] {
  opaque

  claim result.size == @size

  range_list(0, @size).map(position => u32.wrap(@stored(position, 0) - 1))
}

// The code that a position's page has, this many words before it.
pub spec fn Pages.stored(self, position: Int, back: Int) -> Int {
  page = @pages.get(position >> @page_bits) else return 0
  packed.item(page, @width, lead + position % (1 << @page_bits) - back)
}

pub fn Pages.new(layout: Layout, take pages: List<[u8]>) -> Pages {
  claim result.layout == layout
  claim every text: List<u32> {
    if layout.are_pages(pages, text) { result.hold(text) }
  }

  claim never panics

  width = layout.width()
  var words_in_bits = [u8(0); 65]
  for bits, edit words in words_in_bits { words = u8(min(bits, 57) / width) }
  Pages {
    size: layout.size,
    width,
    key_words: layout.key_words(),
    words_in_bits,
    page_bits: layout.page_bits,
    pages,
    layout: proof_only(layout),
  }
}

pub fn Pages.of_whole(layout: Layout, whole: [u8]) -> Pages {
  require whole.size == layout.whole_size()

  claim result.layout == layout
  claim every text: List<u32> {
    if layout.is_whole(whole, text) { result.hold(text) }
  }

  claim never panics

  pages = List.filled_by(layout.page_count(), page => layout.page_in(whole, page))
  prove every text: List<u32> {
    if layout.is_whole(whole, text) { layout.are_pages(pages, text) }
  } by {
    prove every page, bytes in pages { layout.is_page_of(page, bytes, text) } by {
      whole_has_page(layout, whole, text, page)
    }
  }

  Pages.new(layout, pages)
}

// How many of their latest words two keys have in common.
pub inline fn Pages.words_in_common(self, key: u64, other: u64) -> u8 {
  claim result == min((key ^ other).leading_zeros() / @width, @key_words)

  @words_in_bits[(key ^ other).leading_zeros()]
}

inline fn Pages.index_in_page(self, position: u32) -> Int {
  lead + (Int(position) & ((1 << @page_bits) - 1))
}

pub inline fn Pages.code_at(self, position: u32) -> u32 {
  claim if @hold(@numbers()) and position < @size { result == plain.code_at(@numbers(), position) }

  packed.at(@pages[position >> @page_bits], @width, @index_in_page(position))
}

// The code of the word that's `depth` words before the last of a position's context.
pub inline fn Pages.code_before(self, position: u32, depth: u8) -> u32 {
  spec is_stored = @hold(@numbers()) and position <= @size and depth < lead
  claim if is_stored { result == plain.code_before(@numbers(), position, depth) }

  proof if is_stored { page_has_code(self, @numbers(), position, depth + 1) }
  packed.at(@pages[position >> @page_bits], @width, @index_in_page(position) - 1 - depth)
}

// The key of a position's context, without its latest `depth` words.
pub inline fn Pages.key_before(self, position: u32, depth: u8) -> u64 {
  spec is_stored = @hold(@numbers()) and position <= @size and depth <= 12
  claim if is_stored {
    is_key(result, @width, @key_words, @numbers(), position, depth)
  }

  proof if is_stored { page_has_key(self, @numbers(), position, depth) }
  key_ending_at(@pages[position >> @page_bits], (@index_in_page(position) - depth) * @width)
}

// A key's words are numbered from the top.
pub spec fn word_of(key: u64, width: Width, index: Int) -> u64 {
  opaque
  if not (0 <= index * width and index * width + width <= 64) { return 0 }
  (key >> (64 - index * width - width)) & low_bits.low_mask(width)
}

// Whether the key starts with this many words of a position's context, from `depth` on.
pub spec fn is_key(
  key: u64,
  width: Width,
  count: Int,
  text: [u32],
  position: Int,
  depth: Int,
) -> Bool {
  every index in 0..count {
    word_of(key, width, index) == plain.code_before(text, position, depth + index)
  }
}

pub inline fn key_ending_at(bytes: [u8], end_bit: Int) -> u64 {
  claim result == key_at(bytes, end_bit)

  bytes.load_le64((end_bit - 57) >> 3) <<% (-end_bit & 7)
}

pub inline fn prefetch_key(bytes: [u8], end_bit: Int) {
  bytes.prefetch((end_bit - 57) >> 3)
  bytes.prefetch(((end_bit - 57) >> 3) + 7)
}

// Starts to fetch the words around that depth of a position's context.
pub inline fn Pages.prefetch(self, position: u32, depth: u8) {
  at = ((@index_in_page(position) - depth) * @width) >> 3
  page = @pages[position >> @page_bits]
  page.prefetch(at - 7)
  page.prefetch(at + 7)
}
