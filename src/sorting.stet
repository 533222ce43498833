// Sorts a text's positions by the words before them, latest first, and then by position.
//
// The positions are dealt into shards by their latest word, and each shard is sorted separately.
import parallel
import sorted/numbers { sort_u64s }
import ./pages { Layout, Pages }

// The most words in a context, and so the most that the order depends on.
pub const max_depth = 12

// Zeros after the last of `Sorted.shared`, so that it can be read in whole vectors.
pub const padding = 64

// Each part of the text counts its own words.
const part_count = 4

pub type ShardBits = Int where 0 <= it <= 32

// A shard has the contexts whose latest word has one of 2 ^ `shard_bits` codes in a row.
pub data Shape { text: Layout, shard_bits: ShardBits }

// Shards of about this many positions are sorted within the cache.
const shard_size = 32_768
const max_shards = 256

pub fn Shape.of(size: Int, word_limit: u32) -> Shape {
  wanted = (size / shard_size).clamp(1, max_shards)
  shard_bits = (Int(word_limit) / wanted).bit_width()
  Shape { text: Layout { size, word_limit, page_bits: 16 }, shard_bits }
}

pub fn Shape.shard_count(self) -> Int { (Int(@text.word_limit) >> @shard_bits) + 1 }

pub fn Shape.first_code(self, shard: Int) -> Int {
  min(shard << @shard_bits, Int(@text.word_limit) + 1)
}

// A packed text, whose positions have been dealt out.
pub type Dealt {
  pub readonly shape: Shape,
  pub readonly pages: List<List<u8>>,
  hands: List<Hand>,  // one for each page
  counts: List<u32>,  // for each code, how many positions come just after it
}

// A page's positions, counted from its start, and grouped by shard.
type Hand { offsets: List<u16>, starts: List<u32> }

// `read` gives the text's numbers from a position on.
pub fn deal(shape: Shape, read: pure fn(Int, edit [u32])) -> Dealt {
  page_count = shape.text.page_count()
  parts = parallel.filled_by(min(part_count, page_count), part => {
    counts = List.filled(Int(shape.text.word_limit) + 1, u32(0))
    var dealt = Dealt { shape, pages: [], hands: [], counts }
    share = page_count.ceil_div(part_count)
    for page in part * share..min((part + 1) * share, page_count) {
      dealt.add_page(shape.text.codes(page, read))
    }

    dealt
  })

  var whole = Dealt { shape, pages: [], hands: [], counts: [] }
  for part in take parts {
    whole.pages.append(take part.pages)
    whole.hands.append(take part.hands)
    whole.counts.grow_to(part.counts.size, 0)
    for code, count in part.counts { whole.counts[code] += count }
  }

  whole
}

fn Dealt.add_page(edit self, codes: [u32]) {
  @pages.push(@shape.text.pack(codes))
  @hands.push(Hand.of(codes[pages.lead - 1..codes.size - 1], @shape, edit @counts))
}

simd fn Hand.of(latest_codes: [u32], shape: Shape, edit counts: [u32]) -> Hand {
  var next = List.filled(shape.shard_count(), u32(0))
  for code in latest_codes {
    counts[code] += 1
    next[Int(code) >> shape.shard_bits] += 1
  }

  starts = running_totals(next)
  next.copy_from(starts[..next.size])
  var offsets = List.filled(latest_codes.size, u16(0))
  for offset, code in latest_codes {
    edit place = next[Int(code) >> shape.shard_bits]
    offsets[place] = u16(offset)
    place += 1
  }

  Hand { offsets, starts }
}

// From 0 to the whole sum.
fn running_totals(counts: [u32]) -> List<u32> {
  var totals = List.filled(counts.size + 1, u32(0))
  for index, count in counts { totals[index + 1] = totals[index] + count }
  totals
}

pub fn Dealt.text(self) -> Pages { Pages.new(@shape.text, @pages.map(page => page[..])) }

pub fn Dealt.into_pages(take self) -> List<List<u8>> { take @pages }

pub fn Dealt.shard_size(self, shard: Int) -> Int {
  @hands.sum(hand => Int(hand.starts[shard + 1] - hand.starts[shard]))
}

// One shard's positions in order. A position's *rank* is its index here.
pub type Sorted {
  keys: List<u64>,  // some words of each context, with the position in the low bits
  position_mask: u64,
  pub readonly word_starts: List<u32>,  // the first rank for each of the shard's codes, and the end

  // For each rank, how many words its context has in common with the one before.
  pub readonly shared: List<u8>,
}

pub fn Sorted.size(self) -> Size { @keys.size }

pub inline fn Sorted.position(self, rank: Int) -> u32 { u32(@keys[rank] & @position_mask) }

pub fn Dealt.sort(self, shard: Int) -> Sorted {
  text = @text()
  first_code = @shape.first_code(shard)
  word_starts = running_totals(@counts[first_code..@shape.first_code(shard + 1)])
  size = Int(word_starts[word_starts.size - 1])
  var keys = List.filled(size, u64(0)), shared = List.filled(size + padding, u8(0))
  var round = Round.new(text, 1), next = copy word_starts
  for page, hand in @hands {
    offsets = hand.offsets[hand.starts[shard]..hand.starts[shard + 1]]
    round.gather(text, @shape.text.page_start(page), offsets, first_code, edit next, edit keys)
  }

  for word in 1..word_starts.size {
    (from, to) = (word_starts[word - 1], word_starts[word])
    if to - from > 1 {
      round.finish(text, edit keys[from..to], edit shared[from..to])
    }
  }

  Sorted { keys, position_mask: round.position_mask, word_starts, shared }
}

// A round sorts positions that agree in their latest `depth` words, by the `words` before those.
data Round { depth: u8, words: u8, word_mask: u64, position_mask: u64 }

fn Round.new(text: Pages, depth: u8) -> Round {
  position_bits = text.size.bit_width()
  words = min(min(text.key_words, (64 - position_bits) / text.width), max_depth - depth)
  Round {
    depth,
    words: u8(words),
    word_mask: ~(u64.max_value() >> (words * text.width)),
    position_mask: (u64(1) << position_bits) - 1,
  }
}

inline fn Round.key(self, text: Pages, position: u32) -> u64 {
  (text.key_before(position, @depth) & @word_mask) | u64(position)
}

// Puts the keys of a page's positions in the next free places for their latest words.
simd fn Round.gather(
  self,
  text: Pages,
  page_start: Int,
  offsets: [u16],
  first_code: Int,
  edit next: [u32],
  edit keys: [u64],
) {
  for index, offset in offsets {
    if offsets.get(index + 24) is some(later) { text.prefetch(u32(page_start + later), 0) }
    position = u32(page_start + offset)
    edit place = next[text.code_before(position, 0) - first_code]
    keys[place] = @key(text, position)
    place += 1
  }
}

// Sorts keys that were made for this round, and then their ties in later rounds.
simd fn Round.finish(self, text: Pages, edit keys: [u64], edit shared: [u8]) {
  sort_u64s(edit keys)
  for rank in 1..keys.size {
    shared[rank] = @depth + min(text.words_in_common(keys[rank - 1], keys[rank]), @words)
  }

  depth = @depth + @words
  if depth == max_depth { return }
  later = Round.new(text, depth)
  var from = 0
  for to in 1..=keys.size {
    if to < keys.size and shared[to] == depth { continue }
    if to - from > 1 {
      for edit key in keys[from..to] { key = later.key(text, u32(key & @position_mask)) }
      later.finish(text, edit keys[from..to], edit shared[from..to])
    }

    from = to
  }
}
