// One shard of the trie, as the bytes that it's saved in: all the contexts that end in some words.
//
// Its nodes are in flat arrays, level after level, and within a level by parent and then by word.
// The first level has a node for each word. Below that, a common context has a node to itself,
// while rare siblings share a *leaf*, which has the first one's word. A node doesn't list the words
// that follow it. It has a stretch of the sorted positions, as long as its count.
//
// A leaf has no children. Its contexts, and all their longer forms, are told apart by how many
// words each of its positions shares with the one before.
part proofs/shard

import masks
import ./interpolation { window }
import ./packed
import ./pages { Pages }
import ./plain { code_before }
import ./sorting { Shape, Sorted, max_depth }

// The most positions in a leaf. At four bytes each, they fit in two of `rank_of`'s blocks.
pub const leaf_size = 30

// A word, a first rank and a first child.
pub const node_bytes = 12

// The bytes start with the numbers of positions and of nodes, and end with room for any vector.
const header_size = 8
const padding = 64

// The arrays each run on to the end of the bytes, so that a vector can be read at any item.
pub type Shard {
  pub readonly size: u32,  // how many positions it has
  word_count: u32,         // how many nodes are on the first level
  position_bytes: u8,
  position_mask: u32,
  words: [u8],  // each node's earliest word, as a code
  links: [u8],  // each node's first rank and first child, and then where the last ones end
  positions: [u8],
  shared: [u8],  // half a byte for each rank, as in `Sorted.shared`
}

type PositionBytes = Int where 3 <= it <= 4

// A node has the ranks in first..end, and its children are the nodes in from..to.
pub data Node { first: u32, end: u32, from: u32, to: u32 }

pub inline fn Node.count(self) -> Int { Int(@end) - @first }

pub inline fn Node.is_leaf(self) -> Bool { @count() <= leaf_size }

// Where each array starts, and where the last one ends.
data Offsets { links: Int, positions: Int, shared: Int, end: Int }

fn Offsets.of(size: u32, node_count: u32, position_bytes: PositionBytes) -> Offsets {
  links = header_size + 4 * Int(node_count)
  positions = links + 8 * (Int(node_count) + 1)
  shared = positions + position_bytes * Int(size)
  Offsets { links, positions, shared, end: shared + Int(size) / 2 + padding }
}

fn position_bytes(shape: Shape) -> PositionBytes {
  if shape.text.size <= 1 << 24 { 3 } else { 4 }
}

pub fn encode(shape: Shape, index: Int, sorted: Sorted, text: Pages) -> List<u8> {
  require 0 <= index < shape.shard_count()
  proved require shape.is_learnable(), text.layout == shape.text, text.hold(text.numbers())
  proved require sorted.is_for(text.numbers(), shape.first_code(index), shape.first_code(index + 1))

  claim is_shard_of(text.numbers(), shape, index, result)
  claim is_well_formed(shape, index, result)
  claim result.le32(0) == shape.tally(text.numbers(), index, 0, shape.text.size)
  claim never panics

  proof sorting.shards_follow(shape, index)
  proof plain.all_after_are_inside(
    text.numbers(),
    shape.first_code(index),
    shape.first_code(index + 1),
    sorted.positions(),
  )
  tree = grow(shape.first_code(index), sorted, text)
  bytes = encode_as(position_bytes(shape), tree, sorted)
  proof encoding_is_right(text.numbers(), shape, index, sorted, tree, bytes)
  bytes
}

simd fn encode_as(position_bytes: PositionBytes, tree: Tree, sorted: Sorted) -> List<u8> {
  proved require tree.has_sizes(),
    sorted.size() <= u32.max_value(),
    sorted.shared.size == sorted.size() + sorting.padding
  proved require every position in sorted.positions() { position_bytes == 4 or position < 1 << 24 }
  proved require every length in sorted.shared { length <= max_depth }

  claim is_encoding(result, position_bytes, tree, sorted)
  claim never panics

  (size, node_count) = (u32(sorted.size()), u32(tree.spans.size))
  offsets = Offsets.of(size, node_count, position_bytes)
  var bytes = List.filled(offsets.end, u8(0))
  bytes.store_le32(0, size)
  bytes.store_le32(4, node_count)
  store_words(tree.words, edit bytes[header_size..offsets.links])
  store_links(tree, size, edit bytes[offsets.links..offsets.positions])
  store_positions(sorted, position_bytes, edit bytes[offsets.positions..])
  spec before = bytes
  store_pairs(
    sorted.shared[..sorted.size() + 2],
    edit bytes[offsets.shared..offsets.shared + Int(size) / 2 + 1],
  )
  prove every rank in 0..sorted.size() {
    position_in(bytes[offsets.positions..], position_bytes, rank)
      == position_in(before[offsets.positions..], position_bytes, rank)
  } by {
    cases position_bytes
  }

  bytes
}

inline fn store_words(words: [u32], edit bytes: [u8]) {
  require bytes.size == 4 * words.size
  claim every index, word in words { number_in(bytes, 4 * index) == word }

  for index, word in words { bytes.store_le32(4 * index, word) }
}

inline fn store_links(tree: Tree, size: u32, edit bytes: [u8]) {
  require bytes.size == 8 * (tree.spans.size + 1), tree.first_children.size == tree.spans.size + 1
  claim every index, span in tree.spans { number_in(bytes, 8 * index) == span.first }
  claim every index, child in tree.first_children { number_in(bytes, 8 * index + 4) == child }
  claim number_in(bytes, bytes.size - 8) == size

  for index, span in tree.spans {
    invariant every done in 0..index {
      number_in(bytes, 8 * done) == tree.spans[done].first
        and number_in(bytes, 8 * done + 4) == tree.first_children[done]
    }

    bytes.store_le32(8 * index, span.first)
    bytes.store_le32(8 * index + 4, tree.first_children[index])
  }

  bytes.store_le32(bytes.size - 8, size)
  bytes.store_le32(bytes.size - 4, tree.first_children[tree.spans.size])
}

// It may also clear the byte after the last position.
inline fn store_positions(sorted: Sorted, position_bytes: PositionBytes, edit bytes: [u8]) {
  require bytes.size > position_bytes * sorted.size()
  proved require every position in sorted.positions() { position_bytes == 4 or position < 1 << 24 }
  claim every rank in 0..sorted.size() {
    position_in(bytes, position_bytes, rank) == sorted.positions()[rank]
  }

  for rank in 0..sorted.size() {
    invariant every done in 0..rank {
      position_in(bytes, position_bytes, done) == sorted.positions()[done]
    }

    bytes.store_le32(position_bytes * rank, sorted.position(rank))
  }
}

inline fn store_pairs(lengths: [u8], edit bytes: [u8]) {
  require bytes.size == lengths.size / 2
  proved require every length in lengths { length < 16 }
  claim every rank in 0..2 * bytes.size { half_byte(bytes, rank) == lengths[rank] }

  for index, edit byte in bytes { byte = pair_of(lengths[2 * index], lengths[2 * index + 1]) }
}

inline fn pair_of(low: u8, high: u8) -> u8 {
  claim if low < 16 and high < 16 { result % 16 == low and result / 16 == high } by bits

  low | (high <<% 4)
}

// A node's ranks.
data Span { first: u32, end: u32 }

// The nodes, level by level.
data Tree {
  spans: List<Span>,
  words: List<u32>,
  first_children: List<u32>,  // and then where the last ones end
  depths: ProofOnly<List<Int>>,
}

simd fn grow(first_code: Int, sorted: Sorted, text: Pages) -> Tree {
  spec word_count = sorted.word_starts.size - 1
  proved require text.hold(text.numbers()), sorted.size() <= sorting.max_words
  proved require 0 <= first_code,
    0 < word_count,
    first_code + word_count <= sorting.max_different_words + 1
  proved require sorted.is_for(text.numbers(), first_code, first_code + word_count)
  proved require every position in sorted.positions() { 0 <= position < text.size }

  claim result.is_for(text.numbers(), sorted)
  claim never panics
  claim terminates

  starts = sorted.word_starts
  var spans =
    List.filled_by(starts.size - 1, word => Span { first: starts[word], end: starts[word + 1] })
  var words = List.filled_by(spans.size, word => u32(first_code + word))
  var first_children: List<u32> = [u32(spans.size)]
  spec var depths: [Int] = spans.map(_ => 1)
  proof words_start_at_breaks(text.numbers(), first_code, sorted)
  for depth in 1..max_depth + 1 {
    invariant is_growing(spans, first_children, depths, sorted) and words.size == spans.size
    invariant every index in first_children.size - 1..spans.size { depths[index] == depth }
    invariant depth <= max_depth or first_children.size == spans.size + 1
    invariant are_words(words, spans, depths, text.numbers(), sorted)

    invariant are_apart(spans, first_children.size - 1, spans.size, sorted.size())
    invariant 31 * (spans.size - word_count) <= 3 * sorted.size() * (min(depth, max_depth) - 1)

    (level_start, level_end) = (first_children.size - 1, spans.size)
    for index in level_start..level_end {
      invariant is_growing(spans, first_children, depths, sorted)
        and first_children.size == index + 1
      invariant level_end <= spans.size and (depth < max_depth or spans.size == level_end)
      invariant every other in index..spans.size {
        depths[other] == depth + Int(other >= level_end)
      }

      invariant are_words(words, spans, depths, text.numbers(), sorted)

      spec covered = if index == level_start { 0 } else { Int(spans[index - 1].end) }

      invariant are_apart(spans, level_start, level_end, sorted.size())
      invariant are_apart(spans, level_end, spans.size, covered)
      invariant 31 * (spans.size - level_end) <= 3 * covered <= 3 * sorted.size()

      parent = spans[index]
      spec (spans_before, depths_before, children_before) = (spans, depths, first_children)
      prove is_span(parent, depth, sorted)
      if Int(parent.end) - parent.first > leaf_size and depth < max_depth {
        add_children(parent, u8(depth), sorted, text, edit spans)
      }

      prove 31 * (level_end - word_count) <= 30 * sorted.size()
          or (depth == max_depth and 31 * (level_end - word_count) <= 33 * sorted.size()) by {
        cases depth
      }

      first_children.push(u32(spans.size))
      spec depths = depths + range_list(spans_before.size, spans.size).map(_ => depth + 1)
      proof grows_one(
        spans_before, children_before, depths_before, spans, first_children, depths, sorted,
      )
    }

    for index in level_end..spans.size {
      invariant words.size == index and are_words(words, spans, depths, text.numbers(), sorted)

      prove spans[index].first < sorted.size()
      position = sorted.position(spans[index].first)
      proof pages.page_has_code(text, text.numbers(), position, depth + 1)
      words.push(text.code_before(position, u8(depth)))
    }
  }

  Tree { spans, words, first_children, depths: proof_only(depths) }
}

inline fn add_children(
  parent: Span,
  depth: u8,
  sorted: Sorted,
  text: Pages,
  edit spans: List<Span>,
) {
  proved require is_span(parent, depth, sorted),
    parent.end - parent.first > leaf_size,
    depth < max_depth
  proved require has_zeros_after(sorted), text.hold(text.numbers())
  proved require every position in sorted.positions() { 0 <= position < text.size }

  claim (old spans).size < spans.size
    and every index in 0..(old spans).size { spans[index] == (old spans)[index] }
  claim are_children(spans, (old spans).size, spans.size, parent, depth, sorted)
  claim 31 * (spans.size - (old spans).size) <= 3 * (parent.end - parent.first)
  claim never panics

  var first = parent.first
  spec var previous = Int(first)
  while first < parent.end {
    invariant first == parent.first
      or are_children(
        spans,
        (old spans).size,
        spans.size,
        Span { first: parent.first, end: first },
        depth,
        sorted,
      )

    // Any two children in a row have more ranks than a leaf can.
    invariant previous <= first and (first > parent.first or previous == first)
    invariant 31 * (spans.size - (old spans).size - 1) <= previous + first - 2 * parent.first
    invariant first == parent.first or is_full(sorted.shared, previous, first, parent.end, depth)
    decreases parent.end - first

    end = u32(child_end(sorted.shared, first, parent.end, depth))
    spans.push(Span { first, end })
    text.prefetch(sorted.position(first), depth)
    spec previous = Int(first)
    first = end
  }
}

// Takes as many whole siblings as fit in a leaf, or else the one common context that's at `first`.
inline fn child_end(shared: [u8], first: Int, parent_end: Int, depth: u8) -> Int {
  proved require 0 <= first < parent_end,
    parent_end + 64 <= shared.size,
    shared[parent_end] <= depth

  claim first < result <= parent_end and shared[result] <= depth
  claim is_full(shared, first, result, parent_end, depth)
  claim result - first <= leaf_size or every rank in first + 1..result { shared[rank] > depth }
  claim never panics

  if parent_end - first <= leaf_size { return parent_end }
  var at = first + 1, breaks = breaks_at(shared, at, depth)
  in_reach = breaks & ((u64(1) << leaf_size) - 1)
  if in_reach != 0 {
    prove 0 < in_reach.bit_width() <= leaf_size
      and has_bit(breaks, in_reach.bit_width() - 1) by bits
    prove every k in 0..leaf_size { k < in_reach.bit_width() or not has_bit(breaks, k) } by bits

    return first + in_reach.bit_width()
  }

  while breaks == 0 {
    invariant first < at <= parent_end and every rank in first + 1..at { shared[rank] > depth }
    invariant every k in 0..64 { has_bit(breaks, k) == (shared[at + k] <= depth) }
    decreases parent_end - at

    at += 64
    breaks = breaks_at(shared, at, depth)
  }

  at + masks.first_set_bit(breaks)
}

// Which of 64 ranks start a context of more than `depth` words.
inline fn breaks_at(shared: [u8], rank: Int, depth: u8) -> u64 {
  require 0 <= rank, rank + 64 <= shared.size
  claim every k in 0..64 { has_bit(result, k) == (shared[rank + k] <= depth) }

  block = shared[rank..rank + 64]
  masks.bitmask_x64(k => block[k] <= depth)
}

// Whether every walk stays inside the arrays and the text. This is what makes a shard from a file
// safe to use. It doesn't say that the counts are the text's.
pub fn is_shard(shape: Shape, index: Int, bytes: [u8]) -> Bool {
  require 0 <= index < shape.shard_count()

  claim result == is_well_formed(shape, index, bytes)
  claim never panics
  claim terminates

  if bytes.size < header_size { return false }
  (size, node_count) = (bytes.load_le32(0), bytes.load_le32(4))
  offsets = Offsets.of(size, node_count, position_bytes(shape))
  bytes.size == offsets.end
    and node_count >= shape.first_code(index + 1) - shape.first_code(index)
    and are_links(bytes[offsets.links..offsets.positions], size, node_count)
    and packed.all_within(
      bytes[offsets.positions..],
      8 * position_bytes(shape),
      size,
      0,
      shape.text.size,
    )
}

simd fn are_links(links: [u8], size: u32, node_count: u32) -> Bool {
  require links.size == 8 * (Int(node_count) + 1)
  claim result == are_in_order(links, size, node_count)
  claim never panics
  claim terminates

  var faults = u64(0)
  for node in 0..links.size / 8 - 1 {
    invariant (faults == 0) == every done in 0..node { is_link(links, size, done) }

    (link, next) = (links.load_le64(8 * node), links.load_le64(8 * node + 8))
    faults |= u64((link & 0xffff_ffff) > size) | u64((link >> 32) > (next >> 32))
  }

  faults == 0 and links.le32(links.size - 8) == size and links.le32(links.size - 4) == node_count
}

// How many positions there are in bytes that have passed `is_shard`.
pub fn size_of(bytes: [u8]) -> u32 { bytes.load_le32(0) }

// The bytes have to have come from `encode`, or have passed `is_shard`.
pub fn Shard.new(shape: Shape, index: Int, bytes: [u8]) -> Shard {
  claim if is_shard_of_size(shape, index, bytes) { result == view(shape, index, bytes) }

  word_count = shape.first_code(index + 1) - shape.first_code(index)
  Shard.of(bytes, u32(word_count), position_bytes(shape))
}

fn Shard.of(bytes: [u8], word_count: u32, position_bytes: PositionBytes) -> Shard {
  size = bytes.load_le32(0)
  offsets = Offsets.of(size, bytes.load_le32(4), position_bytes)
  Shard {
    size,
    word_count,
    position_bytes: u8(position_bytes),
    position_mask: u32.max_value() >> (32 - 8 * position_bytes),
    words: bytes[header_size..],
    links: bytes[offsets.links..],
    positions: bytes[offsets.positions..],
    shared: bytes[offsets.shared..],
  }
}

// The shard's part of the empty context. Its children are found by their index, with no search.
pub inline fn Shard.root(self) -> Node { Node { first: 0, end: @size, from: 0, to: @word_count } }

// A child ends where the next one starts, and the last where its parent ends.
pub inline fn Shard.child(self, parent: Node, index: u32) -> Node {
  claim result == @child_of(parent, index)

  links = @links[8 * Int(index)..8 * Int(index) + 16]
  next_first = links.load_le32(8)
  Node {
    first: links.load_le32(0),
    end: if Int(index) + 1 == parent.to { parent.end } else { next_first },
    from: links.load_le32(4),
    to: links.load_le32(12),
  }
}

pub inline fn Shard.word(self, node: u32) -> u32 {
  claim result == @word_of(node)

  interpolation.key_at(@words, node)
}

// Finds the child after the last one whose word is at most `code`.
pub inline fn Shard.search(
  self,
  parent: Node,
  code: u32,
  code_limit: u32,
) -> interpolation.Outcome {
  claim parent.from <= result.boundary <= parent.to
  claim if result.boundary > parent.from { @word_of(result.boundary - 1) <= code }
  claim if result.boundary < parent.to { @word_of(result.boundary) > code }

  interpolation.find(@words, parent.from, parent.to, code, code_limit)
}

// These start to fetch what `child`, `search`, `position` and the search of a leaf will read.
pub inline fn Shard.prefetch_child(self, index: u32) {
  @links.prefetch(8 * Int(index))
  @links.prefetch(8 * Int(index) + 15)
}

// `share` is how far the word's code is through all the codes, out of 2^32.
pub inline fn Shard.prefetch_search(self, parent: Node, share: u32) {
  guess = parent.from + Int((u64(share) * u64(parent.to - parent.from)) >> 32)
  start = max(min(guess - window / 2, Int(parent.to) - window), parent.from)
  @words.prefetch(4 * start)
  @words.prefetch(4 * (start + window) - 1)
  @links.prefetch(8 * guess - 24)
  @links.prefetch(8 * guess + 40)
}

pub inline fn Shard.prefetch_position(self, rank: u32) {
  @positions.prefetch(@position_bytes * Int(rank))
}

pub inline fn Shard.prefetch_leaf(self, leaf: Node) {
  from = @position_bytes * Int(leaf.first)
  to = from + (if @position_bytes * leaf.count() > 60 { 123 } else { 63 })
  for line in 0..3 { @positions.prefetch(min(from + 64 * line, to)) }
  @shared.prefetch(leaf.first / 2)
  @shared.prefetch(Int(leaf.first / 2) + 31)
}

pub inline fn Shard.position(self, rank: u32) -> u32 {
  claim if @has_room() and rank < @size { result == @all_positions()[rank] }

  position = @positions.load_le32(@position_bytes * Int(rank)) & @position_mask
  position
}

// The fewest words that no other position has before it, or more than `max_depth`.
pub inline fn Shard.unique_length(self, rank: u32) -> u8 {
  pair = @shared.load_le16(rank / 2) >> (4 * (rank % 2))
  u8(max(pair & 15, (pair >> 4) & 15)) + 1
}

pub fn Shard.shared(self, rank: Int) -> u8 { (@shared[rank / 2] >> (4 * (rank % 2))) & 15 }

// Narrows a leaf to the ranks that share `length` words with this one.
pub inline fn Shard.around(self, leaf: Node, rank: u32, length: u8) -> Node {
  require leaf.is_leaf(), leaf.first <= rank < leaf.end

  claim leaf.first <= result.first <= rank < result.end <= leaf.end
  claim if leaf.end <= @size { @is_run(leaf, result, length) }

  base = leaf.first & ~1
  pairs = @shared[base / 2..Int(base) / 2 + 32]
  var shared = [u8(0); 64]
  for k in 0..32 {
    invariant every done in 0..2 * k { shared[done] == half_byte(pairs, done) }

    proof spread_has_halves(pairs[k])
    shared.store_le16(2 * k, (u16(pairs[k]) | (u16(pairs[k]) << 4)) & 0x0f0f)
  }

  shorter = masks.bitmask_x64(k => shared[k] < length)
  prove every k in 0..64 {
    has_bit(shorter, k) == (half_byte(@shared, base + k) < length)
  }

  (first, end) = bits_around(shorter, leaf.first - base, rank - base, leaf.end - base)

  Node { first: base + u32(first), end: base + u32(end), from: 0, to: 0 }
}

// Returns the last set bit up to `at`, and the first after it. `low` and `high` count as set.
inline fn bits_around(mask: u64, low: Int, at: Int, high: Int) -> (Int, Int) {
  proved require 0 <= low <= at < high < 32

  claim low <= result.0 <= at < result.1 <= high
  claim (result.0 == low or has_bit(mask, result.0))
    and (result.1 == high or has_bit(mask, result.1))
  claim every k in result.0 + 1..result.1 { not has_bit(mask, k) }

  breaks = mask | (u64(1) << low) | (u64(1) << high)
  up_to = (u64(2) << at) - 1
  prove every k in 0..64 {
    has_bit(breaks & up_to, k) == (k <= at and (k == low or has_bit(mask, k)))
  } by bits

  prove every k in 0..64 {
    has_bit(breaks & ~up_to, k) == (k > at and (k == high or has_bit(mask, k)))
  } by bits

  prove has_bit(breaks & up_to, low) and has_bit(breaks & ~up_to, high)
  proof width_is_past_last_bit(breaks & up_to)
  ((breaks & up_to).bit_width() - 1, masks.first_set_bit(breaks & ~up_to))
}

// Looks through a leaf for a position, by its first two bytes, 60 bytes at a time.
pub inline fn Shard.rank_of(self, leaf: Node, position: u32) -> u32? {
  claim if result is some(rank) {
    leaf.first <= rank < leaf.end
      and (if @has_room() and leaf.end <= @size { @all_positions()[rank] == position })
  }

  (step, starts) = if @position_bytes == 3 {
    (u32(20), u64(0x0249_2492_4924_9249))
  } else {
    (u32(15), u64(0x0111_1111_1111_1111))
  }

  // A leaf takes one block or two. If it's one, that's tested twice, which saves a branch.
  second = leaf.first + (if leaf.count() > step { step } else { u32(0) })
  var first = Int(leaf.first), matches = starts & @matches_at(leaf.first, position)
  later = starts & @matches_at(second, position)
  for _ in 0..2 {
    (first, matches) = if matches == 0 { (Int(second), later) } else { (first, matches) }
    while matches != 0 {
      rank = first + (starts & (matches - 1) & ~matches).count_ones()
      if rank < leaf.end and @position(u32(rank)) == position { return u32(rank) }
      matches = masks.clear_first_set_bit(matches)
    }
  }

  none
}

inline fn Shard.matches_at(self, rank: u32, position: u32) -> u64 {
  block = @positions[@position_bytes * Int(rank)..@position_bytes * Int(rank) + 64]
  masks.bitmask_x64(k => block[k] == u8.wrap(position))
    & (masks.bitmask_x64(k => block[k] == u8.wrap(position >> 8)) >> 1)
}
