part of shard

// What the bytes hold

spec fn number_in(bytes: [u8], at: Int) -> u32 { bytes.le32(at) else 0 }

spec fn byte_in(bytes: [u8], at: Int) -> Int { Int(bytes.get(at) else 0) }

spec fn position_in(bytes: [u8], position_bytes: Int, rank: Int) -> Int {
  at = if position_bytes == 3 { 3 * rank } else { 4 * rank }
  top = if position_bytes == 3 { 0 } else { byte_in(bytes, at + 3) }
  byte_in(bytes, at)
    + 0x100 * byte_in(bytes, at + 1)
    + 0x1_0000 * byte_in(bytes, at + 2)
    + 0x100_0000 * top
}

spec fn half_byte(bytes: [u8], rank: Int) -> u8 {
  byte = bytes.get(rank / 2) else return 0
  if rank % 2 == 0 { byte % 16 } else { byte / 16 }
}

proof fn position_is_item(bytes: [u8], position_bytes: PositionBytes, rank: Int) {
  require 0 <= rank
  claim packed.item(bytes, 8 * position_bytes, rank) == position_in(bytes, position_bytes, rank)
}

spec fn offsets_in(bytes: [u8], position_bytes: PositionBytes) -> Offsets {
  Offsets.of(number_in(bytes, 0), number_in(bytes, 4), position_bytes)
}

pub spec fn is_shard_of_size(shape: Shape, index: Int, bytes: [u8]) -> Bool {
  0 <= index < shape.shard_count()
    and bytes.size == offsets_in(bytes, position_bytes(shape)).end
    and 0 <= shape.first_code(index + 1) - shape.first_code(index) <= number_in(bytes, 4)
}

spec fn is_link(links: [u8], size: u32, node: Int) -> Bool {
  number_in(links, 8 * node) <= size
    and number_in(links, 8 * node + 4) <= number_in(links, 8 * node + 12)
}

spec fn are_in_order(links: [u8], size: u32, node_count: u32) -> Bool {
  (every node in 0..Int(node_count) { is_link(links, size, node) })
    and number_in(links, 8 * node_count) == size
    and number_in(links, 8 * node_count + 4) == node_count
}

pub spec fn is_well_formed(shape: Shape, index: Int, bytes: [u8]) -> Bool {
  offsets = offsets_in(bytes, position_bytes(shape))
  size = number_in(bytes, 0)
  is_shard_of_size(shape, index, bytes)
    and are_in_order(bytes[offsets.links..offsets.positions], size, number_in(bytes, 4))
    and packed.are_within(
      bytes[offsets.positions..],
      8 * position_bytes(shape),
      size,
      0,
      shape.text.size,
    )
}

pub spec fn view(shape: Shape, index: Int, bytes: [u8]) -> Shard {
  require is_shard_of_size(shape, index, bytes)

  offsets = offsets_in(bytes, position_bytes(shape))
  Shard {
    size: number_in(bytes, 0),
    word_count: u32(shape.first_code(index + 1) - shape.first_code(index)),
    position_bytes: u8(position_bytes(shape)),
    position_mask: if position_bytes(shape) == 3 { 0xff_ffff } else { 0xffff_ffff },
    words: bytes[header_size..],
    links: bytes[offsets.links..],
    positions: bytes[offsets.positions..],
    shared: bytes[offsets.shared..],
  }
}

spec fn is_encoding(
  bytes: [u8],
  position_bytes: PositionBytes,
  tree: Tree,
  sorted: Sorted,
) -> Bool {
  offsets = offsets_in(bytes, position_bytes)
  bytes.size == offsets.end
    and number_in(bytes, 0) == sorted.size()
    and number_in(bytes, 4) == tree.spans.size
    and (every index, word in tree.words { number_in(bytes, header_size + 4 * index) == word })
    and (every index, span in tree.spans {
      number_in(bytes, offsets.links + 8 * index) == span.first
    })
    and (every index, child in tree.first_children {
      number_in(bytes, offsets.links + 8 * index + 4) == child
    })
    and number_in(bytes, offsets.positions - 8) == sorted.size()
    and (every rank in 0..sorted.size() {
      position_in(bytes[offsets.positions..], position_bytes, rank) == sorted.positions()[rank]
    })
    and sorted.shared.size > sorted.size()
    and every rank in 0..sorted.size() + 1 {
      half_byte(bytes[offsets.shared..], rank) == sorted.shared[rank]
    }
}

// Growing the tree

spec fn has_zeros_after(sorted: Sorted) -> Bool { sorted.shared.size == sorted.size() + 64 }

// Whether the span starts and ends where contexts of `depth` words do.
spec fn is_span(span: Span, depth: Int, sorted: Sorted) -> Bool {
  span.first <= span.end <= sorted.size() < sorted.shared.size
    and (depth == 1 or span.first < span.end)
    and sorted.shared[span.first] < depth
    and sorted.shared[span.end] < depth
}

spec fn are_children(
  spans: [Span],
  from: Int,
  to: Int,
  parent: Span,
  depth: Int,
  sorted: Sorted,
) -> Bool {
  0 <= from < to <= spans.size
    and spans[from].first == parent.first
    and spans[to - 1].end == parent.end
    and every index in from..to {
      child = spans[index]
      is_span(child, depth + 1, sorted)
        and parent.first <= child.first < child.end <= parent.end
        and (index + 1 == to or child.end == spans[index + 1].first)
        and (child.end - child.first <= leaf_size
          or every rank in child.first + 1..child.end { sorted.shared[rank] > depth })
    }
}

// Whether the child at first..end has no room for the next sibling.
spec fn is_full(shared: [u8], first: Int, end: Int, parent_end: Int, depth: Int) -> Bool {
  end == parent_end
    or every rank in end + 1..first + leaf_size + 1 { byte_in(shared, rank) > depth }
}

// Whether the spans in from..to are in order, and all end by `end`.
spec fn are_apart(spans: [Span], from: Int, to: Int, end: Int) -> Bool {
  0 <= from and to <= spans.size and every index in from..to {
    spans[index].end <= end and (index + 1 == to or spans[index].end <= spans[index + 1].first)
  }
}

spec fn is_divided(
  spans: [Span],
  from: Int,
  to: Int,
  depths: [Int],
  index: Int,
  sorted: Sorted,
) -> Bool {
  opaque
  0 <= index < spans.size
    and depths.size == spans.size
    and from <= to <= spans.size
    and (spans[index].end - spans[index].first <= leaf_size
      or depths[index] == max_depth
      or (are_children(spans, from, to, spans[index], depths[index], sorted)
        and every child in from..to { depths[child] == depths[index] + 1 }))
}

// The nodes that have their first children have all of them.
spec fn is_growing(spans: [Span], first_children: [u32], depths: [Int], sorted: Sorted) -> Bool {
  word_count = sorted.word_starts.size - 1
  0 < word_count <= spans.size
    and depths.size == spans.size
    and 0 < first_children.size <= spans.size + 1
    and first_children[first_children.size - 1] == spans.size
    and (every word in 0..word_count {
      spans[word] == Span { first: sorted.word_starts[word], end: sorted.word_starts[word + 1] }
        and depths[word] == 1
    })
    and (every index, span in spans {
      1 <= depths[index] <= max_depth and is_span(span, depths[index], sorted)
    })
    and every index in 0..first_children.size - 1 {
      is_divided(spans, first_children[index], first_children[index + 1], depths, index, sorted)
    }
}

spec fn are_words(words: [u32], spans: [Span], depths: [Int], text: [u32], sorted: Sorted) -> Bool {
  words.size <= spans.size and depths.size == spans.size and every index, word in words {
    depths[index] == 1
      or (spans[index].first < sorted.size()
        and word == code_before(text, sorted.positions()[spans[index].first], depths[index] - 1))
  }
}

spec fn Tree.has_sizes(self) -> Bool {
  @words.size == @spans.size <= u32.max_value() and @first_children.size == @spans.size + 1
}

spec fn Tree.is_for(self, text: [u32], sorted: Sorted) -> Bool {
  @has_sizes()
    and is_growing(@spans, @first_children, @depths, sorted)
    and are_words(@words, @spans, @depths, text, sorted)
}

proof fn words_start_at_breaks(text: [u32], first_code: Int, sorted: Sorted) {
  spec starts = sorted.word_starts

  require sorted.is_for(text, first_code, first_code + starts.size - 1)

  claim starts[0] == 0
    and every start in starts { start <= sorted.size() and sorted.shared[start] == 0 }

  plain.tally_of_no_codes(text, first_code, 0, text.size)
  prove every word, start in starts { start <= sorted.size() and sorted.shared[start] == 0 } by {
    if 0 < start < sorted.size() {
      before = sorting.word_of_rank(starts, start - 1, starts.size - 1)
      after = sorting.word_of_rank(starts, start, starts.size - 1)
      prove before < word <= after
    }
  }
}

proof fn grows_one(
  spans: [Span],
  first_children: [u32],
  depths: [Int],
  more_spans: [Span],
  more_children: [u32],
  more_depths: [Int],
  sorted: Sorted,
) {
  spec index = first_children.size - 1

  require is_growing(spans, first_children, depths, sorted),
    index < spans.size <= more_spans.size <= u32.max_value()
  require more_children == first_children + [u32(more_spans.size)],
    more_depths.size == more_spans.size
  require every other in 0..spans.size {
    more_spans[other] == spans[other] and more_depths[other] == depths[other]
  }

  require every other in spans.size..more_spans.size { more_depths[other] == depths[index] + 1 }
  require if spans[index].end - spans[index].first > leaf_size and depths[index] < max_depth {
    are_children(more_spans, spans.size, more_spans.size, spans[index], depths[index], sorted)
  } else {
    more_spans.size == spans.size
  }

  claim is_growing(more_spans, more_children, more_depths, sorted)
}

// What a shard says of its text

pub spec fn Shard.all_positions(self) -> [Int] {
  opaque

  claim result.size == @size
  claim every rank in 0..Int(@size) {
    result[rank] == position_in(@positions, @position_bytes, rank)
  }

  range_list(0, @size).map(rank => position_in(@positions, @position_bytes, rank))
}

pub spec fn Shard.all_shared(self) -> [u8] {
  opaque

  claim result.size == @size + 1
  claim every rank in 0..@size + 1 { result[rank] == half_byte(@shared, rank) }

  range_list(0, @size + 1).map(rank => half_byte(@shared, rank))
}

pub spec fn Shard.word_of(self, node: Int) -> u32 { number_in(@words, 4 * node) }

pub spec fn Shard.child_of(self, parent: Node, index: Int) -> Node {
  Node {
    first: number_in(@links, 8 * index),
    end: if index + 1 == parent.to { parent.end } else { number_in(@links, 8 * index + 8) },
    from: number_in(@links, 8 * index + 4),
    to: number_in(@links, 8 * index + 12),
  }
}

// Whether the children of a common context of `depth` words divide its ranks by the word before,
// and so on below them.
pub spec fn Shard.divides(self, text: [u32], parent: Node, depth: Int) -> Bool {
  opaque

  decreases max(max_depth - depth, 0)

  depth >= max_depth
    or (parent.from < parent.to
      and 4 * (parent.to + window) <= @words.size
      and @child_of(parent, parent.from).first == parent.first
      and every index in Int(parent.from)..parent.to {
        child = @child_of(parent, index)
        @is_child(text, parent, index, depth)
          and (child.is_leaf() or @divides(text, child, depth + 1))
      })
}

pub spec fn Shard.is_child(self, text: [u32], parent: Node, index: Int, depth: Int) -> Bool {
  child = @child_of(parent, index)
  parent.first <= child.first < child.end <= parent.end <= @size
    and @all_shared()[child.first] <= depth
    and @all_shared()[child.end] <= depth
    and @word_of(index) == code_before(text, @all_positions()[child.first], depth)
    and (child.is_leaf()
      or every rank in child.first + 1..child.end { @all_shared()[rank] > depth })
}

// Whether the first level's node for a word has just the positions after that word.
pub spec fn Shard.has_word(self, text: [u32], first_code: Int, index: Int) -> Bool {
  child = @child_of(@root(), index)
  child.first <= child.end <= @size
    and (every rank in 0..Int(@size) {
      (child.first <= rank < child.end)
        == (code_before(text, @all_positions()[rank], 0) == first_code + index)
    })
    and (child.is_leaf() or @divides(text, child, 1))
}

pub spec fn Shard.has_room(self) -> Bool {
  3 <= @position_bytes <= 4
    and @position_mask == (if @position_bytes == 3 { 0xff_ffff } else { 0xffff_ffff })
}

// Whether it has the text's contexts that end in the codes first_code..end_code, and no others.
pub spec fn Shard.is_for(self, text: [u32], first_code: Int, end_code: Int) -> Bool {
  @has_room()
    and @word_count == end_code - first_code
    and plain.are_all_after(text, first_code, end_code, @all_positions())
    and plain.are_sorted(text, @all_positions(), @all_shared(), max_depth)
    and every index in 0..end_code - first_code { @has_word(text, first_code, index) }
}

pub spec fn is_shard_of(text: [u32], shape: Shape, index: Int, bytes: [u8]) -> Bool {
  opaque
  is_shard_of_size(shape, index, bytes)
    and view(shape, index, bytes).is_for(text, shape.first_code(index), shape.first_code(index + 1))
}

spec fn Shard.has_tree(self, tree: Tree, sorted: Sorted) -> Bool {
  @size == sorted.size()
    and sorted.shared.size > @size
    and @all_positions() == sorted.positions()
    and (every rank in 0..@size + 1 { @all_shared()[rank] == sorted.shared[rank] })
    and 4 * (tree.spans.size + window) <= @words.size
    and (every index, word in tree.words { @word_of(index) == word })
    and (every index, span in tree.spans { number_in(@links, 8 * index) == span.first })
    and every index, child in tree.first_children { number_in(@links, 8 * index + 4) == child }
}

spec fn Tree.node(self, index: Int) -> Node {
  require @has_sizes(), 0 <= index < @spans.size

  Node {
    first: @spans[index].first,
    end: @spans[index].end,
    from: @first_children[index],
    to: @first_children[index + 1],
  }
}

proof fn node_divides(text: [u32], shard: Shard, tree: Tree, sorted: Sorted, index: Int) {
  require tree.is_for(text, sorted), shard.has_tree(tree, sorted), 0 <= index < tree.spans.size
  decreases max_depth - tree.depths[index]
  claim tree.node(index).is_leaf() or shard.divides(text, tree.node(index), tree.depths[index])

  (parent, depth) = (tree.node(index), tree.depths[index])
  if not parent.is_leaf() and depth < max_depth {
    unfold is_divided(tree.spans, parent.from, parent.to, tree.depths, index, sorted)
    prove every child in Int(parent.from)..parent.to {
      shard.child_of(parent, child) == tree.node(child)
    }

    prove every child in Int(parent.from)..parent.to {
      tree.node(child).is_leaf() or shard.divides(text, tree.node(child), depth + 1)
    } by {
      node_divides(text, shard, tree, sorted, child)
    }
  }
}

proof fn tree_is_right(text: [u32], first_code: Int, shard: Shard, tree: Tree, sorted: Sorted) {
  spec starts = sorted.word_starts

  require sorted.is_for(text, first_code, first_code + shard.word_count), shard.has_room()
  require tree.is_for(text, sorted), shard.has_tree(tree, sorted)

  claim shard.is_for(text, first_code, first_code + shard.word_count)

  words_start_at_breaks(text, first_code, sorted)
  unfold plain.are_sorted(text, sorted.positions(), sorted.shared, max_depth)
  prove plain.are_sorted(text, shard.all_positions(), shard.all_shared(), max_depth)
  prove every index in 0..Int(shard.word_count) { shard.has_word(text, first_code, index) } by {
    prove shard.child_of(shard.root(), index) == tree.node(index)
    node_divides(text, shard, tree, sorted, index)
    prove every rank in 0..Int(shard.size) {
      (starts[index] <= rank < starts[index + 1])
        == (code_before(text, sorted.positions()[rank], 0) == first_code + index)
    } by {
      word = sorting.word_of_rank(starts, rank, starts.size - 1)
      prove code_before(text, sorted.positions()[rank], 0) == first_code + word
    }
  }
}

proof fn encoding_is_right(
  text: [u32],
  shape: Shape,
  index: Int,
  sorted: Sorted,
  tree: Tree,
  bytes: [u8],
) {
  require 0 <= index < shape.shard_count(), text.size == shape.text.size
  require sorted.is_for(text, shape.first_code(index), shape.first_code(index + 1))
  require tree.is_for(text, sorted), is_encoding(bytes, position_bytes(shape), tree, sorted)
  require every position in sorted.positions() { 0 <= position < text.size }
  claim is_shard_of(text, shape, index, bytes)
  claim is_well_formed(shape, index, bytes)

  (shard, offsets) = (view(shape, index, bytes), offsets_in(bytes, position_bytes(shape)))

  prove shard.all_positions() == sorted.positions()
  tree_is_right(text, shape.first_code(index), shard, tree, sorted)
  links = bytes[offsets.links..offsets.positions]
  prove every node in 0..tree.spans.size + 1 {
    number_in(links, 8 * node) == number_in(bytes, offsets.links + 8 * node)
      and number_in(links, 8 * node + 4) == tree.first_children[node]
  }

  prove every node in 0..tree.spans.size { is_link(links, shard.size, node) }

  prove every rank in 0..sorted.size() {
    packed.item(shard.positions, 8 * position_bytes(shape), rank) == sorted.positions()[rank]
  } by {
    position_is_item(shard.positions, position_bytes(shape), rank)
  }
}

// Searching

proof fn spread_has_halves(pair: u8) {
  spec spread = (u16(pair) | (u16(pair) <<% 4)) & 0x0f0f
  claim spread % 256 == pair % 16 and spread / 256 == pair / 16 by bits
}

proof fn width_is_past_last_bit(mask: u64) {
  claim mask == 0 or has_bit(mask, mask.bit_width() - 1) by bits
  claim every k in 0..64 { k < mask.bit_width() or not has_bit(mask, k) } by bits
}

// Whether each of the node's ranks shares this many words with the one before.
pub spec fn Shard.all_share(self, node: Node, length: Int) -> Bool {
  node.first <= node.end <= @size
    and every rank in node.first + 1..node.end { @all_shared()[rank] >= length }
}

// Whether `run` is as many of a leaf's ranks in a row as share `length` words.
pub spec fn Shard.is_run(self, leaf: Node, run: Node, length: Int) -> Bool {
  leaf.first <= run.first < run.end <= leaf.end <= @size
    and @all_share(run, length)
    and (run.first == leaf.first or @all_shared()[run.first] < length)
    and (run.end == leaf.end or @all_shared()[run.end] < length)
}

pub spec fn Shard.is_sorted(self, text: [u32]) -> Bool {
  @has_room() and plain.are_sorted(text, @all_positions(), @all_shared(), max_depth)
}

// The code that's `depth` words before the last of a rank's context.
pub spec fn Shard.code_of(self, text: [u32], rank: Int, depth: Int) -> Int {
  code_before(text, @all_positions().get(rank) else 0, depth)
}

// Among ranks that share some words, the next word never falls, and it rises at each break.
pub proof fn codes_rise(
  shard: Shard,
  text: [u32],
  node: Node,
  depth: Int,
  earlier: Int,
  later: Int,
) {
  require shard.is_sorted(text), shard.all_share(node, depth), 0 <= depth < max_depth
  require node.first <= earlier <= later < node.end
  claim shard.code_of(text, earlier, depth) <= shard.code_of(text, later, depth)
  claim if earlier < later and shard.all_shared()[later] <= depth {
    shard.code_of(text, earlier, depth) < shard.code_of(text, later, depth)
  }

  plain.ranks_follow(text, shard.all_positions(), shard.all_shared(), max_depth, earlier, later)
}

// A run has just the leaf's ranks that agree with any one of its own.
pub proof fn run_has_those_that_agree(
  shard: Shard,
  text: [u32],
  leaf: Node,
  run: Node,
  length: Int,
  rank: Int,
) {
  require shard.is_sorted(text),
    shard.is_run(leaf, run, length),
    0 <= length <= max_depth,
    run.first <= rank < run.end
  claim every other in Int(leaf.first)..leaf.end {
    (run.first <= other < run.end)
      == plain.agree(text, shard.all_positions()[other], shard.all_positions()[rank], length)
  } by {
    plain.ranks_follow(
      text,
      shard.all_positions(),
      shard.all_shared(),
      max_depth,
      min(other, rank),
      max(other, rank),
    )
  }
}

proof fn children_are_in_order(
  shard: Shard,
  text: [u32],
  parent: Node,
  depth: Int,
  earlier: Int,
  later: Int,
) {
  require shard.divides(text, parent, depth),
    depth < max_depth,
    parent.from <= earlier < later < parent.to
  decreases later - earlier
  claim shard.child_of(parent, earlier).end <= shard.child_of(parent, later).first

  if earlier + 1 < later {
    children_are_in_order(shard, text, parent, depth, earlier, later - 1)
  }
}

pub spec fn Shard.has_rising_keys(self, parent: Node) -> Bool {
  interpolation.is_rising(@words, parent.from, parent.to)
}

// The keys that the search is given are sorted, with no repeats.
pub proof fn keys_rise(shard: Shard, text: [u32], parent: Node, depth: Int) {
  require shard.is_sorted(text),
    shard.all_share(parent, depth),
    shard.divides(text, parent, depth),
    0 <= depth < max_depth
  claim shard.has_rising_keys(parent)

  prove every earlier in Int(parent.from)..parent.to {
    every later in earlier + 1..parent.to { shard.word_of(earlier) < shard.word_of(later) }
  } by {
    children_are_in_order(shard, text, parent, depth, earlier, later)
    codes_rise(
      shard,
      text,
      parent,
      depth,
      shard.child_of(parent, earlier).first,
      shard.child_of(parent, later).first,
    )
  }
}

// Any rank that has the code is in the child before the search's boundary.
pub proof fn boundary_is_after_child(
  shard: Shard,
  text: [u32],
  parent: Node,
  depth: Int,
  code: Int,
  boundary: Int,
) {
  require shard.is_sorted(text),
    shard.all_share(parent, depth),
    shard.divides(text, parent, depth),
    0 <= depth < max_depth
  require parent.from <= boundary <= parent.to
  require boundary == parent.from or shard.word_of(boundary - 1) <= code
  require boundary == parent.to or shard.word_of(boundary) > code

  spec child = shard.child_of(parent, boundary - 1)

  claim every rank in Int(parent.first)..parent.end {
    if shard.code_of(text, rank, depth) == code {
      boundary > parent.from and child.first <= rank < child.end
    }
  }

  claim if boundary > parent.from {
    shard.is_child(text, parent, boundary - 1, depth)
      and (child.is_leaf() or shard.divides(text, child, depth + 1))
  }

  claim if boundary > parent.from and not child.is_leaf() {
    every rank in Int(child.first)..child.end {
      shard.code_of(text, rank, depth) == shard.word_of(boundary - 1)
    }
  }

  next = shard.child_of(parent, boundary)
  prove every rank in Int(parent.first)..parent.end {
    if shard.code_of(text, rank, depth) == code {
      boundary > parent.from and child.first <= rank < child.end
    }
  } by {
    if boundary > parent.from and rank < child.first {
      codes_rise(shard, text, parent, depth, rank, child.first)
    }

    if boundary < parent.to and next.first <= rank {
      codes_rise(shard, text, parent, depth, next.first, rank)
    }
  }
}

pub proof fn word_shares_one(shard: Shard, text: [u32], first_code: Int, index: Int) {
  require shard.is_sorted(text), shard.has_word(text, first_code, index)

  spec child = shard.child_of(shard.root(), index)
  claim shard.all_share(child, 1)
}
