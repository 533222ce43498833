import random
import ./tries { Listed }
import ./pages { Layout }

// A text with a few common words and many rare ones, in a single shard.
fn with_shard(seed: u64, position_bytes: PositionBytes, check: fn(Shard, Sorted, Pages)) {
  var rng = random.new(seed)
  text = List.filled_by(700, _ => u32(if rng.chance(0.8) { rng.below(2) } else { rng.below(200) }))
  shape = Shape { text: Layout { size: text.size, word_limit: 200, page_bits: 8 }, shard_bits: 8 }
  dealt = sorting.deal(shape, Listed { text })
  sorted = dealt.sort(0)
  bytes = encode_as(position_bytes, grow(0, sorted, dealt.text()), sorted)
  expect is_shard(shape, 0, bytes) == (position_bytes == 3)
  check(Shard.of(bytes, 201, position_bytes), sorted, dealt.text())
}

fn expect_leaf(shard: Shard, leaf: Node, sorted: Sorted, depth: u8) {
  expect leaf.from == leaf.to and shard.rank_of(leaf, 700) is none
  for rank in leaf.first..leaf.end {
    expect shard.position(rank) == sorted.position(rank)
    expect shard.shared(rank) == sorted.shared[rank]
    expect shard.rank_of(leaf, sorted.position(rank)) == rank
    expect shard.rank_of(leaf, sorted.position(rank) + 0x1_0000) is none
    for length in depth + 1..=depth + 4 {
      var first = rank, end = rank + 1
      while sorted.shared[first] >= length { first -= 1 }
      while sorted.shared[end] >= length { end += 1 }
      expect shard.around(leaf, rank, length) == Node { first, end, from: 0, to: 0 }
    }
  }
}

// The children have to divide their parent's ranks, and each has to be found by its words.
fn expect_tree(shard: Shard, parent: Node, sorted: Sorted, text: Pages, depth: u8) {
  var first = parent.first
  for index in parent.from..parent.to {
    child = shard.child(parent, index)
    expect child.first == first
    first = child.end
    for rank in child.first..child.end {
      code = text.code_before(sorted.position(rank), depth)
      expect shard.search(parent, code, 201).boundary == index + 1
      expect child.is_leaf() or shard.word(index) == code
    }

    if child.is_leaf() {
      expect_leaf(shard, child, sorted, depth)
    } else {
      expect_tree(shard, child, sorted, text, depth + 1)
    }
  }

  expect first == parent.end
}

test "every position is in a leaf that its words lead to" (
  seed: u64,
  position_bytes: PositionBytes,
) {
  with_shard(seed, position_bytes, (shard, sorted, text) => {
    expect_tree(shard, shard.root(), sorted, text, 0)
  })
}

test "positions take a fourth byte only when they need it" {
  expect [1 << 24, (1 << 24) + 1].map(size => {
    position_bytes(Shape { text: Layout { size, word_limit: 1, page_bits: 16 }, shard_bits: 1 })
  }) == [3, 4]
}
