import random
import ./tries { Listed }

// The plain version: a context's codes, latest first.
fn context_of(text: [u32], position: Int) -> List<u32> {
  List.filled_by(max_depth, back => text.get(position - 1 - back).map(word => word + 1) else 0)
}

fn expect_plain_order(text: [u32], word_limit: u32, shard_bits: ShardBits) {
  shape = Shape { text: Layout { size: text.size, word_limit, page_bits: 6 }, shard_bits }
  dealt = deal(shape, Listed { text })
  var positions = List<Int>(), shared = List<u8>()
  for shard in 0..shape.shard_count() {
    sorted = dealt.sort(shard)
    expect sorted.size() == dealt.shard_size(shard)
    for rank in 0..sorted.size() { positions.push(sorted.position(rank)) }
    shared.extend(sorted.shared[..sorted.size()])
  }

  contexts = List.filled_by(text.size, position => context_of(text, position))
  expect positions == List.filled_by(text.size, at => at).sorted_by(at => contexts[at][..])
  for rank in 1..text.size {
    expect shared[rank]
      == contexts[positions[rank]].common_prefix(contexts[positions[rank - 1]]).size
  }
}

type LimitBits = Int where 0 <= it <= 14

// Passages are often repeated, so that ties last for many rounds.
test "positions are in the plain order" (size: u8, limit_bits: LimitBits, seed: u64) {
  var rng = random.new(seed), text = List<u32>()
  word_limit = u32(1 + rng.below(1 << limit_bits))
  while text.size <= 2 * Int(size) {
    text.push(u32(rng.below(word_limit)))
    text.append(text[rng.below(text.size)..].first_items(rng.below(20)).list())
  }

  expect_plain_order(text, word_limit, max(limit_bits - rng.below(5), 0))
}

test "the positions of one word, over and over, are in the plain order" {
  expect_plain_order([0], 1, 0)
  expect_plain_order(List.filled(256, u32(0)), 1, 1)
}
