import random

fn distinct_sorted(numbers: [u32]) -> List<u32> { Set.of(numbers).keys().sorted() }

fn stored(keys: [u32]) -> List<u8> {
  var bytes = List<u8>()
  bytes.put_le32s(keys, key => key)
  bytes.grow_by(4 * window, 0)
  bytes
}

// Searches for each key and its neighbors, and compares the answers with a plain scan's.
fn expect_plain_answers(keys: [u32], key_limit: u32) {
  bytes = stored(keys)
  for near in keys {
    for key in [near -% 1, near, near +% 1].filter(key => key < key_limit) {
      expect find(bytes, 0, u32(keys.size), key, key_limit).boundary
        == keys.count(each => each <= key)
    }
  }
}

test "the search agrees with a plain scan of any stretch" (numbers: List<u16>, a: u8, b: u8) {
  keys = distinct_sorted(numbers.map(number => u32(number)))
  (from, to) = (min(min(a, b), keys.size), min(max(a, b), keys.size))
  bytes = stored(keys)
  for index, key in keys {
    expect find(bytes, u32(from), u32(to), key, 1 << 16).boundary == (index + 1).clamp(from, to)
  }
}

test "lopsided keys are all found" {
  top = u32.max_value()
  expect_plain_answers(List.filled_by(500, i => u32(i)) + [top - 1], top)
  expect_plain_answers([u32(0)].list() + List.filled_by(500, i => u32(top - 500 + i)), top)
  expect_plain_answers(List.filled_by(32, i => u32(1 << i)), top)
  expect_plain_answers(List.filled_by(250, i => u32(i.pow(4))), top)
}

test "keys that mislead every guess take only logarithmic time" {
  bytes = stored(List.filled_by(4000, i => u32(i)))
  for key in 0..4000 {
    expect find(bytes, 0, 4000, u32(key), u32.max_value()).probes <= 6 + 12
  }
}

test "evenly spread keys take under 2.5 probes on average, where bisection takes 10" {
  var rng = random.new(1)
  keys = distinct_sorted(List.filled_by(8000, _ => u32(rng.below(1_000_000))))
  bytes = stored(keys)
  expect keys.sum(key => find(bytes, 0, u32(keys.size), key, 1_000_000).probes) < 5 * keys.size / 2
}
