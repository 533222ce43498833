import random

fn distinct_sorted(numbers: [u32]) -> List<u32> { Set.of(numbers).keys().sorted() }

// Searches for each key and its neighbors, and compares the answers with a plain scan's.
fn expect_plain_answers(keys: [u32], key_limit: u32) {
  column = Column.of(keys)
  for near in keys {
    for key in [near -% 1, near, near +% 1] {
      expect find(column, 0, keys.size, key, key_limit).index == keys.find(key)
    }
  }
}

test "the search agrees with a plain scan of any stretch" (numbers: List<u16>, a: u8, b: u8) {
  keys = distinct_sorted(numbers.map(number => u32(number)))
  (from, to) = (min(min(a, b), keys.size), min(max(a, b), keys.size))
  column = Column.of(keys)
  for index, key in keys {
    expected: Int? = if from <= index < to { index } else { none }
    expect find(column, from, to, key, 1 << 16).index == expected
  }
}

test "lopsided keys are all found" {
  top = u32.max_value()
  expect_plain_answers(List.filled_by(500, i => u32(i)) + [top - 1], top)
  expect_plain_answers([u32(0)].list() + List.filled_by(500, i => u32(top - 500 + i)), top)
  expect_plain_answers(List.filled_by(32, i => u32(1 << i)), top)
  expect_plain_answers(List.filled_by(250, i => u32(i.pow(4))), top)
}

test "a key at or past the limit isn't looked for" {
  expect find(Column.of([1, 2]), 0, 2, 3, 3) == Outcome { index: none, probes: 0 }
}

test "keys that mislead every guess take only logarithmic time" {
  column = Column.of(List.filled_by(4000, i => u32(i)))
  for key in 0..4000 {
    expect find(column, 0, 4000, u32(key), u32.max_value()).probes <= 6 + 12
  }
}

test "evenly spread keys take under 4 probes on average, where bisection takes 12" {
  var rng = random.new(1)
  keys = distinct_sorted(List.filled_by(8000, _ => u32(rng.below(1_000_000))))
  column = Column.of(keys)
  expect keys.sum(key => find(column, 0, keys.size, key, 1_000_000).probes) < 4 * keys.size
}
