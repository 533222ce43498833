// Interpolation search in a sorted stretch of a column.
import ./column { Column }

// Evenly spread keys are nearly always found within this many guesses. After that the keys must be
// lopsided, and guessing on could visit every one of them, so the search bisects.
const max_guesses = 6

pub data Outcome { index: Int?, probes: Int }

spec fn is_rising(keys: Column, from: Int, to: Int) -> Bool {
  0 <= from and to <= keys.size and every a in from..to {
    every b in a + 1..to { keys.at(a) < keys.at(b) }
  }
}

// Looks for `key` in keys[from..to], which should rise, and be spread over 0..key_limit.
pub fn find(keys: Column, from: Size, to: Size, key: u32, key_limit: u32) -> Outcome {
  require from <= to <= keys.size, to - from <= u32.max_value()

  // What it finds is the key, and it doesn't miss a key that's there.
  claim if result.index is some(index) { from <= index < to and keys.at(index) == key }
  claim if result.index is none and key < key_limit and is_rising(keys, from, to) {
    every index in from..to { keys.at(index) != key }
  }

  // Whatever the keys are, it takes at most 6 probes more than a binary search might.
  claim result.probes <= 6 + (to - from).bit_width()
  claim terminates
  claim never panics

  if key >= key_limit { return Outcome { index: none, probes: 0 } }

  // The keys in low..high are the ones left, and their values are in low_key..key_end.
  var low: Int = from, high: Int = to, low_key = u32(0), key_end = key_limit, probes = 0
  while low < high {
    invariant from <= low <= high <= to and low_key <= key < key_end
    invariant if is_rising(keys, from, to) {
      every index in from..to {
        if keys.at(index) == key { low <= index < high }
      }
    }

    invariant max(probes, max_guesses) + (high - low).bit_width()
      <= max_guesses + (to - from).bit_width()
    decreases high - low

    index = low
      + if probes < max_guesses {
        interpolate(key - low_key, key_end - low_key, u32(high - low))
      } else {
        (high - low) / 2
      }

    found = keys.at(index)
    probes += 1
    if found == key { return Outcome { index, probes } }
    if found < key {
      (low, low_key) = (index + 1, found + 1)
    } else {
      (high, key_end) = (index, found)
    }
  }

  Outcome { index: none, probes }
}

// Where `key` would be among `count` keys that were spread evenly over 0..span.
fn interpolate(key: u32, span: u32, count: u32) -> Int {
  require key < span, count > 0
  claim 0 <= result < count

  Int(u64(key) * u64(count) / u64(span))
}
