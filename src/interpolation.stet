// Interpolation search in a sorted stretch of 32-bit keys, which are stored as bytes.
//
// A probe compares a window of keys around the guess all at once, so a guess that's only close is
// enough, and a short stretch takes one probe.
import masks

// Evenly spread keys are nearly always found within this many guesses. After that the keys must be
// lopsided, and guessing on could visit every one of them, so the search bisects.
const max_guesses = 6

// A window may run past the stretch, so the bytes have to have room for this many more keys.
pub const window = 16

// The keys before `boundary` are at most the one that was looked for, and the rest are above it.
pub data Outcome { boundary: Int, probes: Int }

pub inline fn key_at(keys: [u8], index: Int) -> u32 {
  require 0 <= index, 4 * index + 4 <= keys.size

  keys.load_le32(4 * index)
}

pub spec fn is_rising(keys: [u8], from: Int, to: Int) -> Bool {
  0 <= from and 4 * to <= keys.size and every a in from..to {
    every b in a + 1..to { key_at(keys, a) < key_at(keys, b) }
  }
}

// Looks for `key` in keys[from..to], which should rise, and be spread over 0..key_limit.
pub inline fn find(keys: [u8], from: u32, to: u32, key: u32, key_limit: u32) -> Outcome {
  require from <= to, 4 * (Int(to) + window) <= keys.size, key < key_limit

  claim from <= result.boundary <= to
  claim if result.boundary > from { key_at(keys, result.boundary - 1) <= key }
  claim if result.boundary < to { key_at(keys, result.boundary) > key }

  // So if the keys rise, it doesn't miss one that's there.
  claim if is_rising(keys, from, to) {
    every index in from..to { (index < result.boundary) == (key_at(keys, index) <= key) }
  }

  // Whatever the keys are, it takes at most 6 probes more than a binary search might.
  claim result.probes <= 6 + (to - from).bit_width()
  claim result.probes == count_up_to.calls.size
  claim terminates
  claim never panics

  // The keys in low..high are the ones left, and their values are in low_key..key_end.
  var low: Int = from, high: Int = to, low_key = u32(0), key_end = key_limit, probes = 0
  while high - low > window {
    invariant from <= low <= high <= to and low_key <= key < key_end

    // So if the keys rise, those outside low..high are all on the right side of it.
    invariant if low > from { key_at(keys, low - 1) <= key }
    invariant if high < to { key_at(keys, high) > key }

    invariant max(probes, max_guesses) + (high - low).bit_width()
      <= max_guesses + (to - from).bit_width()
    invariant probes == count_up_to.calls.size
    decreases high - low

    middle = if probes < max_guesses {
      interpolate(key - low_key, key_end - low_key, u32(high - low))
    } else {
      (high - low) / 2
    }

    start = max(min(low + middle - window / 2, high - window), low)
    passed = count_up_to(keys, start, key)
    probes += 1
    if passed == 0 {
      (high, key_end) = (start, key_at(keys, start))
    } else if passed == window {
      (low, low_key) = (start + window, key_at(keys, start + window - 1))
    } else {
      return Outcome { boundary: start + passed, probes }
    }
  }

  Outcome { boundary: min(low + count_up_to(keys, low, key), high), probes: probes + 1 }
}

// Where `key` would be among `count` keys that were spread evenly over 0..span.
pub inline fn interpolate(key: u32, span: u32, count: u32) -> Int {
  require key < span
  claim 0 <= result <= count

  Int(u64(key) * u64(count) / u64(span))
}

// How many keys of the window come before the first that's above `key`.
inline fn count_up_to(keys: [u8], start: Int, key: u32) -> Int {
  require 0 <= start, 4 * (start + window) <= keys.size

  claim 0 <= result <= window
  claim every k in 0..result { key_at(keys, start + k) <= key }
  claim if result < window { key_at(keys, start + result) > key }

  bytes = keys[4 * start..4 * (start + window)]
  above = masks.bitmask_x16(k => bytes.load_le32(4 * k) > key)
  masks.first_set_bit(u64(above) | (1 << window))
}
