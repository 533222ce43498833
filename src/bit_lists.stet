// Turns masks into a list of the places of their set bits.
import masks

// A list needs this much room after its last item, since they're written several at a time.
pub const room = 64

// The mask without its lowest `count` set bits.
spec fn without_first(mask: u64, count: Int) -> u64 {
  decreases max(count, 0)

  if count <= 0 { mask } else { masks.clear_first_set_bit(without_first(mask, count - 1)) }
}

// Where the set bit is that has `n` others below it, or 64.
spec fn nth_bit(mask: u64, n: Int) -> Int { masks.first_set_bit(without_first(mask, n)) }

// Whether the list has those of 0..end that are flagged, in order, and nothing else.
pub spec fn lists(list: [u32], flags: [Bool], end: Int) -> Bool {
  opaque
  0 <= end <= flags.size
    and (every index in 0..list.size { list[index] < end and flags[list[index]] })
    and every index in 0..list.size + 1 {
      from = if index == 0 { 0 } else { list[index - 1] + 1 }
      to = if index == list.size { end } else { Int(list[index]) }
      from <= to and every place in from..to { not flags[place] }
    }
}

// Writes `first` plus each bit's index at `list[size]` on, and returns the new size.
pub inline fn add_set_bits(mask: u64, first: u32, edit list: [u32], size: Int) -> Int {
  require 0 <= size, size + room <= list.size

  claim size <= result <= size + 64
  claim is_added(mask, first, (old list)[..size], list[..result])
  claim never panics

  proof count_bits(mask, mask.count_ones())
  edit free = list[size..size + room]
  if mask == u64.max_value() {
    for k in 0..64 { free[k] = first +% u32(k) }
    proof all_bits(64)
    return size + 64
  }

  var rest = mask
  for group in 0..mask.count_ones() by 8 {
    for k in 0..8 {
      invariant rest == without_first(mask, group + k)

      free[group + k] = first +% u32(masks.first_set_bit(rest))
      rest = masks.clear_first_set_bit(rest)
    }
  }

  size + mask.count_ones()
}

pub spec fn is_added(mask: u64, first: u32, before: [u32], after: [u32]) -> Bool {
  after.size == before.size + mask.count_ones()
    and (every index in 0..before.size { after[index] == before[index] })
    and every index in before.size..after.size {
      after[index] == first +% u32(nth_bit(mask, index - before.size))
    }
}

proof fn clearing_drops_one(mask: u64) {
  require mask != 0
  claim masks.clear_first_set_bit(mask).count_ones() == mask.count_ones() - 1
}

proof fn count_bits(mask: u64, count: Int) {
  require 0 <= count <= mask.count_ones()
  decreases count

  spec from = if count == 0 { 0 } else { nth_bit(mask, count - 1) + 1 }
  claim without_first(mask, count).count_ones() == mask.count_ones() - count
  claim from <= 64 and every k in 0..64 {
    has_bit(without_first(mask, count), k) == (k >= from and has_bit(mask, k))
  }

  if count > 0 {
    count_bits(mask, count - 1)
    clearing_drops_one(without_first(mask, count - 1))
  }
}

proof fn all_bits(count: Int) {
  require 0 <= count <= 64
  decreases count
  claim every n in 0..count { nth_bit(u64.max_value(), n) == n }

  if count > 0 {
    all_bits(count - 1)
    count_bits(u64.max_value(), count - 1)
  }
}

// Adding a mask's bits carries a list on over the next 64 flags.
pub proof fn lists_more(mask: u64, first: u32, before: [u32], after: [u32], flags: [Bool]) {
  require lists(before, flags, first), is_added(mask, first, before, after)
  require first + 64 <= flags.size, first + 63 <= u32.max_value()
  require every k in 0..64 { has_bit(mask, k) == flags[first + k] }
  claim lists(after, flags, first + 64)

  prove every index in before.size..after.size {
    nth_bit(mask, index - before.size) < 64
      and after[index] == first + nth_bit(mask, index - before.size)
      and flags[after[index]]
  } by {
    count_bits(mask, index - before.size)
  }

  prove every index in 0..after.size + 1 {
    from = if index == 0 { 0 } else { after[index - 1] + 1 }
    to = if index == after.size { first + 64 } else { Int(after[index]) }
    from <= to and every place in from..to { not flags[place] }
  } by {
    if index >= before.size {
      n = index - before.size
      count_bits(mask, n)
      start = if n == 0 { 0 } else { nth_bit(mask, n - 1) + 1 }
      prove if index == after.size { nth_bit(mask, n) == 64 }
      prove every place in first + start..first + nth_bit(mask, n) { not flags[place] }
    }
  }
}

pub proof fn lists_none(flags: [Bool]) { claim lists([], flags, 0) }

pub proof fn lists_rise(list: [u32], flags: [Bool], end: Int) {
  require lists(list, flags, end)
  claim list.size <= end
}
