part of packed

proof fn load_gives_number(bytes: [u8], bit: Int, width: Width) {
  require 0 <= bit, bit / 8 + 8 <= bytes.size
  claim (bytes.load_le64(bit / 8) >> (bit % 8)) & ((u64(1) << width) - 1)
    == number_at(bytes, bit, width)

  low_bits.field_is_number(bytes.load_le64(bit / 8), bytes, 8 * (bit / 8), bit % 8, width)
}

// Whether `pending` has just the bits that have been written to the byte that `bit` is in.
spec fn is_pending(pending: u64, bytes: [u8], bit: Int) -> Bool {
  0 <= bit
    and (pending >> (bit % 8)) == 0
    and low_bits.word_matches(pending, bytes, 8 * (bit / 8), 0, bit % 8)
}

proof fn or_adds_field(pending: u64, used: Int, number: u32, width: Width) {
  require 0 <= used < 8, (pending >> used) == 0, (u64(number) >> width) == 0

  spec word = pending | (u64(number) <<% used)
  claim (word >> used) & ((u64(1) <<% width) -% 1) == number by bits
  claim (word >> ((used + width) & 56)) >> ((used + width) & 7) == 0 by bits
  claim every k in 0..8 {
    if k < used { has_bit(word, k) == has_bit(pending, k) }
  } by bits
}

// A store adds one number, and changes no earlier bit.
proof fn store_appends(
  before: [u8],
  after: [u8],
  pending: u64,
  bit: Int,
  number: u32,
  width: Width,
) {
  spec word = pending | (u64(number) <<% (bit % 8))

  require is_pending(pending, before, bit), number < 1 << width
  require bit / 8 + 8 <= before.size, after.size == before.size
  require after.load_le64(bit / 8) == word, every k in 0..bit / 8 { after[k] == before[k] }

  claim number_at(after, bit, width) == number
  claim every earlier in 0..bit { bit_at(after, earlier) == bit_at(before, earlier) }
  claim is_pending(word >> ((bit % 8 + width) & 56), after, bit + width)

  or_adds_field(pending, bit % 8, number, width)
  low_bits.load_matches(after, bit / 8)
  load_gives_number(after, bit, width)
}

// One lane's constants.
data LaneMasks { lows: u64, slack: u64, tops: u64 }

spec fn RangeMasks.lane(self, k: Int) -> LaneMasks {
  require 0 <= k < 8

  LaneMasks { lows: @lows[k], slack: @slack[k], tops: @tops[k] }
}

spec fn LaneMasks.passes(self, word: u64) -> Bool { (carries_of(word, @lows, @slack) & @tops) == 0 }

spec fn LaneMasks.with_field(self, start: Int, width: Width, low: u32, slack: u64) -> LaneMasks {
  require 0 <= start, start + width <= 64

  LaneMasks {
    lows: @lows | (u64(low) <<% start),
    slack: @slack | (slack <<% start),
    tops: @tops | (u64(1) <<% (start + width - 1)),
  }
}

// Whether the number at this index lies wholly inside the lane that starts at `lane_bit`.
spec fn is_inside(index: Int, width: Width, lane_bit: Int) -> Bool {
  lane_bit <= index * width and index * width + width <= lane_bit + 64
}

// The constants that test those of the first `count` numbers that are inside a lane.
spec fn lane_for(lane_bit: Int, width: Width, low: u32, end: Int, count: Int) -> LaneMasks {
  require low < end <= 1 << width
  decreases count

  if count <= 0 { return LaneMasks { lows: 0, slack: 0, tops: 0 } }
  before = lane_for(lane_bit, width, low, end, count - 1)
  if not is_inside(count - 1, width, lane_bit) { return before }
  before.with_field((count - 1) * width - lane_bit, width, low, u64((1 << width) - (end - low)))
}

spec fn RangeMasks.are_for(
  self,
  first_bit: Int,
  width: Width,
  low: u32,
  end: Int,
  count: Int,
) -> Bool {
  low < end <= 1 << width and every k in 0..8 {
    @lane(k) == lane_for(first_bit + 64 * k, width, low, end, count)
  }
}

spec fn RangeMasks.lane_passes(self, k: Int, bytes: [u8], groups: Int, width: Width) -> Bool {
  0 <= k < 8 and every group in 0..groups {
    @lane(k).passes(low_bits.word_at(bytes, 8 * (group * RangeMasks.group_bytes(width) + 8 * k)))
  }
}

proof fn or_is_clear(a: u64, b: u64, mask: u64) {
  claim (((a | b) & mask) == 0) == ((a & mask) == 0 and (b & mask) == 0) by bits
}

// Whether the constants are all below bit `top`, and a word that passes neither borrows from that
// bit nor carries into it.
spec fn LaneMasks.stops_at(self, word: u64, top: Int) -> Bool {
  @stays_in(word, low_bits.low_mask(top))
}

spec fn LaneMasks.stays_in(self, word: u64, below: u64) -> Bool {
  (@lows | @slack | @tops) & ~below == 0
    and (not @passes(word)
      or ((word & below) >= @lows and (word -% @lows) & below <= below & ~@slack))
}

proof fn stops_higher(lane: LaneMasks, word: u64, top: Int, higher: Int) {
  require 0 <= top <= higher <= 64, lane.stops_at(word, top)
  claim lane.stops_at(word, higher) by bits
}

// These are for the bits of `up_to` that aren't in `below`, with `low` and `last` shifted there.
spec fn LaneMasks.with_bits(self, below: u64, up_to: u64, low: u64, last: u64) -> LaneMasks {
  LaneMasks {
    lows: @lows | low,
    slack: @slack | ((up_to & ~below) -% (last -% low)),
    tops: @tops | (up_to & ~(up_to >> 1)),
  }
}

spec fn are_masks(below: u64, up_to: u64) -> Bool {
  (below >> 1) & ~below == 0
    and (up_to >> 1) & ~up_to == 0
    and below & ~up_to == 0
    and below != up_to
}

spec fn carry_bits(a: u64, b: u64) -> u64 { (a & b) | ((a | b) & ~(a +% b)) }

proof fn field_is_subtracted(word: u64, lows: u64, low: u64, below: u64, up_to: u64) {
  spec field = up_to & ~below

  require are_masks(below, up_to), lows & ~below == 0, low & ~field == 0

  claim (word -% (lows | low)) & below == (word -% lows) & below by bits
  claim if word & below >= lows {
    (word -% (lows | low)) & field == ((word & field) -% low) & field
  } by bits

  claim if word & below >= lows and word & field >= low { word & up_to >= lows | low } by bits
}

proof fn field_is_added(excess: u64, before: u64, slack: u64, more: u64, below: u64, up_to: u64) {
  spec field = up_to & ~below
  spec carries = carry_bits(excess, slack | more)

  require are_masks(below, up_to), slack & ~below == 0, more & ~field == 0
  require excess & below == before & below

  claim carries & below == carry_bits(before, slack) & below by bits
  claim if before & below <= below & ~slack {
    (carries & (up_to & ~(up_to >> 1)) == 0) == (excess & field <= field & ~more)
  } by bits

  claim if before & below <= below & ~slack and excess & field <= field & ~more {
    excess & up_to <= up_to & ~(slack | more)
  } by bits
}

proof fn range_is_tested(number: u64, low: u64, last: u64, below: u64, up_to: u64) {
  spec field = up_to & ~below

  require are_masks(below, up_to), (number | low | last) & ~field == 0, low <= last

  claim (field -% (last -% low)) & ~field == 0 by bits
  claim field & ~(field -% (last -% low)) == last -% low by bits
  claim ((number -% low) & field <= last -% low) == (low <= number <= last) by bits
}

proof fn tops_join(carries: u64, before: u64, tops: u64, top: u64, below: u64) {
  require carries & below == before & below, tops & ~below == 0
  claim (carries & (tops | top) == 0) == (before & tops == 0 and carries & top == 0) by bits
}

proof fn bits_are_tested(lane: LaneMasks, word: u64, below: u64, up_to: u64, low: u64, last: u64) {
  spec field = up_to & ~below
  spec longer = lane.with_bits(below, up_to, low, last)

  require are_masks(below, up_to), (low | last) & ~field == 0, low <= last
  require lane.stays_in(word, below)

  claim longer.passes(word) == (lane.passes(word) and low <= word & field <= last)
  claim longer.stays_in(word, up_to)

  (before, excess) = (word -% lane.lows, word -% (lane.lows | low))
  more = field -% (last -% low)
  prove lane.lows & ~below == 0 and lane.slack & ~below == 0 and lane.tops & ~below == 0 by bits
  range_is_tested(word & field, low, last, below, up_to)
  field_is_subtracted(word, lane.lows, low, below, up_to)
  field_is_added(excess, before, lane.slack, more, below, up_to)
  tops_join(
    carry_bits(excess, longer.slack),
    carry_bits(before, lane.slack),
    lane.tops,
    up_to & ~(up_to >> 1),
    below,
  )
  prove (longer.lows | longer.slack | longer.tops) & ~up_to == 0 by bits
}

proof fn shift_keeps_order(a: u64, b: u64, start: Int, width: Width) {
  require 0 <= start, start + width <= 64, (a | b) & ~low_bits.low_mask(width) == 0
  claim (a <= b) == (a <<% start <= b <<% start) by bits
  claim (b -% a) <<% start == (b <<% start) -% (a <<% start) by bits
  claim (a <<% start) & ~(low_bits.low_mask(start + width) & ~low_bits.low_mask(start)) == 0 by bits
}

proof fn field_masks(word: u64, start: Int, width: Width) {
  require 0 <= start, start + width <= 64

  spec below = low_bits.low_mask(start)
  spec up_to = low_bits.low_mask(start + width)
  claim are_masks(below, up_to) by bits
  claim up_to & ~below == low_bits.low_mask(width) <<% start by bits
  claim up_to & ~(up_to >> 1) == u64(1) <<% (start + width - 1) by bits
  claim word & (up_to & ~below) == ((word >> start) & low_bits.low_mask(width)) <<% start by bits
}

proof fn field_is_tested(
  lane: LaneMasks,
  word: u64,
  start: Int,
  width: Width,
  low: u32,
  last: u32,
) {
  require 0 <= start, start + width <= 64, low <= last <= low_bits.low_mask(width)
  require lane.stops_at(word, start)

  spec mask = low_bits.low_mask(width)
  spec longer = lane.with_field(start, width, low, mask -% (u64(last) -% u64(low)))
  claim longer.passes(word) == (lane.passes(word) and low <= (word >> start) & mask <= last)
  claim longer.stops_at(word, start + width)

  (below, up_to) = (low_bits.low_mask(start), low_bits.low_mask(start + width))
  (high_low, high_last) = (u64(low) <<% start, u64(last) <<% start)
  field_masks(word, start, width)
  shift_keeps_order(low, last, start, width)
  shift_keeps_order(last, low, start, width)
  shift_keeps_order(u64(last) -% u64(low), mask, start, width)
  shift_keeps_order(low, (word >> start) & mask, start, width)
  shift_keeps_order((word >> start) & mask, last, start, width)
  bits_are_tested(lane, word, below, up_to, high_low, high_last)
}

proof fn lane_is_tested(
  bytes: [u8],
  from: Int,
  lane_bit: Int,
  width: Width,
  low: u32,
  end: Int,
  count: Int,
) {
  require low < end <= 1 << width, 0 <= count, 0 <= lane_bit
  decreases count

  spec word = low_bits.word_at(bytes, from + lane_bit)
  spec lane = lane_for(lane_bit, width, low, end, count)
  claim lane.stops_at(word, (count * width - lane_bit).clamp(0, 64))
  claim lane.passes(word) == every index in 0..count {
    if is_inside(index, width, lane_bit) {
      low <= number_at(bytes, from + index * width, width) < end
    }
  }

  if count > 0 {
    lane_is_tested(bytes, from, lane_bit, width, low, end, count - 1)
    before = lane_for(lane_bit, width, low, end, count - 1)
    start = (count - 1) * width - lane_bit
    if is_inside(count - 1, width, lane_bit) {
      field_is_tested(before, word, start, width, low, u32(end - 1))
      low_bits.number_is_in_word(bytes, from + lane_bit, start, width)
    } else {
      stops_higher(before, word, start.clamp(0, 64), (start + width).clamp(0, 64))
    }
  }
}

proof fn groups_fit(width: Width, count: Size) {
  spec groups = max(count / RangeMasks.count(width) - 1, 0)
  claim 0 <= groups * RangeMasks.count(width) <= count
  claim groups == 0 or (groups - 1) * RangeMasks.group_bytes(width) + 68 <= byte_size(count, width)
}

proof fn group_is_tested(
  bytes: [u8],
  group: Int,
  width: Width,
  low: u32,
  end: Int,
  even: RangeMasks,
  odd: RangeMasks,
) {
  spec count = RangeMasks.count(width)
  spec from = 8 * (group * RangeMasks.group_bytes(width))

  require even.are_for(0, width, low, end, count), odd.are_for(32, width, low, end, count)

  claim (every k in 0..8 {
    even.lane(k).passes(low_bits.word_at(bytes, from + 64 * k))
      and odd.lane(k).passes(low_bits.word_at(bytes, from + 64 * k + 32))
  }) == every index in 0..count { low <= number_at(bytes, from + index * width, width) < end }

  if every index in 0..count { low <= number_at(bytes, from + index * width, width) < end } {
    prove every k in 0..8 {
      even.lane(k).passes(low_bits.word_at(bytes, from + 64 * k))
        and odd.lane(k).passes(low_bits.word_at(bytes, from + 64 * k + 32))
    } by {
      lane_is_tested(bytes, from, 64 * k, width, low, end, count)
      lane_is_tested(bytes, from, 32 + 64 * k, width, low, end, count)
    }
  }

  if every k in 0..8 {
    even.lane(k).passes(low_bits.word_at(bytes, from + 64 * k))
      and odd.lane(k).passes(low_bits.word_at(bytes, from + 64 * k + 32))
  } {
    prove every index in 0..count {
      low <= number_at(bytes, from + index * width, width) < end
    } by {
      k = index * width / 64
      lane_is_tested(bytes, from, 64 * k, width, low, end, count)
      lane_is_tested(bytes, from, 32 + 64 * k, width, low, end, count)
    }
  }
}

proof fn word_of_rest(bytes: [u8], skipped: Int, bit: Int) {
  require 0 <= skipped <= bytes.size, 0 <= bit
  claim low_bits.word_at(bytes[skipped..], bit) == low_bits.word_at(bytes, 8 * skipped + bit)

  low_bits.word_at_matches(bytes[skipped..], bit)
}

proof fn groups_are_tested(
  bytes: [u8],
  groups: Int,
  width: Width,
  low: u32,
  end: Int,
  even: RangeMasks,
  odd: RangeMasks,
) {
  spec count = RangeMasks.count(width)

  require even.are_for(0, width, low, end, count), odd.are_for(32, width, low, end, count)
  require 0 <= groups, bytes.size >= 4
  decreases groups

  claim ((every k in 0..8 { even.lane_passes(k, bytes, groups, width) })
      and every k in 0..8 { odd.lane_passes(k, bytes[4..], groups, width) })
    == are_within(bytes, width, groups * count, low, end)

  if groups > 0 {
    group = groups - 1
    from = 8 * (group * RangeMasks.group_bytes(width))
    groups_are_tested(bytes, group, width, low, end, even, odd)
    group_is_tested(bytes, group, width, low, end, even, odd)
    prove every k in 0..8 {
      even.lane_passes(k, bytes, groups, width)
        == (even.lane_passes(k, bytes, group, width)
          and even.lane(k).passes(low_bits.word_at(bytes, from + 64 * k)))
    }

    prove every k in 0..8 {
      odd.lane_passes(k, bytes[4..], groups, width)
        == (odd.lane_passes(k, bytes[4..], group, width)
          and odd.lane(k).passes(low_bits.word_at(bytes, from + 64 * k + 32)))
    } by {
      word_of_rest(bytes, 4, from + 64 * k)
    }
  }
}
