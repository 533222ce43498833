// What a plain scan of a text of word numbers would find. Only claims use this module.
//
// A position stands for the context before it. As in pages.stet, a word's code is its number plus
// one, and the nothing before the text has the code 0.

pub spec fn code_at(text: [u32], position: Int) -> Int {
  claim result >= 0

  if 0 <= position < text.size { text[position] + 1 } else { 0 }
}

// The code of the word that's `depth` words before the last of a position's context.
pub spec fn code_before(text: [u32], position: Int, depth: Int) -> Int {
  code_at(text, position - 1 - depth)
}

// How many of the positions in from..to come just after a code in low..high.
pub spec fn tally(text: [u32], low: Int, high: Int, from: Int, to: Int) -> Int {
  decreases max(to - from, 0)
  claim 0 <= result <= max(to - from, 0)

  if to <= from { return 0 }
  tally(text, low, high, from, to - 1) + Int(low <= code_before(text, to - 1, 0) < high)
}

pub proof fn tally_joins_codes(text: [u32], low: Int, middle: Int, high: Int, from: Int, to: Int) {
  require low <= middle <= high
  claim tally(text, low, high, from, to)
    == tally(text, low, middle, from, to) + tally(text, middle, high, from, to)
}

pub proof fn tally_joins_positions(
  text: [u32],
  low: Int,
  high: Int,
  from: Int,
  middle: Int,
  to: Int,
) {
  require from <= middle <= to
  claim tally(text, low, high, from, to)
    == tally(text, low, high, from, middle) + tally(text, low, high, middle, to)
}

pub proof fn tally_of_no_codes(text: [u32], code: Int, from: Int, to: Int) {
  claim tally(text, code, code, from, to) == 0
}

pub proof fn tally_of_all_codes(text: [u32], high: Int, from: Int, to: Int) {
  require from <= to, high > 0, every number in text { number + 1 < high }
  claim tally(text, 0, high, from, to) == to - from
}

// A position that's counted makes the tally up to it less than the whole.
pub proof fn tally_has(text: [u32], low: Int, high: Int, from: Int, position: Int, to: Int) {
  require from <= position < to, low <= code_before(text, position, 0) < high
  claim tally(text, low, high, from, position + 1) == tally(text, low, high, from, position) + 1
  claim tally(text, low, high, from, position) < tally(text, low, high, from, to)

  tally_joins_positions(text, low, high, from, position + 1, to)
}
