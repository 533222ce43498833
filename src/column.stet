// A flat array of numbers, as the first format stored them.
//
// The numbers are stored in blocks of 64. A block keeps its smallest number, and for each number
// the excess over that, in as many bits as the largest excess needs. So running totals, which are
// large but close together, cost about as little as small numbers do.
import bytes { Bytes }
import ./sorting { Numbered }

const block_size = 64
const max_width = 32

// Spare bytes at the end, so that even the last number can be read with a single 64-bit load.
const padding = 8

pub type Column {
  pub readonly size: Size,
  bases: List<u32>,

  // Where each block starts in `bits`, in units of 8 bytes, and then where the last one ends. A
  // block takes one unit for each bit of its width, so these give the widths too.
  offsets: List<u32>,
  bits: List<u8>,
} where is_well_formed(size, bases, offsets, bits)

pub Column is Bytes

fn is_well_formed(size: Size, bases: [u32], offsets: [u32], bits: [u8]) -> Bool {
  if bases.size != size.ceil_div(block_size) or offsets.size != bases.size + 1 { return false }
  for block in 0..bases.size {
    if not (0 <= Int(offsets[block + 1]) - offsets[block] <= max_width) { return false }
  }

  bits.size == 8 * Int(offsets[bases.size]) + padding
}

pub spec fn Column.number(self, index: Int) -> u32 {
  block = index / block_size
  offset = @offsets.get(block) else 0
  width = ((@offsets.get(block + 1) else 0) - offset).clamp(0, max_width)
  first_bit = max(64 * offset + index % block_size * width, 0)
  excess = ((@bits.le64(first_bit / 8) else 0) >> (first_bit % 8)) & ((u64(1) << width) - 1)
  (@bases.get(block) else 0) +% u32.wrap(excess)
}

pub fn Column.at(self, index: Int) -> u32 {
  require 0 <= index < @size
  claim result == @number(index)
  claim never panics

  block = index / block_size
  offset = Int(@offsets[block])
  width = @offsets[block + 1] - offset
  first_bit = 64 * offset + index % block_size * width
  excess = (@bits.load_le64(first_bit / 8) >> (first_bit % 8)) & ((u64(1) << width) - 1)

  // The sum wraps so that any bits at all, as in a forged file, stand for some number.
  @bases[block] +% u32(excess)
}

pub fn Column.list(self) -> List<u32> {
  claim result.size == @size

  List.filled_by(@size, index => @at(index))
}

pub fn Column.is_below(self, limit: Int) -> Bool {
  claim result == every index in 0..@size { @at(index) < limit }

  for index in 0..@size {
    if @at(index) >= limit { return false }
  }

  true
}

// Whether the numbers cut 0..total into pieces that aren't empty: they rise from 0 to `total`.
pub fn Column.cuts(self, total: Int) -> Bool {
  if @size == 0 or @at(0) != 0 { return false }
  var previous = u32(0)
  for index in 1..@size {
    number = @at(index)
    if number <= previous { return false }
    previous = number
  }

  previous == total
}

pub Column is Numbered {
  spec fn numbers(self) -> [u32] { range_list(0, @size).map(index => @number(index)) }

  fn read(self, from: Size, edit into: [u32]) {
    for index, edit number in into { number = @at(from + index) }
  }
}
