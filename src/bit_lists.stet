// Turns masks into a list of the places of their set bits.
import masks

// A list needs this much room after its last item, since they're written several at a time.
pub const room = 64

// Writes `first` plus each bit's index at `list[size]` on, and returns the new size.
pub inline fn add_set_bits(mask: u64, first: u32, edit list: [u32], size: Int) -> Int {
  edit free = list[size..size + room]
  if mask == u64.max_value() {
    for k in 0..64 { free[k] = first +% u32(k) }
    return size + 64
  }

  var rest = mask
  for group in 0..mask.count_ones() by 8 {
    for k in 0..8 {
      free[group + k] = first +% u32(masks.first_set_bit(rest))
      rest = masks.clear_first_set_bit(rest)
    }
  }

  size + mask.count_ones()
}
