test "the set bits are listed in order" (some_mask: u64, first: u16) {
  mask = each(some_mask, u64.max_value())
  var list = List.filled(1 + room, u32(7))
  list.truncate(add_set_bits(mask, first, edit list, 1))
  places = List.filled_by(64, k => k).filter(k => ((mask >> k) & 1) == 1)
  expect list == [u32(7)].list() + places.map(k => u32(first + k))
}
