import ./pages { Layout }

const shape = Shape { text: Layout { size: 9, word_limit: 5, page_bits: 16 }, shard_bits: 3 }

// Saves the sections last slot first.
fn saved(sections: [List<u8>]) -> List<u8> {
  var file = copy header.bytes, index = Index { shape, entries: [] }
  for slot, section in reverse sections { index.write(slot, section, piece => file.extend(piece)) }
  file + index.trailer()
}

fn loaded(file: [u8], count: Int, unsound_slot: Int = -1) -> List<u8> {
  index = read_index(file.size, (at, edit into) => into.copy_from(file[at..][..into.size]))
  stretches = index.stretches(count)
  expect index.shape == shape and stretches.size <= count
  stretches.flat_map(
    stretch => stretch.read(
      (at, edit into) => into.copy_from(file[at..][..into.size]),
      (slot, _) => slot != unsound_slot,
    )
  )
}

test "sections read back in any number of stretches" (sections: List<List<u8>>, count: u8) {
  expect loaded(saved(sections), Int(count) + 1) == sections.reversed().flatten()
}

test "a section has to be sound as well as intact" {
  expect loaded(saved([[1], [2]]), 1, unsound_slot: 1) fails Damaged {}
}

test "an index has to account for every byte and every slot" {
  (first, second) = (Entry.of(0, "woe"), Entry.of(1, "unto"))
  expect fills([second, first], 7)
  expect not fills([first, second], 6) and not fills([first, second], 8)
  expect not fills([first, first], 6) and not fills([second], 4)
}
