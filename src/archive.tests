import ./pages { Layout }
import ./source { InMemory }

const shape = Shape { text: Layout { size: 9, word_limit: 5, page_bits: 16 }, shard_bits: 3 }

// Saves the sections last slot first.
fn saved(written: [List<u8>]) -> List<u8> {
  var writer = start(Buffer {}, shape)
  for slot, section in reverse written { writer.add(slot, section) }
  writer.finish().file
}

fn loaded(file: [u8], count: Int, unsound_slot: Int = -1) -> List<List<u8>> {
  contents = read_index(InMemory { file })
  expect contents.index.shape == shape and contents.stretches(count).size <= count
  read = contents.read(InMemory { file }, count, (slot, _) => slot != unsound_slot)
  read.list().map(section => copy section)
}

test "sections read back in any number of stretches" (written: List<List<u8>>, count: u8) {
  expect loaded(saved(written), Int(count) + 1) == written
}

test "a section has to be sound as well as intact" {
  expect loaded(saved([[1], [2]]), each(1, 2), unsound_slot: 1) fails Damaged {}
}

test "an index has to account for every byte and every slot" {
  (first, second) = (Entry.of(0, "woe"), Entry.of(1, "unto"))
  expect starts_up_to([second, first], 21) == [14, 18, 21] and fills_every_slot([second, first])
  expect starts_up_to([first, second], each(20, 22)) is none
  expect not fills_every_slot([first, first]) and not fills_every_slot([second])
}
