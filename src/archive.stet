// The file that a model is saved as: a header, its sections in any order, and an index of them.
//
// The index comes last and each section has its own CRC-32, so sections can be written as they're
// made, and read and checked on several cores. They're used just as they were read.
import bytes { Bytes }
import crc
import ./sorting { Shape }

pub const signature = "sermon model\n"

// In the first format, the byte after the signature was never 2.
pub const header = signature + "\u{2}"

// The index's size and checksum.
const footer_size = 8

pub data Damaged {}

// A section's slot says which part of the model it is.
pub data Entry { slot: Size, size: Size, checksum: u32 }

pub data Index { shape: Shape, entries: List<Entry> }

Index is Bytes { is_saved = true }

fn Entry.of(slot: Size, section: [u8]) -> Entry {
  Entry { slot, size: section.size, checksum: crc.crc32(0, section) }
}

// Passes `add` the next section, and lists it.
pub fn Index.write<E>(edit self, slot: Size, section: [u8], add: fn([u8]) fails E) {
  @entries.push(Entry.of(slot, section))
  add(section)
}

// Returns all that comes after the sections.
pub fn Index.trailer(self) -> List<u8> {
  var trailer = bytes.encode(self)
  (size, checksum) = (trailer.size, crc.crc32(0, trailer))
  trailer.put_le32(u32(size))
  trailer.put_le32(checksum)
  trailer
}

// Reads the index of a file that starts with `header`. `read` fills a buffer from an offset.
pub fn read_index<E>(file_size: Size, read: fn(Int, edit [u8]) fails E) -> Index fails E | Damaged {
  if file_size < header.size + footer_size { fail Damaged {} }
  var footer = [u8(0); footer_size]
  read(file_size - footer_size, edit footer)
  size = footer.load_le32(0)
  start = file_size - footer_size - size
  if start < header.size { fail Damaged {} }

  var encoded = List.filled(size, u8(0))
  read(start, edit encoded)
  if crc.crc32(0, encoded) != footer.load_le32(4) { fail Damaged {} }
  index = bytes.try_decode<Index>(encoded) else fail Damaged {}
  if not fills(index.entries, start - header.size) { fail Damaged {} }
  index
}

// Whether the sections take exactly this much room, and there's one for each slot.
fn fills(entries: [Entry], room: Size) -> Bool {
  var left: Size = room, is_filled = List.filled(entries.size, false)
  for entry in entries {
    if entry.size > left or entry.slot >= is_filled.size or is_filled[entry.slot] { return false }
    is_filled[entry.slot] = true
    left -= entry.size
  }

  left == 0
}

// Some sections in a row, to be read into one list. A few large lists cost less than many small.
pub data Stretch { offset: Size, entries: List<Entry> }

// Divides the sections into at most `count` stretches of about the same size.
pub fn Index.stretches(self, count: Int) -> List<Stretch> {
  require count > 0

  share = @entries.sum(entry => Int(entry.size)) / count + 1
  var stretches = List<Stretch>(), before = 0
  for entry in @entries {
    if (before + entry.size / 2) / share >= stretches.size {
      stretches.push(Stretch { offset: header.size + before, entries: [] })
    }

    stretches[stretches.size - 1].entries.push(entry)
    before += entry.size
  }

  stretches
}

// Each section is checked as soon as it's read, while it's still in the cache.
pub fn Stretch.read<E>(
  self,
  read: fn(Int, edit [u8]) fails E,
  is_sound: fn(Size, [u8]) -> Bool,
) -> List<u8> fails E | Damaged {
  var sections = List.filled(@entries.sum(entry => Int(entry.size)), u8(0)), at = 0
  for entry in @entries {
    edit section = sections[at..at + entry.size]
    read(@offset + at, edit section)
    if Entry.of(entry.slot, section) != entry or not is_sound(entry.slot, section) {
      fail Damaged {}
    }

    at += entry.size
  }

  sections
}
