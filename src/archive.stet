// The file that a model is saved as: a header, its sections in any order, and an index of them.
//
// The index comes last and each section has its own CRC-32, so sections can be written as they're
// made, and read and checked on several cores. They're used just as they were read.
import bytes { Bytes }
import cores
import crc
import io
import ./sections { Place, Sections }
import ./sorting { Shape }
import ./source { Source }

pub const signature = "sermon model\n"

// In the first format, the byte after the signature was never 2.
pub const header = signature + "\u{2}"

// The index's size and checksum.
const footer_size = 8

pub data Damaged {}

// A section's slot says which part of the model it is.
pub data Entry { slot: Size, size: Size, checksum: u32 }

pub data Index { shape: Shape, entries: List<Entry> }

Index is Bytes { is_saved = true }

pub fn Entry.of(slot: Size, section: [u8]) -> Entry {
  Entry { slot, size: section.size, checksum: crc.crc32(0, section) }
}

// Where the section that the index lists at `place` starts in the file.
pub spec fn start_of(entries: [Entry], place: Int) -> Int {
  claim result >= header.size

  if not (0 < place <= entries.size) { return header.size }
  start_of(entries, place - 1) + entries[place - 1].size
}

// The section that the index lists at `place`.
pub spec fn section_in(file: [u8], entries: [Entry], place: Int) -> [u8] {
  (from, to) = (start_of(entries, place), start_of(entries, place + 1))
  if from <= to <= file.size { file[from..to] } else { [] }
}

spec fn has_every_slot(entries: [Entry]) -> Bool {
  (every entry in entries { entry.slot < entries.size }) and every slot in 0..entries.size {
    any entry in entries { entry.slot == slot }
  }
}

// Whether the file ends with this index, just after the sections that it lists.
spec fn has_index(file: [u8], index: Index) -> Bool {
  (start, end) = (start_of(index.entries, index.entries.size), file.size - footer_size)
  start <= end
    and file.load_le32(end) == end - start
    and file.load_le32(end + 4) == crc.crc32_of(0, file[start..end])
    and bytes.spells(file[start..end], index)
    and has_every_slot(index.entries)
}

spec fn has_checksums(file: [u8], entries: [Entry]) -> Bool {
  every place, entry in entries {
    crc.crc32_of(0, section_in(file, entries, place)) == entry.checksum
  }
}

// Whether it's an undamaged file with this index.
pub spec fn is_archive(file: [u8], index: Index) -> Bool {
  file.starts_with(header) and has_index(file, index) and has_checksums(file, index.entries)
}

// Reads the index of a file that starts with `header`.
pub fn read_index<S: Source>(source: S) -> Contents fails io.Error | Damaged {
  claim if source.contents() is some(file) {
    (not (fails io.Error)) and (if succeeds { result.end() <= file.size }) and every index: Index {
      if has_index(file, index) { succeeds and result.index == index }
    }
  }

  file_size = source.size()
  if file_size < header.size + footer_size { fail Damaged {} }
  var footer = [u8(0); footer_size]
  source.read(file_size - footer_size, edit footer)
  size = footer.load_le32(0)
  start = file_size - footer_size - size
  if start < header.size { fail Damaged {} }

  var encoded = List.filled(size, u8(0))
  source.read(start, edit encoded)
  if crc.crc32(0, encoded) != footer.load_le32(4) { fail Damaged {} }
  index = bytes.try_decode<Index>(encoded) else fail Damaged {}
  starts = starts_up_to(index.entries, start) else fail Damaged {}
  if not fills_every_slot(index.entries) { fail Damaged {} }
  Contents { index, starts }
}

// An index that accounts for every byte and every slot.
pub type Contents {
  pub readonly index: Index,
  starts: List<Size>,  // where each section starts in the file, and then where the last ends
}
  claim are_starts(@starts, @index.entries) and has_every_slot(@index.entries)

pub spec fn Contents.end(self) -> Int { start_of(@index.entries, @index.entries.size) }

spec fn are_starts(starts: [Size], entries: [Entry]) -> Bool {
  starts.size == entries.size + 1
    and every place in 0..starts.size { starts[place] == start_of(entries, place) }
}

proof fn starts_rise(entries: [Entry], earlier: Int, later: Int) {
  require 0 <= earlier <= later <= entries.size

  about start_of(entries, earlier), start_of(entries, later)
  claim start_of(entries, earlier) <= start_of(entries, later)
}

// Returns none unless the last section ends at `end`.
fn starts_up_to(entries: [Entry], end: Size) -> List<Size>? {
  claim (result is not none) == (start_of(entries, entries.size) == end)
  claim if result is some(starts) { are_starts(starts, entries) }

  var starts: List<Size> = [header.size]
  for place, entry in entries {
    if entry.size > end - starts[place] { return none }
    starts.push(starts[place] + entry.size)
  }

  if starts[entries.size] == end { starts } else { none }
}

fn fills_every_slot(entries: [Entry]) -> Bool {
  claim result == has_every_slot(entries)

  var is_filled = List.filled(entries.size, false)
  for entry in entries {
    if entry.slot >= entries.size { return false }
    is_filled[entry.slot] = true
  }

  is_filled.all(each => each)
}

// The sections at the places first..end, to be read into one list. A few large lists cost less than
// many small.
data Stretch { first: Size, end: Size }

spec fn divide(stretches: [Stretch], count: Int) -> Bool {
  (every stretch in stretches { stretch.first <= stretch.end <= count })
    and every place in 0..count {
      any stretch in stretches { stretch.first <= place < stretch.end }
    }
}

// Divides the sections into at most `count` stretches of about the same size.
fn Contents.stretches(self, count: Int) -> List<Stretch> {
  require count > 0
  claim divide(result, @index.entries.size)
  claim if count == 1 { result.size == 1 }

  share = (@starts[@index.entries.size] - header.size) / count + 1
  var stretches = List<Stretch>(), first: Size = 0
  for place, entry in @index.entries {
    invariant first <= place and divide(stretches, first)

    if (@starts[place] - header.size + entry.size / 2) / share > stretches.size {
      stretches.push(Stretch { first, end: place })
      first = place
    }
  }

  stretches.push(Stretch { first, end: @index.entries.size })
  stretches
}

// Where a section is in its stretch's list.
fn Contents.place_in(self, list: Size, stretch: Stretch, place: Size) -> Place {
  require stretch.first <= place < @index.entries.size

  start = @starts[stretch.first]
  Place { list, from: @starts[place] - start, to: @starts[place + 1] - start }
}

// Whether the bytes are a stretch's, and its sections up to `end` have passed their checks.
spec fn Contents.has_checked(
  self,
  stretch: Stretch,
  end: Int,
  read: [u8],
  file: [u8]?,
  is_sound: pure fn(Size, [u8]) -> Bool,
) -> Bool {
  opaque
  entries = @index.entries
  start = start_of(entries, stretch.first)
  stretch.first <= end <= stretch.end <= entries.size
    and read.size == start_of(entries, stretch.end) - start
    and every place in stretch.first..end {
      section = read[start_of(entries, place) - start..start_of(entries, place + 1) - start]
      crc.crc32_of(0, section) == entries[place].checksum
        and is_sound(entries[place].slot, section)
        and if file is some(whole) and @end() <= whole.size {
          section == section_in(whole, entries, place)
        }
    }
}

pub spec fn are_sound(file: [u8], entries: [Entry], is_sound: pure fn(Size, [u8]) -> Bool) -> Bool {
  every place, entry in entries { is_sound(entry.slot, section_in(file, entries, place)) }
}

// Each section is checked as soon as it's read, while it's still in the cache. Returns none if one
// is damaged.
fn Contents.read_stretch<S: Source>(
  self,
  source: S,
  stretch: Stretch,
  is_sound: pure fn(Size, [u8]) -> Bool,
) -> List<u8>? fails io.Error {
  require stretch.first <= stretch.end <= @index.entries.size

  claim if succeeds and result is some(read) {
    @has_checked(stretch, stretch.end, read, source.contents(), is_sound)
  }

  claim if source.contents() is some(file) and @end() <= file.size {
    is_good = has_checksums(file, @index.entries) and are_sound(file, @index.entries, is_sound)
    succeeds and (result is not none or not is_good)
  }

  var read = List.filled(@starts[stretch.end] - @starts[stretch.first], u8(0))
  for place in stretch.first..stretch.end {
    invariant @has_checked(stretch, place, read, source.contents(), is_sound)

    Place { from, to, .. } = @place_in(0, stretch, place)
    entry = @index.entries[place]
    source.read(@starts[place], edit read[from..to])
    prove if source.contents() is some(file) and @end() <= file.size {
      read[from..to] == section_in(file, @index.entries, place)
    }

    if crc.crc32(0, read[from..to]) != entry.checksum or not is_sound(entry.slot, read[from..to]) {
      return none
    }
  }

  read
}

// Whether each slot has the file's section for it.
pub spec fn are_sections_of(sections: Sections, file: [u8], entries: [Entry]) -> Bool {
  sections.count() == entries.size and every slot in 0..entries.size {
    any place, entry in entries {
      entry.slot == slot and sections.at(slot) == section_in(file, entries, place)
    }
  }
}

// Reads and checks the sections, on up to this many cores.
pub fn Contents.read<S: Source>(
  self,
  source: S,
  core_count: Int,
  is_sound: pure fn(Size, [u8]) -> Bool,
) -> Sections fails io.Error | Damaged {
  require core_count > 0

  claim if succeeds {
    result.count() == @index.entries.size
      and every slot in 0..result.count() { is_sound(slot, result.at(slot)) }
  }

  claim if source.contents() is some(file) and @end() <= file.size {
    (if succeeds {
      are_sections_of(result, file, @index.entries) and has_checksums(file, @index.entries)
    })
      and (if fails Damaged(_) {
        not (has_checksums(file, @index.entries) and are_sound(file, @index.entries, is_sound))
      })
      and (if core_count == 1 { not (fails io.Error) })
  }

  stretches = @stretches(core_count)
  all_read: List<List<u8>?> = if stretches.size == 1 {
    [@read_stretch(source, stretches[0], is_sound)]
  } else {
    cores.map(stretches, stretch => @read_stretch(source, stretch, is_sound))
  }

  prove all_read.size == stretches.size
  prove every list in 0..all_read.size {
    if all_read[list] is some(read) {
      @has_checked(stretches[list], stretches[list].end, read, source.contents(), is_sound)
    }
  }

  spec expected = all_read
  var lists = List<List<u8>>()
  for list, read in take all_read {
    invariant lists.size == list
      and every earlier in 0..list { expected[earlier] == some(lists[earlier]) }

    lists.push(read else fail Damaged {})
  }

  prove every list, stretch in stretches {
    @has_checked(stretch, stretch.end, lists[list], source.contents(), is_sound)
  }

  prove if source.contents() is some(file) and @end() <= file.size {
    has_checksums(file, @index.entries)
  } by {
    prove every place, entry in @index.entries {
      crc.crc32_of(0, section_in(source.contents() else [], @index.entries, place))
        == entry.checksum
    } by {
      if stretches.find_where(stretch => stretch.first <= place < stretch.end) is some(list) {
        unfold @has_checked(
          stretches[list],
          stretches[list].end,
          lists[list],
          source.contents(),
          is_sound,
        )
      }
    }
  }

  (places, _origins) = @places(stretches)
  prove every slot in 0..places.size {
    (place, origin) = (places[slot], _origins[slot])
    place.list < lists.size
      and place.from <= place.to <= lists[place.list].size
      and is_sound(slot, lists[place.list][place.from..place.to])
      and if source.contents() is some(file) and @end() <= file.size {
        lists[place.list][place.from..place.to] == section_in(file, @index.entries, origin)
      }
  } by {
    prove @is_place(stretches, slot, places[slot], _origins[slot])
  }

  Sections.new(lists, places)
}

// Returns where each slot's section will be, and for proofs, where the index lists it.
fn Contents.places(self, stretches: [Stretch]) -> (List<Place>, ProofOnly<List<Size>>) {
  proved require divide(stretches, @index.entries.size)
  claim result.0.size == @index.entries.size and result.1.size == @index.entries.size
  claim every slot in 0..@index.entries.size {
    @is_place(stretches, slot, result.0[slot], result.1[slot])
  }

  var places = List.filled(@index.entries.size, Place { list: 0, from: 0, to: 0 })
  spec var origins: [Size] = places.map(_ => Size(0))
  for list, stretch in stretches {
    invariant origins.size == places.size

    for place in stretch.first..stretch.end {
      invariant every earlier in 0..list + 1 {
        every done in stretches[earlier].first..(if earlier == list {
          place
        } else {
          stretches[earlier].end
        }) {
          slot = @index.entries[done].slot
          @is_place(stretches, slot, places[slot], origins[slot])
        }
      }

      places[@index.entries[place].slot] = @place_in(list, stretch, place)
      spec origins[@index.entries[place].slot] = place
    }
  }

  (places, proof_only(origins))
}

spec fn Contents.is_place(
  self,
  stretches: [Stretch],
  slot: Int,
  place: Place,
  origin: Int,
) -> Bool {
  stretch = stretches.get(place.list) else return false
  start = start_of(@index.entries, stretch.first)
  stretch.first <= origin < stretch.end <= @index.entries.size
    and @index.entries[origin].slot == slot
    and place.from == start_of(@index.entries, origin) - start
    and place.to == start_of(@index.entries, origin + 1) - start
}

// Where a file is written.
pub trait Sink: Owned {
  // All the bytes that it has accepted.
  spec written(self) -> [u8]

  add(edit self, more: [u8]) fails io.Error
    claim @written() == if succeeds { (old self).written() + more } else { (old self).written() }
}

pub data Buffer { file: List<u8> = [] }

pub Buffer is Sink {
  spec fn written(self) -> [u8] { @file }
  fn add(edit self, more: [u8]) { @file.extend(more) }
}

// A file that has its header and some of its sections.
pub type Writer<S: Sink> { pub readonly sink: S, pub readonly index: Index }
  claim is_unfinished(@sink.written(), @index.entries)

spec fn is_unfinished(file: [u8], entries: [Entry]) -> Bool {
  file.size == start_of(entries, entries.size)
    and appears_at(file, header, 0)
    and has_checksums(file, entries)
}

pub spec fn Writer.section(self, place: Int) -> [u8] {
  section_in(@sink.written(), @index.entries, place)
}

// Takes a sink that's empty.
pub fn start<S: Sink>(take sink: S, shape: Shape) -> Writer<S> fails io.Error {
  proved require sink.written().size == 0
  claim if succeeds { result.index == Index { shape, entries: [] } }

  var started = take sink
  started.add(header)
  Writer { sink: started, index: Index { shape, entries: [] } }
}

pub fn Writer.add(edit self, slot: Size, section: [u8]) fails io.Error {
  spec place = (old self).index.entries.size
  claim @index.shape == (old self).index.shape
  claim if succeeds {
    @index.entries == (old self).index.entries + [Entry.of(slot, section)]
      and @section(place) == section
      and every earlier in 0..place { @section(earlier) == (old self).section(earlier) }
  }

  entry = Entry.of(slot, section)
  @sink.add(section)
  @index.entries.push(entry)
}

// Adds the index. Every slot has to have been written once.
pub fn Writer.finish(take self) -> S fails io.Error {
  require fills_every_slot(@index.entries)

  claim if succeeds {
    is_archive(result.written(), @index) and every place in 0..@index.entries.size {
      section_in(result.written(), @index.entries, place) == @section(place)
    }
  }

  Writer { sink, index } = take self
  spec file = sink.written()
  encoded = bytes.encode(index)
  var trailer = copy encoded, finished = take sink
  trailer.put_le32(u32(encoded.size))
  trailer.put_le32(crc.crc32(0, encoded))
  finished.add(trailer)
  proof more_bytes_keep_sections(file, trailer, index.entries, index.entries)
  finished
}

proof fn more_bytes_keep_sections(file: [u8], more: [u8], entries: [Entry], longer: [Entry]) {
  require file.size == start_of(entries, entries.size)
  require every place in 0..entries.size + 1 { start_of(longer, place) == start_of(entries, place) }
  claim every place in 0..entries.size {
    section_in(file + more, longer, place) == section_in(file, entries, place)
  }
}
