// Joins texts in order, and has their words numbered.
import cores
import io
import ./archive
import ./model { Problem }
import ./numbering { Part, spelled }
import ./plain
import ./source { Source }
import ./vocabulary { max_text_bytes }

// From this size on, a model or all the texts together are worth huge pages, and a model is worth
// reading on every core.
pub const least_parallel_bytes = 1 << 20

// From this size on, a text is numbered by itself, as it's read a piece at a time. Each part of a
// text has a table of its words, which takes time to fill and megabytes to keep. So smaller texts
// are read whole and joined, and the parts of earlier ones are merged.
pub const least_piecewise_bytes = 4 << 20
const most_joined_bytes = 256 << 20
const least_part_bytes = 1 << 18
const most_parts = 8

// This many bytes decide whether a file is refused as a text.
pub const start_bytes = archive.header.size

const byte_order_mark = "\u{feff}"

type CoreCount = Int where it >= 1

// The texts that have been read so far. Small ones are joined, and numbered together.
pub type Intake {
  seed: u64,
  core_count: CoreCount,
  size: Int = 0,
  parts: List<Part> = [],
  joined: List<u8> = [],
}
  claim @joined.is_empty() or @joined[@joined.size - 1] == '\n'
  // However many texts there are, little is kept of them but their words' numbers.
  claim @parts.size <= 2 * most_parts
  claim @joined.size <= most_joined_bytes + least_piecewise_bytes

pub spec fn Intake.words(self) -> [[u8]] { spelled(@parts, @parts.size) + @joined.word_list() }

fn Intake.new(seed: u64, core_count: CoreCount) -> Intake {
  claim result.words().size == 0

  Intake { seed, core_count }
}

// The seed is random, so that no text can be made to collide in the tables of words.
pub fn Intake.for_this_machine() -> Intake {
  claim result.words().size == 0

  Intake.new(Random.bytes(8).load_le64(0), cores.count())
}

pub fn Intake.add<S: Source>(edit self, text: S) fails io.Error | Problem {
  claim if text.contents() is some(bytes) {
    (fails Problem.not_a_text) == model.starts_as_model(bytes)
  }

  claim if text.contents() is some(bytes) {
    (fails Problem.utf16) == (bytes.be16(0) is some(0xfffe | 0xfeff))
  }

  claim if succeeds and text.contents() is some(bytes) {
    @words() == (old self).words() + (bytes.strip_prefix(byte_order_mark) else bytes).word_list()
  }

  size = text.size()
  first = start_of(text, size)
  check_start(first)
  start = if first.starts_with(byte_order_mark) { byte_order_mark.size } else { 0 }
  @make_room(size - start)
  if size - start < least_piecewise_bytes {
    @join(text, start, size)
  } else {
    @add_in_parts(text, start, size)
  }
}

pub fn Intake.finish(take self) -> List<Part> {
  claim spelled(result, result.size) == @words()

  @number_joined()
  take @parts
}

// Refuses a file that can't be learned, given at least its first `start_bytes`, or all of it.
pub fn check_start(start: [u8]) fails Problem {
  if model.starts_as_model(start) { fail Problem.not_a_text }
  if start.starts_with([0xff, 0xfe]) or start.starts_with([0xfe, 0xff]) { fail Problem.utf16 }
}

fn start_of<S: Source>(text: S, size: Size) -> List<u8> fails io.Error {
  claim if text.contents() is some(bytes) and size == bytes.size {
    succeeds and result == bytes.first_items(start_bytes)
  }

  var first = List.filled(min(size, start_bytes), u8(0))
  text.read(0, edit first)
  first
}

// Each text counts as having a newline after it.
fn Intake.make_room(edit self, size: Int) {
  claim @parts == old @parts and @joined == old @joined

  @size += size + 1
  if @size > max_text_bytes { fail Problem.too_long }
  if @size >= least_parallel_bytes { cores.use_huge_pages() }
}

fn Intake.join<S: Source>(edit self, text: S, start: Size, end: Size) fails io.Error {
  require start <= end < start + least_piecewise_bytes
  claim if succeeds and text.contents() is some(bytes) and end == bytes.size {
    @words() == (old self).words() + bytes[start..].word_list()
  }

  if @joined.size > most_joined_bytes { @number_joined() }
  at = @joined.size
  @joined.grow_by(end - start + 1, '\n')
  text.read(start, edit @joined[at..at + end - start])
  proof {
    plain.words_split(@joined, at)
    plain.words_split(@joined[at..], end - start)
  }
}

fn Intake.number_joined(edit self) {
  claim @words() == (old self).words() and @joined.is_empty()

  if @joined.is_empty() { return }
  @merge_if_many()
  more = numbering.number_text(@joined, @part_count(@joined.size), @seed)
  proof numbering.parts_join(@parts, more, more.size)
  @parts.append(more)
  @joined.clear()
}

// Leaves room for another text's parts.
fn Intake.merge_if_many(edit self) {
  claim @parts.size <= most_parts and @joined == old @joined
  claim spelled(@parts, @parts.size) == spelled(old @parts, (old @parts).size)

  if @parts.size > most_parts { @parts = [numbering.merge(@parts.take())] }
}

fn Intake.part_count(self, size: Size) -> Int {
  min(1 + size / least_part_bytes, min(@core_count, most_parts))
}

fn Intake.add_in_parts<S: Source>(edit self, text: S, start: Size, end: Size) fails io.Error {
  require start <= end
  claim if succeeds and text.contents() is some(bytes) and end == bytes.size {
    @words() == (old self).words() + bytes[start..].word_list()
  }

  @number_joined()
  @merge_if_many()
  more = numbering.number_in_parts(text, start, end, @part_count(end), @seed)
  proof numbering.parts_join(@parts, more, more.size)
  @parts.append(more)
}
