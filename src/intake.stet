// Joins texts in order, and has their words numbered.
import cores
import io
import ./archive
import ./model { Problem }
import ./numbering { Numberer, Part, spelled }
import ./plain { is_between_words }
import ./source { Source }
import ./vocabulary { max_text_bytes }

// A file of this size is worth starting the other cores for.
pub const large_bytes = 1 << 20

// Each part of a text has a table of its words, which takes time to fill and megabytes to keep. So
// smaller texts are joined, and the parts of earlier ones are merged.
pub const large_text_bytes = 4 << 20
const most_joined_bytes = 256 << 20
const least_part_bytes = 1 << 18
const most_parts = 8

pub const piece_bytes = 1 << 16

// This many bytes decide whether a file is refused as a text.
pub const start_bytes = archive.header.size

const byte_order_mark = "\u{feff}"

type CoreCount = Int where it >= 1

// The texts that have been read so far. Small ones are joined, and numbered together.
pub type Intake {
  seed: u64,
  core_count: CoreCount,
  size: Int = 0,
  parts: List<Part> = [],
  joined: List<u8> = [],
}
  claim @joined.is_empty() or @joined[@joined.size - 1] == '\n'
  // However many texts there are, little is kept of them but their words' numbers.
  claim @parts.size <= 2 * most_parts
  claim @joined.size <= most_joined_bytes + large_text_bytes

pub spec fn Intake.words(self) -> [[u8]] { spelled(@parts, @parts.size) + @joined.word_list() }

pub fn Intake.new(seed: u64, core_count: CoreCount) -> Intake {
  claim result.words().size == 0

  Intake { seed, core_count }
}

pub fn Intake.add<S: Source>(edit self, text: S) fails io.Error | Problem {
  claim if text.contents() is some(bytes) {
    (fails Problem.not_a_text) == model.starts_as_model(bytes)
  }

  claim if text.contents() is some(bytes) {
    (fails Problem.utf16) == (bytes.be16(0) is some(0xfffe | 0xfeff))
  }

  claim if succeeds and text.contents() is some(bytes) {
    @words() == (old self).words() + (bytes.strip_prefix(byte_order_mark) else bytes).word_list()
  }

  size = text.size()
  first = start_of(text, size)
  check_start(first)
  start = if first.starts_with(byte_order_mark) { byte_order_mark.size } else { 0 }
  @make_room(size - start)
  if size - start < large_text_bytes {
    @join(text, start, size)
  } else {
    @add_in_parts(text, start, size)
  }
}

pub fn Intake.finish(take self) -> List<Part> {
  claim spelled(result, result.size) == @words()

  @number_joined()
  take @parts
}

// Refuses a file that can't be learned, given at least its first `start_bytes`, or all of it.
pub fn check_start(start: [u8]) fails Problem {
  if model.starts_as_model(start) { fail Problem.not_a_text }
  if start.starts_with([0xff, 0xfe]) or start.starts_with([0xfe, 0xff]) { fail Problem.utf16 }
}

fn start_of<S: Source>(text: S, size: Size) -> List<u8> fails io.Error {
  claim if text.contents() is some(bytes) and size == bytes.size {
    succeeds and result == bytes.first_items(start_bytes)
  }

  var first = List.filled(min(size, start_bytes), u8(0))
  text.read(0, edit first)
  first
}

// Each text counts as having a newline after it.
fn Intake.make_room(edit self, size: Int) {
  claim @parts == old @parts and @joined == old @joined

  @size += size + 1
  if @size > max_text_bytes { fail Problem.too_long }
  if @size >= large_bytes { cores.use_huge_pages() }
}

fn Intake.join<S: Source>(edit self, text: S, start: Size, end: Size) fails io.Error {
  require start <= end < start + large_text_bytes
  claim if succeeds and text.contents() is some(bytes) and end == bytes.size {
    @words() == (old self).words() + bytes[start..].word_list()
  }

  if @joined.size > most_joined_bytes { @number_joined() }
  at = @joined.size
  @joined.grow_by(end - start + 1, '\n')
  text.read(start, edit @joined[at..at + end - start])
  proof {
    plain.words_split(@joined, at)
    plain.words_split(@joined[at..], end - start)
  }
}

fn Intake.number_joined(edit self) {
  claim @words() == (old self).words() and @joined.is_empty()

  if @joined.is_empty() { return }
  @merge_if_many()
  more = numbering.number_in_parts(@joined, @part_count(@joined.size), @seed)
  proof numbering.parts_join(@parts, more, more.size)
  @parts.append(more)
  @joined.clear()
}

// Leaves room for another text's parts.
fn Intake.merge_if_many(edit self) {
  claim @parts.size <= most_parts and @joined == old @joined
  claim spelled(@parts, @parts.size) == spelled(old @parts, (old @parts).size)

  if @parts.size > most_parts { @parts = [numbering.merge(@parts.take())] }
}

fn Intake.part_count(self, size: Size) -> Int {
  min(1 + size / least_part_bytes, min(@core_count, most_parts))
}

// Each core reads its own part of the text, a piece at a time, so a file is never all in memory.
fn Intake.add_in_parts<S: Source>(edit self, text: S, start: Size, end: Size) fails io.Error {
  require start <= end
  claim if succeeds and text.contents() is some(bytes) and end == bytes.size {
    @words() == (old self).words() + bytes[start..].word_list()
  }

  @number_joined()
  @merge_if_many()
  (count, seed) = (@part_count(end), @seed)
  spec bytes = text.contents() else []
  spec is_known = text.contents() is not none and end == bytes.size
  var cuts: List<Size> = [start]
  for part in 1..count + 1 {
    invariant cuts.size == part and cuts[0] == start and (part <= count or cuts[count] == end)

    cuts.push(
      next_space(
        text,
        if part == count { end } else { max(end / count * part, cuts[part - 1]) },
        end,
      )
    )
  }

  more = cores.map(
    List.filled_by(count, part => part),
    part => number_part(text, cuts[part], cuts[part + 1], seed),
  )

  proof if is_known {
    offsets = cuts.map(cut => cut - start)

    numbering.parts_have_the_words(bytes[start..], offsets, more, count)
  }

  proof numbering.parts_join(@parts, more, more.size)
  @parts.append(more)
}

fn next_space<S: Source>(text: S, from: Size, end: Size) -> Size fails io.Error {
  require from <= end
  claim if succeeds { from <= result <= end }
  claim if succeeds and text.contents() is some(bytes) and end == bytes.size {
    result == end or bytes[result].is_space()
  }

  var piece = List.filled(min(piece_bytes, end - from), u8(0))
  for at in from..end by piece_bytes {
    piece.truncate(end - at)
    text.read(at, edit piece)
    if piece.find_in(numbering.whitespace) is some(offset) { return at + offset }
  }

  end
}

fn number_part<S: Source>(text: S, from: Size, end: Size, seed: u64) -> Part fails io.Error {
  require from <= end
  spec bytes = text.contents() else []
  spec is_known = text.contents() is not none and end <= bytes.size
  claim if succeeds and is_known { result.spelled() == bytes[from..end].word_list() }

  var numberer = Numberer.new(seed), piece = List.filled(piece_bytes, u8(0)), at = from
  while at < end {
    invariant from <= at <= end
      and numberer.is_right()
      and (if is_known { numberer.text == bytes[from..at] })

    piece.truncate(end - at)
    text.read(at, edit piece)
    numberer.add(piece)
    at += piece.size
  }

  numberer.finish()
}
