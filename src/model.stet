// A word model, and the sections of bytes that it's made of, both in memory and in its file.
part proofs/model

import cores
import io
import parallel
import ./archive { Damaged, Index, Sink, Writer }
import ./first_format
import ./numbering { Part }
import ./pages { Pages }
import ./plain
import ./sections { Place, Sections }
import ./shard
import ./sorting { Dealt, Shape }
import ./source { InMemory, Source }
import ./trie { Trie }
import ./vocabulary { Vocabulary }

pub data Model { vocabulary: Vocabulary, trie: Trie }

pub fn Model.numbers(self, phrase: [u8]) -> List<u32> {
  claim result.size == phrase.word_list().size
  claim every index, word in phrase.word_list() { @is_number_of(word, result[index]) }

  phrase.words().map(word => @vocabulary.number(word))
}

pub fn Model.count(self, phrase: [u8]) -> Int {
  claim if @is_right() { result == plain.count(@words(), phrase.word_list()) }

  numbers = @numbers(phrase)
  proof if @is_right() { numbers_count_as_words(self, numbers, phrase.word_list()) }
  @trie.count(numbers)
}

// The text that it was learned from.
pub spec fn Model.words(self) -> [[u8]] {
  @trie.numbers().map(number => @vocabulary.dictionary().get(number) else [])
}

// Any model that was learned is right, but a forged one needn't be.
pub spec fn Model.is_right(self) -> Bool {
  @trie.is_right()
    and vocabulary.are_in_order(@vocabulary.dictionary())
    and every number in @trie.numbers() { number < @vocabulary.dictionary().size }
}

pub table Problem | message: Str {
  no_words        | "the text has no words"
  too_long        | "the text is 4 GiB or more, which is too long for a model"
  not_a_text      | "it's a model, not a text; preach from it with --model"
  utf16           | "it's UTF-16; save it as UTF-8"
  not_a_model     | "it isn't a sermon model"
  damaged         | "the model is damaged"
}

// Owns a model's sections. The vocabulary has the first slot, the text's pages the next, and then
// come the trie's shards.
pub type Image { pub readonly shape: Shape, pub readonly sections: Sections }

fn first_shard_slot(shape: Shape) -> Int { 1 + shape.text.page_count() }

fn slot_count(shape: Shape) -> Int { first_shard_slot(shape) + shape.shard_count() }

// Whether they have the same bytes in each slot, wherever those are in memory.
pub spec fn Image.is_same(self, other: Image) -> Bool {
  @shape == other.shape
    and @sections.count() == other.sections.count()
    and every slot in 0..@sections.count() { @sections.at(slot) == other.sections.at(slot) }
}

// Whether it would pass the loader's checks of its shape.
pub spec fn Image.is_well_formed(self) -> Bool {
  @sections.count() == slot_count(@shape)
    and (every slot in 0..@sections.count() { is_sound(@shape, slot, @sections.at(slot)) })
    and positions_in(@sections, first_shard_slot(@shape), slot_count(@shape)) == @shape.text.size
}

spec fn positions_in(sections: Sections, first_slot: Int, end: Int) -> Int {
  claim result >= 0

  if not (0 <= first_slot < end <= sections.count()) { return 0 }
  positions_in(sections, first_slot, end - 1) + (sections.at(end - 1).le32(0) else 0)
}

// Whether it's an undamaged file of this image, with this index.
spec fn Image.is_saved_as(self, file: [u8], index: Index) -> Bool {
  archive.is_archive(file, index)
    and index.shape == @shape
    and index.entries.size == @sections.count()
    and every place, entry in index.entries {
      entry.slot < @sections.count()
        and archive.section_in(file, index.entries, place) == @sections.at(entry.slot)
    }
}

pub fn Image.model(self) -> Model {
  claim every words: List<List<u8>> {
    if @is_of(words) { result.is_right() and result.words() == words }
  }

  Model.of(@shape, @sections.list())
}

fn Model.of(shape: Shape, sections: [[u8]]) -> Model {
  claim every text: List<u32> {
    every words: List<List<u8>> {
      if are_sections_for(shape, sections, text, words) {
        result.is_right() and result.words() == words
      }
    }
  }

  first_shard = first_shard_slot(shape)
  text = Pages.new(shape.text, sections[1..first_shard].list())
  prove every numbers: List<u32> {
    if shape.text.are_pages(sections[1..first_shard], numbers) {
      text.numbers() == numbers and text.hold(text.numbers())
    }
  } by {
    pages.pages_read_back(text, numbers)
  }

  Model {
    vocabulary: Vocabulary.new(shape.text.word_limit, sections[0]),
    trie: Trie.new(shape, text, sections[first_shard..].list()),
  }
}

// A model whose shards are still to be sorted.
pub type Draft { vocabulary: List<u8>, dealt: Dealt }
  claim @dealt.shape.is_learnable()

pub spec fn Draft.is_of(self, words: [[u8]]) -> Bool {
  vocabulary.is_for(@vocabulary, @dealt.shape.text.word_limit, @dealt.numbers, words)
}

pub fn Draft.of(take parts: List<Part>) -> Draft {
  claim if succeeds { result.is_of(numbering.spelled(parts, parts.size)) }
  claim (fails Problem) == (numbering.spelled(parts, parts.size).size == 0)

  if parts.is_empty() { fail Problem.no_words }
  (words, numbers) = vocabulary.join(parts)
  if numbers.size() == 0 { fail Problem.no_words }
  shape = Shape.of(numbers.size(), numbers.word_limit)
  Draft { vocabulary: words, dealt: sorting.deal(shape, numbers) }
}

spec fn Draft.has_shard(self, index: Int, bytes: [u8]) -> Bool {
  (shape, text) = (@dealt.shape, @dealt.numbers)
  0 <= index < shape.shard_count()
    and shard.is_shard_of(text, shape, index, bytes)
    and shard.is_well_formed(shape, index, bytes)
    and bytes.le32(0) == shape.tally(text, index, 0, text.size)
}

fn Draft.shard(self, index: Int) -> List<u8> {
  require 0 <= index < @dealt.shape.shard_count()
  claim @has_shard(index, result)
  claim never panics

  shard.encode(@dealt.shape, index, @dealt.sort(index), @dealt.text())
}

// A proof can name this even where it doesn't know that sorting ends.
fn Draft.known_shard(self, index: Int) -> List<u8>? {
  claim if result is some(bytes) { @has_shard(index, bytes) }

  @shard(index)
}

// Whether this is the model's section for a slot.
spec fn Draft.has_section(self, slot: Int, section: [u8]) -> Bool {
  shape = @dealt.shape
  if not (0 <= slot < slot_count(shape)) { return false }
  if slot == 0 { return section == @vocabulary }
  if slot < first_shard_slot(shape) { return section == @dealt.page(slot - 1) }
  @known_shard(slot - first_shard_slot(shape)) is some(bytes) and section == bytes
}

spec fn Draft.has_image(self, image: Image) -> Bool {
  image.shape == @dealt.shape
    and image.sections.count() == slot_count(image.shape)
    and every slot in 0..image.sections.count() { @has_section(slot, image.sections.at(slot)) }
}

pub fn Draft.finish(take self) -> Image {
  claim @has_image(result)
  claim never panics

  shape = @dealt.shape
  shards = parallel.filled_by(shape.shard_count(), index => @shard(index))
  places = List.filled_by(slot_count(shape), slot => {
    index = slot - first_shard_slot(shape)
    if slot == 0 {
      Place { list: 0, from: 0, to: @vocabulary.size }
    } else if index < 0 {
      (from, to) = shape.text.page_range(slot - 1)
      Place { list: 1, from, to }
    } else {
      Place { list: 2 + index, from: 0, to: shards[index].size }
    }
  })

  var lists: List<List<u8>> = [take @vocabulary, (take @dealt).into_whole()]
  lists.append(shards)
  Image { shape, sections: Sections.new(lists, places) }
}

// A model's file is made in pieces, so that some can be written while others are sorted.
type Piece = text | shard(Int)

type Made { piece: Piece, bytes: List<u8> }

// The largest shards come first, so that no core is left with one at the end.
fn Draft.pieces(self) -> List<Piece> {
  sizes = List.filled_by(@dealt.shape.shard_count(), index => (-@dealt.shard_size(index), index))
  [Piece.text].list() + sizes.sorted().map(((_, index)) => Piece.shard(index))
}

spec fn Draft.has_made(self, made: Made) -> Bool {
  opaque
  made.piece is not :shard(index)
    or (0 <= index < @dealt.shape.shard_count() and @known_shard(index) == some(made.bytes))
}

fn Draft.make(self, piece: Piece) -> Made {
  require if piece is :shard(index) { 0 <= index < @dealt.shape.shard_count() }
  claim @has_made(result)

  Made { piece, bytes: if piece is :shard(index) { @shard(index) } else { [] } }
}

// Whether all the sections that have been written are the model's.
spec fn Draft.has_written<S: Sink>(self, writer: Writer<S>) -> Bool {
  opaque
  writer.index.shape == @dealt.shape and every place, entry in writer.index.entries {
    @has_section(entry.slot, writer.section(place))
  }
}

fn Draft.write<S: Sink>(self, made: Made, edit writer: Writer<S>) {
  claim if succeeds and @has_written(old writer) and @has_made(made) { @has_written(writer) }

  match made.piece {
    :shard(index) => @write_section(first_shard_slot(@dealt.shape) + index, made.bytes, edit writer)
    :text => {
      @write_section(0, @vocabulary, edit writer)
      for page in 0..@dealt.shape.text.page_count() {
        @write_section(1 + page, @dealt.page(page), edit writer)
      }
    }
  }
}

fn Draft.write_section<S: Sink>(self, slot: Size, section: [u8], edit writer: Writer<S>) {
  claim if succeeds and @has_written(old writer) and @has_section(slot, section) {
    @has_written(writer)
  }

  writer.add(slot, section)
}

// Whether it's an undamaged file with this index, whose sections are all of the model's.
spec fn Draft.is_saved_as(self, file: [u8], index: Index) -> Bool {
  archive.is_archive(file, index)
    and index.shape == @dealt.shape
    and index.entries.size == slot_count(index.shape)
    and every place, entry in index.entries {
      @has_section(entry.slot, archive.section_in(file, index.entries, place))
    }
}

// Writes the model to an empty sink. Each piece is written while the other cores sort the next.
pub fn Draft.save<S: Sink>(self, take sink: S) -> S fails io.Error {
  proved require sink.written().size == 0
  claim if succeeds {
    any index: Index { @is_saved_as(result.written(), index) }
  }

  // So it will be refused as a text.
  claim if succeeds { starts_as_model(result.written()[..archive.header.size]) }

  started = archive.start(sink, @dealt.shape)
  writer = cores.fold(
    @pieces(),
    :in_order,
    started,
    piece => @make(piece),
    (edit writer, take made) => @write(made, edit writer),
  )
  prove @has_written(writer)
  if writer.index.entries.size != slot_count(@dealt.shape) { panic("every piece has been written") }
  finished = writer.finish()
  finished
}

// Whether a file starts as a model in either format does. The rest of it may be damaged.
pub fn starts_as_model(file: [u8]) -> Bool {
  claim result == (file.starts_with("sermon model\n") and file.get(13) is some(0x82 | 2))

  file.starts_with(archive.header)
    or file.strip_prefix(archive.signature)?.first() == some(first_format.first_byte)
}

pub fn load(file: [u8]) -> Image {
  claim every image: Image {
    every index: Index {
      if image.is_well_formed() and image.is_saved_as(file, index) {
        succeeds and result.is_same(image)
      }
    }
  }

  claim never fails io.Error
  claim never panics except [serving.stop_caller, runtime.give_up]

  if file.starts_with(archive.header) { return read(InMemory { file }, 1) }
  rest = file.strip_prefix(archive.signature) else fail Problem.not_a_model
  upgrade(first_format.load(rest) catch Damaged(_) { fail Problem.damaged })
}

// Loads a file that starts with `archive.header`, on up to this many cores.
pub inline fn read<S: Source>(source: S, core_count: Int) -> Image fails io.Error | Problem {
  require core_count > 0

  claim if succeeds { result.is_well_formed() }
  claim if source.contents() is some(file) {
    every image: Image {
      every index: Index {
        if image.is_well_formed() and image.is_saved_as(file, index) {
          (not (fails Problem)) and (if succeeds { result.is_same(image) })
        }
      }
    }
  }

  claim if source.contents() is not none and core_count == 1 { never fails io.Error }

  // Those two only pass on a stop from another core, as when memory runs out.
  claim never panics except [serving.stop_caller, runtime.give_up]

  contents = archive.read_index(source) catch Damaged(_) { fail Problem.damaged }
  shape = contents.index.shape
  if contents.index.entries.size != slot_count(shape) { fail Problem.damaged }
  sections = contents.read(
    source,
    core_count,
    (slot, section) => is_sound(shape, slot, section),
  ) catch Damaged(_) {
    fail Problem.damaged
  }

  if not has_every_position(shape, sections) { fail Problem.damaged }
  Image { shape, sections }
}

fn has_every_position(shape: Shape, sections: Sections) -> Bool {
  proved require sections.count() == slot_count(shape)
  proved require every slot in 0..sections.count() { is_sound(shape, slot, sections.at(slot)) }

  claim result
    == (positions_in(sections, first_shard_slot(shape), slot_count(shape)) == shape.text.size)

  var total = i128(0)
  for slot in first_shard_slot(shape)..slot_count(shape) {
    invariant total == positions_in(sections, first_shard_slot(shape), slot)

    total += shard.size_of(sections.at(slot))
  }

  total == shape.text.size
}

fn is_sound(shape: Shape, slot: Size, section: [u8]) -> Bool {
  claim never panics
  claim terminates

  index = slot - first_shard_slot(shape)
  if slot == 0 {
    return vocabulary.is_vocabulary(shape.text.word_limit, section)
  }

  if index < 0 { return shape.text.is_page(slot - 1, section) }
  index < shape.shard_count() and shard.is_shard(shape, index, section)
}

fn upgrade(old_model: first_format.Model) -> Image {
  claim never panics

  (words, text) = (old_model.vocabulary, old_model.trie.text)
  if text.size > sorting.max_words or words.word_count() > sorting.max_different_words {
    fail Problem.too_long
  }

  prove text.at(0) < words.word_count()
  dealt = sorting.deal(Shape.of(text.size, words.word_count()), text)
  Draft { vocabulary: vocabulary.encode(words.starts.list(), words.letters), dealt }.finish()
}
