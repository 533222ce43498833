// A word model, and the sections of bytes that it's made of, both in memory and in its file.
import io
import parallel
import ./archive { Damaged, InMemory, Index, Source }
import ./first_format
import ./numbering { Part }
import ./pages { Pages }
import ./sections { Place, Sections }
import ./shard
import ./sorting { Dealt, Shape }
import ./trie { Trie }
import ./vocabulary { Vocabulary }

pub data Model { vocabulary: Vocabulary, trie: Trie }

pub fn Model.numbers(self, phrase: [u8]) -> List<u32> {
  phrase.words().map(word => @vocabulary.number(word))
}

pub fn Model.count(self, phrase: [u8]) -> Int { @trie.count(@numbers(phrase)) }

pub table Problem | message: Str {
  no_words        | "the text has no words"
  too_long        | "the text is 4 GiB or more, which is too long for a model"
  not_a_model     | "it isn't a sermon model"
  damaged         | "the model is damaged"
}

// Owns a model's sections. The vocabulary has the first slot, the text's pages the next, and then
// come the trie's shards.
pub type Image { pub readonly shape: Shape, pub readonly sections: Sections }

fn first_shard_slot(shape: Shape) -> Int { 1 + shape.text.page_count() }

fn slot_count(shape: Shape) -> Int { first_shard_slot(shape) + shape.shard_count() }

pub fn Image.model(self) -> Model {
  sections = @sections.list()
  first_shard = first_shard_slot(@shape)
  Model {
    vocabulary: Vocabulary.new(@shape.text.word_limit, sections[0]),
    trie: Trie.new(
      @shape,
      Pages.new(@shape.text, sections[1..first_shard].list()),
      sections[first_shard..].list(),
    ),
  }
}

// A model whose shards are still to be sorted.
pub type Draft { vocabulary: List<u8>, dealt: Dealt }

pub fn Draft.of(take parts: List<Part>) -> Draft {
  (words, numbers) = vocabulary.join(parts)
  if numbers.size() == 0 { fail Problem.no_words }
  shape = Shape.of(numbers.size(), numbers.word_limit)
  Draft {
    vocabulary: words,
    dealt: sorting.deal(shape, (from, edit into) => numbers.read(from, edit into)),
  }
}

fn Draft.shard(self, index: Int) -> List<u8> {
  shard.encode(@dealt.shape, index, @dealt.sort(index), @dealt.text())
}

pub fn Draft.finish(take self) -> Image {
  shape = @dealt.shape
  shards = parallel.filled_by(shape.shard_count(), index => @shard(index))
  var places: List<Place> = [Place { list: 0, from: 0, to: @vocabulary.size }]
  for page in 0..shape.text.page_count() {
    (from, to) = shape.text.page_range(page)
    places.push(Place { list: 1, from, to })
  }

  var lists: List<List<u8>> = [take @vocabulary, (take @dealt).into_whole()]
  for bytes in take shards {
    places.push(Place { list: lists.size, from: 0, to: bytes.size })
    lists.push(bytes)
  }

  Image { shape, sections: Sections.new(lists, places) }
}

pub fn draft(text: [u8]) -> Draft {
  if text.size > vocabulary.max_text_bytes { fail Problem.too_long }
  Draft.of(numbering.number_in_parts(text, 4, 0))
}

pub fn learn(text: [u8]) -> Image { draft(text).finish() }

// A model's file is made in pieces, so that some can be written while others are sorted.
pub type Piece = text | shard(Int)

pub type Made { piece: Piece, bytes: List<u8> }

// The largest shards come first, so that no core is left with one at the end.
pub fn Draft.pieces(self) -> List<Piece> {
  sizes = List.filled_by(@dealt.shape.shard_count(), index => (-@dealt.shard_size(index), index))
  [Piece.text].list() + sizes.sorted().map(((_, index)) => Piece.shard(index))
}

pub fn Draft.make(self, piece: Piece) -> Made {
  Made { piece, bytes: if piece is :shard(index) { @shard(index) } else { [] } }
}

pub fn Draft.empty_index(self) -> Index { Index { shape: @dealt.shape, entries: [] } }

// The file is what this passes to `add` for each of the pieces in order, and then the index's
// trailer.
pub fn Draft.write<E>(self, made: Made, edit index: Index, add: fn([u8]) fails E) {
  match made.piece {
    :shard(number) => index.write(first_shard_slot(index.shape) + number, made.bytes, add)
    :text => {
      add(archive.header)
      index.write(0, @vocabulary, add)
      for page in 0..index.shape.text.page_count() {
        (from, to) = index.shape.text.page_range(page)
        index.write(1 + page, @dealt.whole[from..to], add)
      }
    }
  }
}

pub fn Draft.save<E>(self, add: fn([u8]) fails E) {
  var index = @empty_index()
  for made in parallel.map(@pieces(), piece => @make(piece)) { @write(made, edit index, add) }
  add(index.trailer())
}

pub fn load(file: [u8]) -> Image {
  tested claim never panics

  if file.starts_with(archive.header) {
    return read(InMemory { file }, 1) catch io.Error(_) { panic("memory can always be read") }
  }

  rest = file.strip_prefix(archive.signature) else fail Problem.not_a_model
  upgrade(first_format.load(rest) catch Damaged(_) { fail Problem.damaged })
}

// Loads a file that starts with `archive.header`, on up to this many cores.
pub fn read<S: Source>(source: S, core_count: Int) -> Image fails io.Error | Problem {
  require core_count > 0

  // Those two only pass on a stop from another core, as when memory runs out.
  claim never panics except [serving.stop_caller, runtime.give_up]

  contents = archive.read_index(source) catch Damaged(_) { fail Problem.damaged }
  shape = contents.index.shape
  if contents.index.entries.size != slot_count(shape) { fail Problem.damaged }
  sections = contents.read(
    source,
    core_count,
    (slot, section) => is_sound(shape, slot, section),
  ) catch Damaged(_) {
    fail Problem.damaged
  }

  if not has_every_position(shape, sections) { fail Problem.damaged }
  Image { shape, sections }
}

fn has_every_position(shape: Shape, sections: Sections) -> Bool {
  proved require sections.count() == slot_count(shape)
  proved require every slot in 0..sections.count() { is_sound(shape, slot, sections.at(slot)) }

  var left: Int = shape.text.size
  for slot in first_shard_slot(shape)..slot_count(shape) {
    left -= shard.size_of(sections.at(slot))
    if left < 0 { return false }
  }

  left == 0
}

fn is_sound(shape: Shape, slot: Size, section: [u8]) -> Bool {
  claim never panics
  claim terminates

  index = slot - first_shard_slot(shape)
  if slot == 0 {
    return vocabulary.is_vocabulary(shape.text.word_limit, section)
  }

  if index < 0 { return shape.text.is_page(slot - 1, section) }
  index < shape.shard_count() and shard.is_shard(shape, index, section)
}

fn upgrade(old_model: first_format.Model) -> Image {
  (words, text) = (old_model.vocabulary, old_model.trie.text)
  dealt = sorting.deal(Shape.of(text.size, words.word_count()), (from, edit into) => {
    for index, edit number in into { number = text.at(from + index) }
  })

  Draft { vocabulary: vocabulary.encode(words.starts.list(), words.letters), dealt }.finish()
}
