// A word model, and the sections of bytes that it's made of, both in memory and in its file.
import parallel
import ./archive { Damaged, Index, Stretch }
import ./first_format
import ./numbering { Part }
import ./pages { Pages }
import ./shard
import ./sorting { Dealt, Shape }
import ./trie { Trie }
import ./vocabulary { Vocabulary }

pub data Model { vocabulary: Vocabulary, trie: Trie }

pub fn Model.numbers(self, phrase: [u8]) -> List<u32> {
  phrase.words().map(word => @vocabulary.number(word))
}

pub fn Model.count(self, phrase: [u8]) -> Int { @trie.count(@numbers(phrase)) }

pub table Problem | message: Str {
  no_words        | "the text has no words"
  too_long        | "the text is 4 GiB or more, which is too long for a model"
  not_a_model     | "it isn't a sermon model"
  damaged         | "the model is damaged"
}

// Owns a model's sections. The vocabulary has the first slot, the text's pages the next, and then
// come the trie's shards.
pub type Image { shape: Shape, lists: List<List<u8>>, places: List<Place> }

data Place { list: Int, from: Int, to: Int }

fn first_shard_slot(shape: Shape) -> Int { 1 + shape.text.page_count() }

fn Image.sections(self) -> List<[u8]> {
  @places.map(place => @lists[place.list][place.from..place.to])
}

pub fn Image.model(self) -> Model {
  sections = @sections()
  first_shard = first_shard_slot(@shape)
  Model {
    vocabulary: Vocabulary.new(@shape.text.word_limit, sections[0]),
    trie: Trie.new(
      @shape,
      Pages.new(@shape.text, sections[1..first_shard].list()),
      sections[first_shard..].list(),
    ),
  }
}

// A model whose shards are still to be sorted.
pub type Draft { vocabulary: List<u8>, dealt: Dealt }

pub fn Draft.of(take parts: List<Part>) -> Draft {
  (words, numbers) = vocabulary.join(parts)
  if numbers.size() == 0 { fail Problem.no_words }
  shape = Shape.of(numbers.size(), numbers.word_limit)
  Draft {
    vocabulary: words,
    dealt: sorting.deal(shape, (from, edit into) => numbers.read(from, edit into)),
  }
}

fn Draft.shard(self, index: Int) -> List<u8> {
  shard.encode(@dealt.shape, index, @dealt.sort(index), @dealt.text())
}

pub fn Draft.finish(take self) -> Image {
  shape = @dealt.shape
  shards = parallel.filled_by(shape.shard_count(), index => @shard(index))
  var places: List<Place> = [Place { list: 0, from: 0, to: @vocabulary.size }]
  for page in 0..shape.text.page_count() {
    (from, to) = shape.text.page_range(page)
    places.push(Place { list: 1, from, to })
  }

  var lists: List<List<u8>> = [take @vocabulary, (take @dealt).into_whole()]
  for bytes in take shards {
    places.push(Place { list: lists.size, from: 0, to: bytes.size })
    lists.push(bytes)
  }

  Image { shape, lists, places }
}

pub fn draft(text: [u8]) -> Draft {
  if text.size > vocabulary.max_text_bytes { fail Problem.too_long }
  Draft.of(numbering.number_in_parts(text, 4, 0))
}

pub fn learn(text: [u8]) -> Image { draft(text).finish() }

// A model's file is made in pieces, so that some can be written while others are sorted.
pub type Piece = text | shard(Int)

pub type Made { piece: Piece, bytes: List<u8> }

// The largest shards come first, so that no core is left with one at the end.
pub fn Draft.pieces(self) -> List<Piece> {
  sizes = List.filled_by(@dealt.shape.shard_count(), index => (-@dealt.shard_size(index), index))
  [Piece.text].list() + sizes.sorted().map(((_, index)) => Piece.shard(index))
}

pub fn Draft.make(self, piece: Piece) -> Made {
  Made { piece, bytes: if piece is :shard(index) { @shard(index) } else { [] } }
}

pub fn Draft.empty_index(self) -> Index { Index { shape: @dealt.shape, entries: [] } }

// The file is what this passes to `add` for each of the pieces in order, and then the index's
// trailer.
pub fn Draft.write<E>(self, made: Made, edit index: Index, add: fn([u8]) fails E) {
  match made.piece {
    :shard(number) => index.write(first_shard_slot(index.shape) + number, made.bytes, add)
    :text => {
      add(archive.header)
      index.write(0, @vocabulary, add)
      for page in 0..index.shape.text.page_count() {
        (from, to) = index.shape.text.page_range(page)
        index.write(1 + page, @dealt.whole[from..to], add)
      }
    }
  }
}

pub fn Draft.save<E>(self, add: fn([u8]) fails E) {
  var index = @empty_index()
  for made in parallel.map(@pieces(), piece => @make(piece)) { @write(made, edit index, add) }
  add(index.trailer())
}

pub fn load(file: [u8]) -> Image {
  tested claim never panics

  rest = file.strip_prefix(archive.signature) else fail Problem.not_a_model
  {
    if not file.starts_with(archive.header) { return upgrade(first_format.load(rest)) }
    index =
      archive.read_index(file.size, (at, edit into) => into.copy_from(file[at..][..into.size]))
    stretches = index.stretches(1)
    Image.of(index, stretches, stretches.map(stretch => {
      read_stretch(index.shape, stretch, (at, edit into) => into.copy_from(file[at..][..into.size]))
    }))
  } catch Damaged(_) {
    fail Problem.damaged
  }
}

// Sections that have been read and checked.
pub type Checked { sections: List<u8> }

pub fn read_stretch<E>(shape: Shape, stretch: Stretch, read: fn(Int, edit [u8]) fails E) -> Checked
    fails E | Damaged {
  Checked { sections: stretch.read(read, (slot, section) => is_sound(shape, slot, section)) }
}

fn is_sound(shape: Shape, slot: Size, section: [u8]) -> Bool {
  index = slot - first_shard_slot(shape)
  if slot == 0 {
    return vocabulary.is_vocabulary(shape.text.word_limit, section)
  }

  if index < 0 { return shape.text.is_page(slot - 1, section) }
  index < shape.shard_count() and shard.is_shard(shape, index, section)
}

// Takes what was read for each of the index's stretches.
pub fn Image.of(index: Index, stretches: [Stretch], take checked: List<Checked>) -> Image {
  first_shard = first_shard_slot(index.shape)
  if index.entries.size != first_shard + index.shape.shard_count() { fail Damaged {} }
  var places = List.filled(index.entries.size, Place { list: 0, from: 0, to: 0 })
  for list, stretch in stretches {
    var from = 0
    for entry in stretch.entries {
      places[entry.slot] = Place { list, from, to: from + entry.size }
      from += entry.size
    }
  }

  var image = Image { shape: index.shape, lists: [], places }
  for each in take checked { image.lists.push(take each.sections) }
  if image.sections()[first_shard..].sum(bytes => Int(shard.size_of(bytes)))
      != index.shape.text.size {
    fail Damaged {}
  }

  image
}

fn upgrade(old_model: first_format.Model) -> Image {
  (words, text) = (old_model.vocabulary, old_model.trie.text)
  dealt = sorting.deal(Shape.of(text.size, words.word_count()), (from, edit into) => {
    for index, edit number in into { number = text.at(from + index) }
  })

  Draft { vocabulary: vocabulary.encode(words.starts.list(), words.letters), dealt }.finish()
}
