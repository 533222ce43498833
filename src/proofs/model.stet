part of model

proof fn same_sections_have_same_positions(a: Sections, b: Sections, first_slot: Int, end: Int) {
  require a.count() == b.count(), every slot in 0..a.count() { a.at(slot) == b.at(slot) }

  about positions_in(a, first_slot, end), positions_in(b, first_slot, end)
  claim positions_in(a, first_slot, end) == positions_in(b, first_slot, end)
}

// Saves the model of some parts, and loads it on this many cores. Returns the model as it was
// learned, and as it was loaded.
pub fn reloads(take parts: List<Part>, core_count: Int) -> (Image, Image) fails io.Error | Problem {
  require core_count > 0
  spec words = numbering.spelled(old parts, (old parts).size)

  claim if fails Problem(_) { words.size == 0 }
  claim if succeeds {
    result.1.is_same(result.0) and result.0.is_of(words) and result.1.is_of(words)
  }

  made = Draft.of(parts)
  file = made.save(archive.Buffer {}).file
  spec draft = made
  learned = made.finish()
  proof finished_is_right(draft, learned, words)
  prove any index: Index { learned.is_saved_as(file, index) }
  loaded = if core_count == 1 { load(file) } else { read(InMemory { file }, core_count) }
  prove loaded.sections.list() == learned.sections.list()
  (learned, loaded)
}

// From a text to a count, as the commands `learn` and `count` do it. Returns the count before the
// model is saved, and after it's loaded.
pub fn counts_match_a_scan(take parts: List<Part>, core_count: Int, phrase: [u8]) -> (Int, Int)
    fails io.Error | Problem {
  require core_count > 0
  spec scanned = plain.count(numbering.spelled(old parts, (old parts).size), phrase.word_list())

  claim if succeeds { result.0 == scanned and result.1 == scanned }

  (learned, loaded) = reloads(parts, core_count)
  (learned.model().count(phrase), loaded.model().count(phrase))
}

pub proof fn same_image_is_same_model(a: Image, b: Image) {
  require a.is_same(b)
  claim if a.model() returns first and b.model() returns second { identical(first, second) }

  prove a.sections.list() == b.sections.list()
}

// Whether the sections are the vocabulary, the pages and the shards of a text.
spec fn are_sections_for(shape: Shape, sections: [[u8]], text: [u32], words: [[u8]]) -> Bool {
  first_shard = first_shard_slot(shape)
  sections.size == slot_count(shape)
    and vocabulary.is_for(sections[0], shape.text.word_limit, text, words)
    and shape.text.are_pages(sections[1..first_shard], text)
    and every index, bytes in sections[first_shard..] {
      shard.is_shard_of(text, shape, index, bytes)
    }
}

pub spec fn Image.is_of(self, words: [[u8]]) -> Bool {
  any text: List<u32> { are_sections_for(@shape, @sections.list(), text, words) }
}

proof fn finished_is_right(draft: Draft, image: Image, words: [[u8]]) {
  require draft.is_of(words), draft.has_image(image)
  claim image.is_well_formed()
  claim are_sections_for(image.shape, image.sections.list(), draft.dealt.numbers, words)

  (shape, text, first_shard) = (image.shape, draft.dealt.numbers, first_shard_slot(image.shape))
  prove every page in 0..shape.text.page_count() {
    shape.text.is_page_of(page, image.sections.at(1 + page), text)
      and shape.text.is_well_formed_page(page, image.sections.at(1 + page))
  } by {
    pages.whole_has_page(shape.text, draft.dealt.whole, text, page)
    pages.page_is_well_formed(shape.text, page, image.sections.at(1 + page), text)
  }

  shards_have_positions(draft, image.sections, shape.shard_count())
  sorting.shards_follow(shape, 0)
  plain.tally_of_all_codes(text, shape.text.word_limit + 1, 0, text.size)
  prove shape.text.are_pages(image.sections.list()[1..first_shard], text)
}

proof fn shards_have_positions(draft: Draft, sections: Sections, count: Int) {
  spec shape = draft.dealt.shape
  spec text = draft.dealt.numbers

  require sections.count() == slot_count(shape), 0 <= count <= shape.shard_count()
  require every index in 0..count {
    draft.has_shard(index, sections.at(first_shard_slot(shape) + index))
  }

  decreases count

  claim positions_in(sections, first_shard_slot(shape), first_shard_slot(shape) + count)
    == plain.tally(text, 0, shape.first_code(count), 0, text.size)

  if count > 0 {
    shards_have_positions(draft, sections, count - 1)
    plain.tally_joins_codes(
      text,
      0,
      shape.first_code(count - 1),
      shape.first_code(count),
      0,
      text.size,
    )
  }
}

// Whether it's the word's number, or else the text lacks the word and no word has this number.
spec fn Model.is_number_of(self, word: [u8], number: u32) -> Bool {
  dictionary = @vocabulary.dictionary()
  if number < dictionary.size {
    dictionary[number] == word
  } else {
    not (vocabulary.are_in_order(dictionary) and dictionary.has(word))
  }
}

proof fn numbers_count_as_words(model: Model, numbers: [u32], phrase: [[u8]]) {
  require model.is_right(), numbers.size == phrase.size
  require every index, word in phrase { model.is_number_of(word, numbers[index]) }
  claim plain.count(model.trie.numbers(), numbers) == plain.count(model.words(), phrase)

  (text, words) = (model.trie.numbers(), model.words())
  vocabulary.words_in_order_differ(model.vocabulary.dictionary())

  prove every end in 0..text.size + 1 {
    plain.occurs_before(text, numbers, end) == plain.occurs_before(words, phrase, end)
  }
}
