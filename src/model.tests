import crc
import random
import ./archive { Buffer }
import ./book
import ./preacher { Plan }
import ./sample
import ./tries { followers }
import ./intake

const verse =
  "To every thing there is a season, a time to be born, and a time to die; a time to plant"

// The verse's model, as the first release saved it.
const first_file: [u8] = embed "kept/verse.first.model"

fn saved(text: [u8]) -> List<u8> { intake.draft(text).save(Buffer {}).file }

// A file with the right checksums, whatever the sections are.
fn forged_file(shape: Shape, forged: [[u8]]) -> List<u8> {
  var writer = archive.start(Buffer {}, shape)
  for slot, section in forged { writer.add(slot, section) }
  writer.finish().file
}

test "a model counts phrases" {
  image = intake.learn(verse)
  model = image.model()
  expect model.count("a") == 4 and model.count("a  time\nto") == 3
  expect model.count(verse) == 1
  expect model.count("time a") == 0 and model.count("a time to juggle") == 0
}

test "a text needs a word" {
  expect intake.learn(" \n") fails Problem.no_words
  expect intake.learn("Amen").model().count("Amen") == 1
}

test "a saved model loads as it was" (text: List<u8>) {
  // The space keeps any bytes from being refused as a start.
  whole = concat([" ", text, " ", verse])
  image = intake.learn(whole)
  loaded = load(saved(whole))
  expect loaded.shape == image.shape and loaded.sections.list() == image.sections.list()
}

test "a model that the first release saved loads as its text would be learned now" {
  expect load(first_file) == intake.learn(verse)
}

test "a file that isn't a model is refused" {
  expect load("") fails Problem.not_a_model
  expect load(verse) fails Problem.not_a_model
}

test "a model that's cut short, extended or has any bit flipped is refused" {
  file = each(saved(verse), first_file.list())
  expect load(file + [0]) fails Problem.damaged
  for at in archive.signature.size..file.size {
    expect load(file[..at]) fails Problem.damaged
    for bit in 0..8 {
      var flipped = copy file
      flipped[at] ^= u8(1) << bit
      expect load(flipped) fails Problem.damaged
    }
  }
}

// Preaches on a phrase, walks to its every context, and spells all that follows each.
fn use_all_of(model: Model, phrase: Str) {
  _ = model.trie.summarize()
  plan = Plan { memory: 4.0, word_count: 9, opening: phrase.bytes.list() }
  request = book.Request { plan, sermon_count: 1, seed: 1, marks_quotes: true }
  _ = book.write(model, request, 1, _ => {})
  _ = book.write(model, book.Request { ..request, plan: Plan { ..plan, max_quote: 3 } }, 1, _ => {})
  numbers = model.numbers(phrase)
  for end in 0..=numbers.size {
    expect model.trie.count(numbers[..end]) >= 0
    context = model.trie.longest_context(numbers[..end])
    expect context.count > 0
    for word in followers(model.trie, context) { expect model.vocabulary.spelling(word).size > 0 }
  }
}

fn expect_refused_or_safe(file: [u8], phrase: Str) {
  is_current = file.starts_with(archive.header)
  image = load(file) catch Problem(problem) {
    expect problem == :damaged
    if is_current { expect read(InMemory { file }, 3) fails Problem.damaged }
    return
  }

  if is_current {
    expect read(InMemory { file }, 3).sections.list() == image.sections.list()
  }

  use_all_of(image.model(), phrase)
}

fn for_each_flip(bytes: [u8], check: fn([u8])) {
  var forged = copy bytes
  for bit in 0..8 * bytes.size {
    forged[bit / 8] ^= u8(1) << (bit % 8)
    check(forged)
    forged[bit / 8] ^= u8(1) << (bit % 8)
  }
}

test "a forged model with the right checksums is either refused or safe to use" {
  set_time_limit(120s)

  // The second has contexts that are too common for a leaf.
  (text, phrase) = each((copy verse, copy verse), ("woe ".repeat(66) + "to you", "to woe woe woe"))
  image = intake.learn(text)
  for slot, section in image.sections.list() {
    for_each_flip(section, forged => {
      var sections = image.sections.list()
      sections[slot] = forged
      expect_refused_or_safe(forged_file(image.shape, sections), phrase)
    })
  }
}

test "a forged model is refused if a section is short, missing or from a shorter text" {
  (image, longer) = (intake.learn("woe to you"), intake.learn("woe woe to you"))
  sections = image.sections.list()
  expect load(forged_file(image.shape, sections[..2])) fails Problem.damaged
  for slot, section in sections {
    for size in 0..section.size {
      var forged = copy sections
      forged[slot] = section[..size]
      expect load(forged_file(image.shape, forged)) fails Problem.damaged
    }
  }

  expect load(
    forged_file(longer.shape, longer.sections.list()[..2].list() + [sections[2]])
  ) fails Problem.damaged
}

test "a model with a forged index is either refused or safe to use" {
  file = saved(verse)
  (end, size) = (file.size - 8, file.load_le32(file.size - 8))
  for_each_flip(file[end - size..end], forged => {
    checksum = crc.crc32(0, forged).le_bytes()
    expect_refused_or_safe(concat([file[..end - size], forged, size.le_bytes(), checksum]), verse)
  })
}

test "a forged model in the first format is either refused or safe to use" {
  set_time_limit(120s)

  for_each_flip(first_file[archive.signature.size..first_file.size - 4], forged => {
    file = concat([archive.signature, forged, crc.crc32(0, forged).le_bytes()])
    expect_refused_or_safe(file, verse)
  })
}

test "every phrase of up to 13 words in a longer text has the count that a plain scan finds" {
  text = sample.text(3000, 1)
  words = text.words().map(word => word.utf8_lossy())
  var counts = Map<Text, Int>()
  for end in 1..=words.size {
    for length in 1..=min(end, 13) { counts.increment(words[end - length..end].join(" ")) }
  }

  image = intake.learn(text)
  model = image.model()
  for phrase, count in counts { expect model.count(phrase) == count }
}

// The proofs are about calls that return, so this shows that these do.
test "a phrase has its count before saving and after loading" (seed: u64, part_count: u8) {
  var rng = random.new(seed)
  words =
    List.filled_by(1 + rng.below(300), _ => if rng.chance(0.8) { "woe" } else { "{rng.below(9)}" })
  phrase = words[rng.below(words.size)..].first_items(1 + rng.below(14))
  scanned = List.filled_by(words.size, at => words[at..].starts_with(phrase)).count(each => each)
  parts = numbering.number_text(words.join(" "), 1 + part_count % 5, seed)
  expect counts_match_a_scan(parts, each(1, 3), phrase.join(" ")) == (scanned, scanned)
}

// Its shard has nodes on every level.
const kept_file: [u8] = embed "kept/preaching.second.model"

test "a shard whose nodes are forged in several places is either refused or safe to use" (
  seed: u64,
) {
  var rng = random.new(seed)
  image = load(kept_file)
  var forged = copy image.sections.at(2)
  (size, node_count) = (forged.load_le32(0), forged.load_le32(4))
  for _ in 0..1 + rng.below(6) {
    // The last nodes are the deep ones. A number that's only a little off is the likeliest to pass.
    node = if rng.chance(0.7) { node_count - 1 - rng.below(80) } else { rng.below(node_count) }
    at = 8 + if rng.chance(0.3) { 4 * node } else { 4 * node_count + 8 * node + 4 * rng.below(2) }
    near = forged.load_le32(at) +% u32.wrap(rng.below(81) - 40)
    forged.store_le32(at, if rng.chance(0.7) { near } else { u32(rng.below(size)) })
  }

  file = forged_file(image.shape, [image.sections.at(0), image.sections.at(1), forged])
  expect_refused_or_safe(file, "{"Woe, ".repeat(13)}The rod of the Lord is upon you.")
}
