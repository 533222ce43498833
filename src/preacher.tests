import ./archive
import ./batches { preach_batch }
import ./sample
import ./tries { followers }
import ./intake

fn preach_one(model: Model, plan: Plan, seed: u64, index: Int) -> Sermon {
  preach_batch(model, plan, seed, index, 1)[0]
}

// The plain version, which finds each context from the words alone.
fn plain_preach(model: Model, plan: Plan, seed: u64, index: Int) -> Sermon {
  var rng = random.stream(seed, index)
  var words = model.numbers(plan.opening), back_offs = 0
  (opening, given) = (number_opening(model, plan.opening), words.size)
  if given == 0 {
    words.push(model.trie.word_at(first_position(model, edit rng)))
  }

  while not is_finished(model, words[given..], plan.word_count) {
    memory = plan.memory_after(words.size - given)
    remembered = words.last_items(words_to_remember(memory, edit rng))
    context = model.trie.longest_context(remembered)
    back_offs += Int(context.length < remembered.size)
    words.push(followers(model.trie, context)[rng.below(context.count)])
  }

  Sermon { words: opening + words[given..], back_offs }
}

table Word | text: Str {
  woe      | "woe"
  unto     | "unto"
  you      | "you"
  amen     | "Amen."
}

type Words = List<Word> where it.size > 0
type WholeMemory = Int where 0 <= it <= 12

fn spelled(from: Model, plan: Plan, seed: u64) -> List<Text> {
  preach_one(from, plan, seed, 0).words.map(word => from.vocabulary.spelling(word).utf8_lossy())
}

// The plain version: every word that comes straight after the context.
fn scan_followers(text: [Text], context: [Text]) -> List<Text> {
  var followers = List<Text>()
  for at in context.size..text.size {
    if text[..at].ends_with(context) { followers.push(text[at]) }
  }

  followers
}

test "each word follows the longest context that a plain scan finds" (
  words: Words,
  memory: WholeMemory,
  seed: u64,
) {
  text = words.map(word => copy word.text)
  image = intake.learn(text.join(" "))
  learned = image.model()
  plan = Plan { memory: F64(memory), word_count: 30 }
  said = spelled(learned, plan, seed)

  var back_offs = 0
  for at in 1..said.size {
    var length = min(at, memory)
    while scan_followers(text, said[at - length..at]).is_empty() { length -= 1 }
    expect scan_followers(text, said[at - length..at]).has(said[at])
    back_offs += Int(length < min(at, memory))
  }

  expect preach_one(learned, plan, seed, 0).back_offs == back_offs
}

test "a word follows a context as often as it does in the text" {
  image = intake.learn("O woe O woe O joy O woe O")
  learned = image.model()
  said = spelled(learned, Plan { memory: 1.0, word_count: 8000 }, 1)
  expect 2900 <= said.count(word => word == "woe") <= 3175  // Three in four of 4,050.
}

test "a memory between two numbers is a mix of them" {
  var rng = random.new(1)
  lengths = List.filled_by(4000, _ => words_to_remember(2.25, edit rng))
  expect lengths.all(length => length is 2 | 3)
  expect 900 <= lengths.count(length => length == 3) <= 1100
}

test "a sermon is whole sentences, and as long as was asked" (seed: u64) {
  image = intake.learn("Woe unto you all. Weep and howl! Who shall stand?")
  learned = image.model()
  said = spelled(learned, Plan { memory: 1.0, word_count: 20 }, seed)
  expect ["Woe", "Weep", "Who"].has(said[0])
  expect said[19..].find_where(word => ["all.", "howl!", "stand?"].has(word)) == said.size - 20
}

test "a text with no sentences still gives a sermon that ends" {
  expect spelled(intake.learn("woe").model(), Plan { memory: 12.0, word_count: 5 }, 1).size == 105
}

test "a reloaded model preaches the same sermon" (memory: Memory, seed: u64) {
  image = intake.learn(sample.text(300, 1))
  learned = image.model()
  plan = Plan { memory, word_count: 50 }
  file = intake.draft(sample.text(300, 1)).save(archive.Buffer {}).file
  expect spelled(model.load(file).model(), plan, seed) == spelled(learned, plan, seed)
}

test "other seeds, and a seed's other sermons, differ" {
  image = intake.learn(sample.text(300, 1))
  learned = image.model()
  plan = Plan { memory: 1.0, word_count: 50 }
  expect preach_one(learned, plan, 1, 0) != preach_one(learned, plan, 2, 0)
  expect preach_one(learned, plan, 1, 0) != preach_one(learned, plan, 1, 1)
}

test ends_sentence {
  "Amen."    => true
  "thou?\")" => true
  "Repent!”" => true
  "Weep.’"   => true
  "saying,"  => false
  "3.16"     => false
  "\""       => false
}

// The rule in NOTES.md, read from left to right. A seed's sermons depend on it, so it can't change.
fn plain_ends_sentence(word: [u8]) -> Bool {
  for stop in 0..word.size {
    if word[stop] is not '.' | '!' | '?' { continue }
    var rest = stop + 1
    while word.get(rest) is some('"' | '\'' | ')' | ']' | '_') { rest += 1 }
    if ["", "”", "’"].any(quote => word[rest..] == quote.bytes) { return true }
  }

  false
}

test "every word of up to five letters, stops and closers ends a sentence just as the rule says" {
  characters = `a.!?"')]_”’`.char_list()
  var words: List<Text> = [""]
  for _ in 0..5 {
    words = words.flat_map(word => characters.map(character => "{word}{character}"))
    for word in words {
      expect (word, ends_sentence(word)) == (word, plain_ends_sentence(word))
    }
  }
}

test "no other byte or character is a stop or a closer" {
  (before, after) =
    each(("Amen", ""), ("Amen.", ""), ("Amen.", ")"), ("Amen.", "”"), ("Amen.’", ""))
  var others = List.filled_by(256, byte => [u8(byte)].list())
  for code in 0x80..0x10000 {
    if Char.of(u32(code)) is some(character) { others.push(copy "{character}".bytes) }
  }

  for other in others {
    word = concat([before, other, after])
    expect (word, ends_sentence(word)) == (word, plain_ends_sentence(word))
  }
}

test "a stop can have any number of closers" {
  expect ends_sentence("Amen.{`"')]_`.repeat(100)}{each("", "”", "’")}")
}

test "a drifting memory grows evenly, and then stays" {
  plan = Plan { memory: 6.0, word_count: 100, drifts: true }
  expect [0, 25, 50, 100, 150].map(said => plan.memory_after(said)) == [0.0, 1.5, 3.0, 6.0, 6.0]
  expect Plan { ..plan, drifts: false }.memory_after(25) == 6.0
}

test "sermons that are drawn side by side are the plain ones" (
  memory: Memory,
  drifts: Bool,
  has_opening: Bool,
  seed: u64,
) {
  var rng = random.new(seed)
  words = List.filled_by(1 + rng.below(600), _ => {
    if rng.chance(0.8) { "woe" } else { "{rng.below(9)}." }
  })

  image = intake.learn(words.join(" "))
  opening = if has_opening { "3. weal woe" } else { "" }
  plan = Plan { memory, drifts, opening: opening.bytes.list(), word_count: 1 + rng.below(30) }
  expect preach_batch(image.model(), plan, seed, 5, 3)
    == List.filled_by(3, id => plain_preach(image.model(), plan, seed, 5 + id))
}

test "sermons from the sample are the plain ones, in every lane" {
  image = intake.learn(sample.text(3000, 1))
  plan = Plan { memory: each(1.0, 2.5, 12.0), word_count: 30 }
  expect preach_batch(image.model(), plan, 1, 0, max_lanes)
    == List.filled_by(max_lanes, id => plain_preach(image.model(), plan, 1, id))
}

test "sermons from a text that has several shards and pages are the plain ones" {
  set_time_limit(120s)

  image = intake.learn(sample.text(70_000, 1))
  expect image.shape.shard_count() > 1 and image.shape.text.page_count() > 1
  for memory in [1.0, 2.5, 12.0] {
    plan = Plan { memory, word_count: 30 }
    expect preach_batch(image.model(), plan, 1, 0, 8)
      == List.filled_by(8, id => plain_preach(image.model(), plan, 1, id))
  }
}

// It has no sentences, and each context occurs once.
fn numbers_up_to(end: Int) -> Text { List.filled_by(end, number => "{number}").join(" ") }

test "a quotation can go on for hundreds of words" {
  plan = Plan { memory: 12.0, word_count: 400, opening: "0".bytes.list() }
  expect spelled(intake.learn(numbers_up_to(600)).model(), plan, 1).join(" ") == numbers_up_to(501)
}

test "a sermon goes back at most 100 words for the start of a sentence" (seed: u64) {
  opened_at = random.stream(seed, 0).below(600)
  said =
    spelled(intake.learn(numbers_up_to(600)).model(), Plan { memory: 1.0, word_count: 1 }, seed)
  expect said[0] == "{max(opened_at - 100, 0)}"
}

// The words that can't come next, by their spellings.
fn scan_barred(text: [Text], said: [Text], max_quote: Int) -> Set<Text> {
  if said.size < max_quote { return Set() }
  run = said.last_items(max_quote)
  Set.of(scan_followers(text, run) + scan_followers(said, run))
}

// The plain version with a limit, which scans the text for the words that are left. A seed's
// sermons depend on how it uses its random numbers, so that can't change.
fn plain_limited(model: Model, text: [Text], plan: Plan, seed: u64, index: Int) -> Sermon {
  max_quote = plan.max_quote else panic("the plan has a limit")
  var rng = random.stream(seed, index)
  var words = model.numbers(plan.opening), back_offs = 0
  var said = plan.opening.words().map(word => word.utf8_lossy())
  (opening, given) = (number_opening(model, plan.opening), words.size)
  if given == 0 {
    said.push(text[first_position(model, edit rng)])
    words.push(model.vocabulary.number(said[0]))
  }

  while not is_finished(model, words[given..], plan.word_count) {
    remembered = min(words_to_remember(plan.memory_after(said.size - given), edit rng), said.size)
    barred = scan_barred(text, said, max_quote)
    var length = remembered + 1, left = List<u32>()
    while left.is_empty() {
      if length == 0 {
        return Sermon { words: opening + words[given..], back_offs, is_cut_short: true }
      }

      length -= 1
      unbarred = scan_followers(text, said.last_items(length)).filter(word => not barred.has(word))
      left = unbarred.map(word => model.vocabulary.number(word)).sorted()
    }

    usual = followers(model.trie, model.trie.longest_context(words.last_items(remembered)))
    var word = usual[rng.below(usual.size)]
    if not left.has(word) { word = left[rng.below(left.size)] }
    back_offs += Int(length < remembered)
    words.push(word)
    said.push(model.vocabulary.spelling(word).utf8_lossy())
  }

  Sermon { words: opening + words[given..], back_offs }
}

// One word is most of it, and sometimes all.
fn repetitive_text(edit rng: random.Rng) -> List<Text> {
  (share, others) = ([0.3, 0.8, 0.97][rng.below(3)], 1 + rng.below(9))
  List.filled_by(1 + rng.below([10, 300][rng.below(2)]), _ => {
    if rng.chance(share) { "woe" } else { "{rng.below(others)}." }
  })
}

test "sermons with a limit are the plain ones" (max_quote: MaxQuote, drifts: Bool, seed: u64) {
  var rng = random.new(seed)
  text = repetitive_text(edit rng)
  image = intake.learn(text.join(" "))
  opening = List.filled_by(rng.below(2) * rng.below(20), _ => {
    ["woe", "woe", "woe", "0.", "Gog", "Magog"][rng.below(6)]
  })

  plan = Plan {
    memory: F64(rng.below(25)) / 2.0,
    word_count: 1 + rng.below(40),
    opening: opening.join(" ").into_bytes(),
    drifts,
    max_quote,
  }

  expect preach_batch(image.model(), plan, seed, 5, 3)
    == List.filled_by(3, id => plain_limited(image.model(), text, plan, seed, 5 + id))
}

test "sermons with a limit are the plain ones, from a text that has several shards and pages" {
  set_time_limit(120s)

  text = sample.text(70_000, 1).words().map(word => word.utf8_lossy())
  image = intake.learn(text.join(" "))
  for (memory, max_quote) in [(2.0, 1), (1.5, 2), (12.0, 7)] {
    plan = Plan { memory, max_quote, word_count: 12 }
    expect preach_one(image.model(), plan, 1, 0) == plain_limited(image.model(), text, plan, 1, 0)
  }
}

test "a limit changes nothing before a sermon's first barred word" (
  memory: Memory,
  max_quote: MaxQuote,
  seed: u64,
) {
  text = sample.text(300, 1).words().map(word => word.utf8_lossy())
  image = intake.learn(text.join(" "))
  learned = image.model()
  plan = Plan { memory, word_count: 20, drifts: true }
  for index, limited in preach_batch(learned, Plan { ..plan, max_quote }, seed, 0, 3) {
    free = preach_one(learned, plan, seed, index)
    said = free.words.map(word => learned.vocabulary.spelling(word).utf8_lossy())
    barred = List.filled_by(said.size, at => scan_barred(text, said[..at], max_quote).has(said[at]))
    if barred.find(true) is some(at) {
      expect limited.words[..at] == free.words[..at] and limited.words[at] != free.words[at]
    } else {
      expect limited == free
    }
  }
}
