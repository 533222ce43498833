import ./batches { preach_batch }
import ./preacher { Plan, Sermon }
import ./intake

fn spelled(from: Model, sermon: Sermon) -> List<Text> {
  sermon.words.map(word => from.vocabulary.spelling(word).utf8_lossy())
}

// How many of 6,400 sermons go on from the opening with each word.
fn next_words(text: Str, opening: Str, memory: F64, max_quote: MaxQuote) -> Map<Text, Int> {
  image = intake.learn(text)
  learned = image.model()
  plan = Plan { memory, max_quote, word_count: 1, opening: opening.bytes.list() }
  var seen = Map<Text, Int>()
  for batch in 0..100 {
    for sermon in preach_batch(learned, plan, 1, 64 * batch, 64) {
      word = sermon.words[opening.words().count()]
      seen.increment(learned.vocabulary.spelling(word).utf8_lossy())
    }
  }

  seen
}

test "an unbarred word is drawn as often as it follows the context" {
  // At 1, the first draw is unbarred half the time. At 2, it never is.
  text = "{"Lo, O doom. ".repeat(4)} O woe. O woe. O woe. O joy."
  seen = next_words(text, "Lo, O", each(1.0, 2.0), 2)
  expect seen.keys().sorted() == ["joy.", "woe."]
  expect 4650 <= seen["woe."] <= 4950
}

test "with no context left, an unbarred word is drawn as often as it's in the text" {
  seen = next_words("woe. joy. woe. woe. ruin. ruin. O doom.", "O ruin. O doom. O", 1.0, 1)
  expect seen.keys().sorted() == ["O", "joy.", "woe."]
  expect 3690 <= seen["woe."] <= 3990
}

test "an opening's words that the text lacks only repeat if they're spelled alike" {
  expect next_words("woe. joy.", "Gog woe. Magog", 1.0, 1).keys().sorted() == ["joy.", "woe."]
  expect next_words("woe. joy.", "Gog woe. Magog Gog", 1.0, 1).keys() == ["joy."]
}

test "a word that an opening has said twice after a run is only left out once" {
  seen = next_words("woe. joy. ruin.", "Gog woe. Gog woe. Gog", 1.0, 1)
  expect seen.keys().sorted() == ["joy.", "ruin."]
  expect 3050 <= seen["joy."] <= 3350
}

test "no sermon has a phrase over the limit twice, or once if the text has it" (
  memory: preacher.Memory,
  max_quote: MaxQuote,
  seed: u64,
) {
  var rng = random.new(seed)
  text = List.filled_by(1 + rng.below(400), _ => {
    if rng.chance(0.8) { "woe" } else { "{rng.below(4)}." }
  })

  image = intake.learn(text.join(" "))
  plan = Plan { memory, max_quote, word_count: 200 }
  for sermon in preach_batch(image.model(), plan, seed, 0, 2) {
    var phrases = Set<Text>()
    for end in max_quote + 1..=text.size {
      phrases.add(text[..end].last_items(max_quote + 1).join(" "))
    }

    said = spelled(image.model(), sermon)
    for end in max_quote + 1..=said.size {
      phrase = said[..end].last_items(max_quote + 1).join(" ")
      expect not phrases.has(phrase)
      phrases.add(phrase)
    }

    // And it only gives up if any word at all would make one.
    if sermon.is_cut_short {
      expect text.all(word => phrases.has("{said.last_items(max_quote).join(" ")} {word}"))
    } else {
      expect said.size >= 200
    }
  }
}
