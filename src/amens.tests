import random
import ./intake

// The text needn't have the opening's words. Returns the words that are left after it.
fn trimmed_for(text: Str, opening: Str, drawn: Str, max_quote: MaxQuote?) -> Text {
  image = intake.learn(text)
  learned = image.model()
  given = opening.bytes.words().list()
  words = limit.number_opening(learned, opening) + learned.numbers(drawn)
  var followers = Followers()
  Trimmed { words: left, kept } = trim(learned, given, words, max_quote, edit followers)
  expect kept == left.size - trim_all(learned.vocabulary, given, left).size
  expect left.starts_with(words[..given.size])
  left[given.size..].map(word => learned.vocabulary.spelling(word)).join(" ").utf8_lossy()
}

fn trimmed(opening: Str, drawn: Str) -> Text { trimmed_for(drawn, opening, drawn, none) }

// The text has the sermon's words, but none of its phrases except for those in `quotable`.
fn limited(max_quote: MaxQuote, quotable: Str, drawn: Str, opening: Str = "") -> Text {
  trimmed_for("{drawn.words().list().join(" - ")} - {quotable}", opening, drawn, max_quote)
}

test "an Amen that's a sentence by itself is trimmed, wherever it is" {
  expect trimmed("", "Amen. Lo! Amen. Amen. (Sit.) Amen. Why?” Amen.") == "Lo! (Sit.) Why?”"
  expect trimmed("", "Amen. Amen.") == ""
}

test "an Amen that finishes a longer sentence stays, though the next one doesn't" {
  expect trimmed("", "Let the people say, Amen. Amen.") == "Let the people say, Amen."
  expect trimmed("", "Cry ‘Repent.’” Amen.") == "Cry ‘Repent.’” Amen."
}

test "an Amen that's spelled any other way stays" {
  words = "Amen! amen. AMEN. Amen.” Amen.. (Amen.) Amen"
  expect trimmed("", words) == words
}

test "an opening's Amens aren't stray, and nor is one that finishes a sentence" {
  expect trimmed("", "Amen. Say, Amen. Amen. Amen. Sit. Amen.") == "Say, Amen. Sit."
  expect trimmed("Amen.", "Say, Amen. Amen. Amen. Sit. Amen.") == "Say, Amen. Sit."
}

test "an opening stays, and its last word decides the first that's drawn" {
  expect trimmed("Amen. Lo. Amen.", "Amen. Weep.") == "Weep."
  expect trimmed("Cheesemakers!", "Amen. Weep.") == "Weep."
  expect trimmed("Lo. Cheesemakers,", "Amen. Weep.") == "Amen. Weep."
}

test "the count of those that stay leaves out an opening's Amens, and those that finish a sentence" {
  // The limit needs all three stray ones, since the text has each phrase that trimming one would
  // make.
  image = intake.learn("Amen. Say, - Sit. Rise. - Rise. Go. - Go. Weep.")
  learned = image.model()
  drawn = "Amen. Say, Amen. Sit. Amen. Rise. Amen. Go. Amen. Weep."
  var followers = Followers()
  words = learned.numbers(drawn)
  expect trim(learned, ["Amen.".bytes, "Say,".bytes], words, 1, edit followers)
    == Trimmed { words, kept: 3 }
}

test "an Amen stays if it's all that stops a quotation, and the others still go" {
  expect limited(1, "Sit. Rise.", "Amen. Sit. Amen. Rise. Amen. Go.") == "Sit. Amen. Rise. Go."
  expect limited(2, "Sit. Rise.", "Sit. Amen. Rise. Amen. Go.") == "Sit. Rise. Go."
  expect limited(2, "Sit. Rise. Go.", "Sit. Amen. Rise. Amen. Go.") == "Sit. Rise. Amen. Go."
}

test "an Amen stays if it's all that stops a repetition, whichever of the two it's in" {
  expect limited(1, "", "Sit. Rise. Sit. Amen. Rise.") == "Sit. Rise. Sit. Amen. Rise."
  expect limited(1, "", "Sit. Amen. Rise. Sit. Rise.") == "Sit. Amen. Rise. Sit. Rise."
  expect limited(1, "", "Amen. Rise.", "Sit. Rise. Sit.") == "Amen. Rise."
  expect limited(2, "", "Woe! Woe! Amen. Woe! Woe!") == "Woe! Woe! Amen. Woe! Woe!"
}

test "no Amen stays for what only the opening quotes or repeats" {
  expect limited(1, "Sit. Rise.", "Amen. Go.", "Sit. Rise. Sit. Rise.") == "Go."
}

test "Amens that can only go together do" {
  quotable = "Sit. Rise. Amen. - Amen. Rise. Go."
  expect limited(2, quotable, "Sit. Amen. Rise. Amen. Go.") == "Sit. Rise. Go."
  expect limited(2, "Sit. Amen. Rise. - Go. Go. Go.", "Sit. Amen. Amen. Rise. Go. Go. Amen. Go.")
    == "Sit. Rise. Go. Go. Amen. Go."
}

test "of several Amens in a row, only as many stay as have to" {
  expect limited(1, "Sit. Rise.", "Sit. Amen. Amen. Rise.") == "Sit. Amen. Rise."
}

test "an Amen goes once a later one is out of its way" {
  expect limited(2, "Sit. Rise. Amen. - Go. Go. Go.", "Sit. Amen. Rise. Amen. Go. Go. Amen. Go.")
    == "Sit. Rise. Go. Go. Amen. Go."
}

fn places_in(words: [Str]) -> List<Int> { List.filled_by(words.size, at => at) }

fn has_phrase(words: [Str], phrase: [Str]) -> Bool {
  places_in(words).any(at => words[at..].starts_with(phrase))
}

fn plain_allows(text: [Str], words: [Str], given: Int, max_quote: Int) -> Bool {
  for at in max(given, max_quote)..words.size {
    phrase = words[at - max_quote..at + 1]
    if has_phrase(text, phrase) or has_phrase(words[..at], phrase) { return false }
  }

  true
}

fn plain_strays(words: [Str], given: Int) -> List<Int> {
  places_in(words).filter(at => {
    at >= given and words[at] == "Amen." and (at == 0 or words[at - 1].ends_with("."))
  })
}

fn without(words: [Str], places: [Int]) -> List<Str> {
  places_in(words).filter(at => not places.has(at)).map(at => words[at])
}

// The sermon is any that keeps to its limit. With so few words, trimming it often wouldn't.
test "trimming keeps to the limit, and only leaves an Amen that it needs" (seed: u64) {
  var rng = random.new(seed)
  choices = ["Amen.", "Amen.", "Sit.", "Rise.", "say,"]
  max_quote = 1 + rng.below(1 + rng.below(12))
  text = choices[1..].list()
    + List.filled_by(rng.below(4 << (max_quote / 2)), _ => choices[rng.below(5)])
  var words = List.filled_by(rng.below(2) * rng.below(5), _ => choices[rng.below(5)])
  given = words.size
  for _ in 0..rng.below(60) {
    words.push(choices[rng.below(5)])
    if not plain_allows(text, words, given, max_quote) { _ = words.pop() }
  }

  (opening, drawn) = (words[..given].join(" "), words[given..].join(" "))
  printed = "{opening} {trimmed_for(text.join(" "), opening, drawn, max_quote)}"
  left = printed.words().list()
  expect plain_allows(text, left, given, max_quote)

  (all_trimmed, strays) = (without(words, plain_strays(words, given)), plain_strays(left, given))
  expect without(left, strays) == all_trimmed
  expect strays.is_empty() == plain_allows(text, all_trimmed, given, max_quote)
  expect not strays.any(at => plain_allows(text, without(left, [at]), given, max_quote))
}
