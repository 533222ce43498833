import ./limit
import ./model

// The sermon's first words are its opening, and the text has just the others.
fn trimmed(opening: Str, drawn: Str) -> Text {
  image = model.learn(drawn)
  source = image.model()
  given = opening.bytes.words().list()
  words = limit.number_opening(source, opening) + source.numbers(drawn)
  left = trim(source.vocabulary, given, words)
  expect left.starts_with(words[..given.size])
  left[given.size..].map(word => source.vocabulary.spelling(word)).join(" ").utf8_lossy()
}

test "an Amen that's a sentence by itself is trimmed, wherever it is" {
  expect trimmed("", "Amen. Lo! Amen. Amen. (Sit.) Amen. Why?” Amen.") == "Lo! (Sit.) Why?”"
  expect trimmed("", "Amen. Amen.") == ""
}

test "one that finishes a longer sentence stays, though the next one doesn't" {
  expect trimmed("", "Let the people say, Amen. Amen.") == "Let the people say, Amen."
  expect trimmed("", "Cry ‘Repent.’” Amen.") == "Cry ‘Repent.’” Amen."
}

test "so does any other spelling" {
  words = "Amen! amen. AMEN. Amen.” Amen.. (Amen.) Amen"
  expect trimmed("", words) == words
}

test "an opening stays, and its last word decides the first that's drawn" {
  expect trimmed("Amen. Lo. Amen.", "Amen. Weep.") == "Weep."
  expect trimmed("Cheesemakers!", "Amen. Weep.") == "Weep."
  expect trimmed("Lo. Cheesemakers,", "Amen. Weep.") == "Amen. Weep."
}
