import ./sample

const verse =
  "To every thing there is a season, a time to be born, and a time to die; a time to plant"

test "a model counts phrases" {
  model = learn(verse)
  expect model.count("a") == 4 and model.count("a  time\nto") == 3
  expect model.count(verse) == 1
  expect model.count("time a") == 0 and model.count("a time to juggle") == 0
}

test "a text needs a word" {
  expect learn(" \n") fails Problem.no_words
  expect learn("Amen").count("Amen") == 1
}

test "a saved model loads as it was" (text: List<u8>) {
  model = learn(concat([text, " ", verse]))
  expect load(save(model)) == model
}

test "other files are refused" {
  expect load("") fails Problem.not_a_model
  expect load(verse) fails Problem.not_a_model
}

test "a model that's cut short, extended or has any bit flipped is refused" {
  file = save(learn(verse))
  expect load(file + [0]) fails Problem.damaged
  for at in signature.size..file.size {
    expect load(file[..at]) fails Problem.damaged
    for bit in 0..8 {
      var flipped = copy file
      flipped[at] ^= u8(1) << bit
      expect load(flipped) fails Problem.damaged
    }
  }
}

// Walks to every context of the verse, and spells all that follows it.
fn use_all_of(model: Model) {
  _ = model.trie.summarize()
  numbers = model.numbers(verse)
  for end in 0..=numbers.size {
    expect model.trie.count(numbers[..end]) >= 0
    context = model.trie.longest_context(numbers[..end])
    expect context.count > 0
    for occurrence in 0..context.count {
      expect model.vocabulary.spelling(model.trie.follower(context, occurrence)).size > 0
    }
  }
}

test "a forged model with the right checksum is either refused or safe to use" {
  body = bytes.encode(learn(verse))
  for at in 0..body.size {
    for bit in 0..8 {
      var forged = copy body
      forged[at] ^= u8(1) << bit
      model = load(seal(forged)) catch problem {
        expect problem == :damaged
        continue
      }

      use_all_of(model)
    }
  }
}

test "every phrase of up to 13 words in a longer text has the count that a plain scan finds" {
  text = sample.text(3000, 1)
  words = text.words().map(word => word.utf8_lossy())
  var counts = Map<Text, Int>()
  for end in 1..=words.size {
    for length in 1..=min(end, 13) { counts.increment(words[end - length..end].join(" ")) }
  }

  model = learn(text)
  for phrase, count in counts { expect model.count(phrase) == count }
}
