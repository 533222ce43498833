test "the numbers spell the text's words again" (text: List<u8>) {
  (vocabulary, numbers) = number_words(text)
  expect numbers.map(number => vocabulary.spelling(number)) == text.words().list()
  expect text.words().map(word => vocabulary.number(word)) == numbers
}

test "capitals and punctuation are part of a word, and spaces aren't" {
  (vocabulary, numbers) = number_words("  Amen amen,\r\n\tamen Amen\n")
  expect vocabulary.word_count() == 3
  expect numbers.size == 4 and numbers[0] == numbers[3]
}

test "a word that the text lacks has a number of its own" {
  (vocabulary, _) = number_words("woe unto you")
  expect vocabulary.number("weal") == 3
  expect vocabulary.number("") == 3
}

test "words that come first in the text and the alphabet are still spread evenly" {
  text = List.filled_by(4000, i => "w{i.zero_pad(4)}").join(" ")
  (_, numbers) = number_words(text)
  for quarter in 0..4 {
    expect 70 <= numbers[..400].count(number => number / 1000 == quarter) <= 130
  }
}

test "the hash is the one that saved models were numbered by" {
  expect hash("a") == 0xd24e_c4f1_a98c_6e5b
}
