import ./numbering

type Encoded { word_count: u32, bytes: List<u8> }

fn Encoded.open(self) -> Vocabulary { Vocabulary.new(@word_count, @bytes) }

fn number_words(text: [u8], part_count: Int = 3) -> (Encoded, List<u32>) {
  (bytes, numbers) = join(numbering.number_text(text, part_count, 0))
  expect is_vocabulary(numbers.word_limit, bytes)
  var list = List.filled(numbers.size(), u32(0))
  numbers.read(0, edit list)
  (Encoded { word_count: numbers.word_limit, bytes }, list)
}

// The plain version: the different words, in the order that they're numbered.
fn plain_words(text: [u8]) -> List<List<u8>> {
  Set.of(text.words().map(word => copy word)).keys().sorted_by(word => (hash(word), word[..]))
}

fn expect_plain_words(text: [u8], part_count: Int) {
  (encoded, numbers) = number_words(text, part_count)
  vocabulary = encoded.open()
  expect List.filled_by(vocabulary.word_count(), number => copy vocabulary.spelling(u32(number)))
    == plain_words(text)
  expect numbers.map(number => vocabulary.spelling(number)) == text.words().list()
}

test "words are in the order of their hashes, however many parts there were" (
  words: List<u8>,
  part_count: u8,
) {
  expect_plain_words(words.map(word => "{word % 40}").join(" "), Int(part_count % 9) + 1)
}

test "words whose hashes have the same first half are in the order of their hashes" {
  expect (hash("w159405") >> 32) == (hash("w161923") >> 32)
  expect_plain_words("w159405 woe w161923", 1)
  expect_plain_words("w161923 woe w159405", 1)
}

test "the numbers can be read from anywhere, even past those that 16 bits can hold" {
  text = List.filled_by(67_000, i => "{if i % 100 == 0 { 0 } else { i }}").join(" ")
  (bytes, numbers) = join(numbering.number_text(text, 1, 0))
  vocabulary = Vocabulary.new(numbers.word_limit, bytes)
  var some_numbers = [u32(0); 3]
  numbers.read(66_899, edit some_numbers)
  expect some_numbers.map(number => vocabulary.spelling(number).utf8_lossy())
    == ["66899", "0", "66901"]
}

test "the numbers spell the text's words again" (text: List<u8>) {
  (encoded, numbers) = number_words(text)
  vocabulary = encoded.open()
  expect numbers.map(number => vocabulary.spelling(number)) == text.words().list()
  expect text.words().map(word => vocabulary.number(word)) == numbers
}

test "capitals and punctuation are part of a word, and spaces aren't" {
  (encoded, numbers) = number_words("  Amen amen,\r\n\tamen Amen\n")
  vocabulary = encoded.open()
  expect vocabulary.word_count() == 3
  expect numbers.size == 4 and numbers[0] == numbers[3]
}

test "a word that the text lacks has a number of its own" {
  (encoded, _) = number_words("woe unto you")
  vocabulary = encoded.open()
  expect vocabulary.number("weal") == 3
  expect vocabulary.number("") == 3
}

test "words that come first in the text and the alphabet are still spread evenly" {
  text = List.filled_by(4000, i => "w{i.zero_pad(4)}").join(" ")
  (_, numbers) = number_words(text)
  for quarter in 0..4 {
    expect 70 <= numbers[..400].count(number => number / 1000 == quarter) <= 130
  }
}

test "the hash is the one that saved models were numbered by" {
  expect hash("a") == 0xd24e_c4f1_a98c_6e5b
}
