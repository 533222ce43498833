// The plain version.
fn plain_numbers(text: [u8]) -> List<u32> {
  var seen = Map<List<u8>, u32>()
  text.words().map(word => seen.get_or_insert(word, u32(seen.size)))
}

fn numbered(text: [u8], piece_size: Int, seed: u64) -> Part {
  var numberer = Numberer.new(seed)
  for piece in text.chunks(piece_size) { numberer.add(piece) }
  numberer.finish()
}

fn numbers_of(part: Part) -> List<u32> {
  same = List.filled_by(part.words.word_count(), number => u32(number))
  part.runs.flat_map(run => {
    var read = List.filled(run.size(), u32(0))
    run.read(0, same, edit read)
    read
  })
}

pub fn words_of(parts: [Part]) -> List<List<u8>> {
  parts.flat_map(part => numbers_of(part).map(number => copy part.words.spelling(number)))
}

fn plain_words(text: [u8]) -> List<List<u8>> { text.words().map(word => copy word) }

fn expect_plain_numbers(text: [u8], piece_size: Int, seed: u64) {
  part = numbered(text, piece_size, seed)
  expect numbers_of(part) == plain_numbers(text)
  expect words_of([part]) == plain_words(text)
}

// With so few bytes, words often repeat, or differ only in their last byte or in their size.
table Bytes | text: Str {
  nul       | "\0"
  letter    | "a"
  eleven    | "aaaaaaaaaaa"
  space     | " "
  newline   | "\r\n"
}

test "words have the plain numbers, wherever the pieces cut them" (
  parts: List<Bytes>,
  piece_size: u8,
  seed: u64,
) {
  expect_plain_numbers(parts.map(part => copy part.text).join(""), Int(piece_size) + 1, seed)
}

test "every byte is a space or a letter, as it is for `words`" {
  for byte in 0..256 { expect_plain_numbers(['a', u8(byte), 'b'], 3, 0) }
}

test "a word that's longer than a block, among the shortest words there are" {
  long = "x".repeat(2 * block_bytes + 1)
  expect_plain_numbers("a {long} {"a ".repeat(block_bytes)}{long}y {long}", 1 << 20, 0)
}

test "more different words than 16 bits can number" {
  words = List.filled_by(66_000, i => "{i}").join(" ")
  expect_plain_numbers("{words} 65534 65535 7 65536 65999", 1 << 20, 1)
}

test "a lexicon takes in another's words" {
  var words = numbered("woe unto you, Mahershalalhashbaz", 9, 1).words
  numbers = words.take_in([numbered("Mahershalalhashbaz you, shall unto", 9, 1).words])
  expect numbers == [[3, 2, 4, 1]] and words.spelling(4) == "shall".bytes
}

fn expect_merged_words(text: [u8], part_count: Int) {
  expect words_of([merge(number_text(text, part_count, 1))]) == plain_words(text)
}

test "merged parts have the text's words" (parts: List<Bytes>, part_count: u8) {
  expect_merged_words(parts.map(part => copy part.text).join(""), Int(part_count % 9) + 1)
}

test "merged parts have the text's words where merging takes a number past 16 bits" {
  expect_merged_words("{List.filled_by(66_000, i => "{i}").join(" ")} 65534 65535 7", 3)
}
