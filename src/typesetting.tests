import random
import ./intake

// The words are all in the vocabulary, and the first few are also given as an opening.
fn laid_out(text: [u8], is_quoted: [Bool] = [], opening_size: Size = 1) -> List<u8> {
  // The first space keeps any bytes from being refused or dropped as a start.
  image = intake.learn(concat([" ", text, " Amen."]))
  learned = image.model()
  opening = text.words().list()
  var printed = List<u8>()
  lay_out(
    learned.vocabulary,
    opening.first_items(opening_size),
    learned.numbers(text),
    is_quoted,
    edit printed,
  )
  printed
}

fn plain_laid_out(text: [u8], is_quoted: [Bool]) -> List<u8> {
  var printed = List<u8>(), column = 0, in_paragraph = 0
  for at, word in text.words().list() {
    opens = is_quoted.get(at) == true and is_quoted.get(at - 1) != true
    closes = is_quoted.get(at) == true and is_quoted.get(at + 1) != true
    width = (word.utf8()?.char_count() else word.size) + Int(opens) + Int(closes)
    if in_paragraph > 0 {
      fits = column + 1 + width <= 72
      printed.push(if fits { ' ' } else { '\n' })
      column = if fits { column + 1 } else { 0 }
    }

    if opens { printed.extend("«") }
    printed.extend(word)
    if closes { printed.extend("»") }
    (column, in_paragraph) = (column + width, in_paragraph + 1)
    if in_paragraph >= 70 and preacher.ends_sentence(word) {
      printed.extend("\n\n")
      (column, in_paragraph) = (0, 0)
    }
  }

  concat([printed, if in_paragraph > 0 { "\n\nAmen.\n" } else { "Amen.\n" }])
}

test "the layout is the plain one" (seed: u64, size: u8, has_marks: Bool) {
  var rng = random.new(seed)
  words = List.filled_by(size, _ => {
    letter = rng.choice(["a", "é", "”"]) else panic("there are letters")
    letter.repeat(1 + rng.below(1 + rng.below(40))) + if rng.chance(0.2) { ".’" } else { "" }
  })

  is_quoted = List.filled_by(if has_marks { words.size } else { 0 }, _ => rng.chance(0.7))
  text = words.join(" ")
  expect laid_out(text, is_quoted, rng.below(4)) == plain_laid_out(text, is_quoted)
}

test "the layout is the plain one for words of any bytes" (seed: u64, size: u8) {
  var rng = random.new(seed)
  words = List.filled_by(size, _ => {
    List.filled_by(1 + rng.below(1 + rng.below(40)), _ => u8(33 + rng.below(223)))
  })

  text = words.join(" ")
  expect laid_out(text, [], rng.below(4)) == plain_laid_out(text, [])
}

test "the layout has every word in order, and then Amen" (words: List<u8>) {
  expect laid_out(words).words().list() == concat([words, " Amen."]).words().list()
}

test "a line has up to 72 characters, unless one word is longer" {
  (full, long) = ("é".repeat(70) + " O", "x".repeat(80))
  expect laid_out("{full} ye {long} of") == "{full}\nye\n{long}\nof\n\nAmen.\n".bytes
}

test "a line of a text that isn't UTF-8 has up to 72 bytes" {
  woe = concat([[u8(0x93)], "Woe!", [u8(0x94)]])  // This is “Woe!” in Windows-1252.
  printed = laid_out(List.filled(20, woe).join(" "))
  expect printed.split('\n').map(line => line.size) == [69, 69, 0, 5, 0]
}

test "a long paragraph ends with its sentence" {
  text = laid_out("Lo. {"woe ".repeat(70)}indeed. Lo.")
  expect text.split_bytes("\n\n").map(paragraph => paragraph.words().count()) == [72, 1, 1]
}

test "marks take room on the line" {
  expect laid_out("{"x".repeat(68)} ye", [true, true]) == "«{"x".repeat(68)}\nye»\n\nAmen.\n".bytes
}
