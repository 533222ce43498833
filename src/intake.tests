import ./model { Draft, Image }
import ./numbering { words_of }
import ./source { InMemory }

// Other modules' tests learn a text with these, so it takes the path that a user's does.
pub fn draft(text: [u8]) -> Draft {
  var taken = Intake.for_this_machine()
  taken.add(InMemory { file: text })
  Draft.of(taken.finish())
}

pub fn learn(text: [u8]) -> Image { draft(text).finish() }

test "a word that spans a part's end, or whole parts, stays one word" {
  long = "x".repeat(each(3, 2 * least_part_bytes))
  text = "woe{" ".repeat(least_part_bytes / 2)}{long}{" ".repeat(least_part_bytes / 2 + 1)}unto"
  var taken = Intake.new(1, each(1, 2, 9))
  taken.add(InMemory { file: "O" })
  taken.add_in_parts(InMemory { file: text }, 0, text.size)
  taken.add(InMemory { file: "you" })
  expect words_of(taken.finish()) == ["O", "woe", long, "unto", "you"].map(word => copy word.bytes)
}

test "many texts keep their order as their parts are merged" {
  var taken = Intake.new(1, 2), words = List<List<u8>>()
  for index in 0..4 * most_parts {
    text = "woe {index}"
    taken.add_in_parts(InMemory { file: text }, 0, text.size)
    words.append([copy "woe".bytes, copy "{index}".bytes])
    if index % 3 == 0 {
      taken.add(InMemory { file: "unto" })
      words.push(copy "unto".bytes)
    }
  }

  expect words_of(taken.finish()) == words
}

test "the texts have to come to less than 4 GiB, with a newline for each" {
  var taken = Intake.new(0, 1)
  taken.make_room((1 << 32) - 4)
  taken.make_room(1)
  expect taken.make_room(0) fails Problem.too_long
}
