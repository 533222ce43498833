import ./batches { preach_batch }
import ./model
import ./sample
import ./intake

fn written(
  learned: Model,
  plan: Plan,
  sermon_count: Int = 3,
  core_count: Int = 2,
  trims_amens: Bool = false,
) -> (Text, Tally) {
  var text = List<u8>()
  request = Request { plan, sermon_count, seed: 1, marks_quotes: true, trims_amens }
  tally = write(learned, request, core_count, piece => text.extend(piece))
  (text.utf8_lossy(), tally)
}

test "the dial runs from word salad to quotation" {
  image = intake.learn(sample.text(5000, 1))
  learned = image.model()
  shares = [0.0, 1.0, 2.0, 3.0, 12.0].map(memory => {
    (_, tally) = written(learned, Plan { memory, word_count: 400 })
    100 * tally.quoted / tally.words
  })

  expect shares.is_sorted() and shares[0] == 0 and shares[4] >= 99
}

test "the words between the marks are as many as the tally says" {
  (text, tally) =
    written(intake.learn(sample.text(5000, 1)).model(), Plan { memory: 1.5, word_count: 200 })
  passages = text.split_text("«")[1..].map(rest => copy rest.cut_text("»").0)
  expect passages.size > 3 and text.count("»") == passages.size
  expect passages.sum(passage => passage.words().count()) == tally.quoted
}

test "a summary rounds its share down" {
  expect Tally { words: 2000, quoted: 1999, back_offs: 3 }.summary(7)
    == "2,000 words, 1,999 quoted (99%), 3 by backing off; seed 7"
}

test "a book is the same on any number of cores" {
  image = intake.learn(sample.text(500, 1))
  plan = Plan { memory: 2.0, word_count: 9, max_quote: each(none, some(1), some(3)) }
  expect written(image.model(), plan, 140, each(2, 3, 200)) == written(image.model(), plan, 140, 1)
}

test "a trimmed book is the same on any number of cores" {
  image = intake.learn("Amen. Sit. Rise. Amen. Amen. Say, Amen. Go.")
  plan = Plan { memory: 0.5, word_count: 20, max_quote: each(none, some(1), some(3)) }
  expect written(image.model(), plan, 140, each(2, 3, 200), trims_amens: true)
    == written(image.model(), plan, 140, 1, trims_amens: true)
}

test "the tally adds up every sermon's words and backing off" {
  image = intake.learn("Be good now.")
  plan = Plan { memory: 2.0, word_count: 1, opening: "Repent".bytes.list() }
  (_, all) = written(image.model(), plan, 70, each(1, 3))
  sermons = List.filled_by(70, index => preach_batch(image.model(), plan, 1, index, 1)[0])
  expect all.words == sermons.sum(sermon => sermon.words.size)
  expect all.back_offs == sermons.sum(sermon => sermon.back_offs) and all.back_offs >= 70
}

test "the summary counts every sermon that's cut short" {
  plan = Plan { memory: 2.0, word_count: 9, max_quote: 2 }
  (_, tally) = written(intake.learn("Woe Woe Woe").model(), plan, 1001, each(1, 3))
  expect tally.summary(1) == "2,002 words, 0 quoted (0%), 0 by backing off, 1,001 cut short; seed 1"
}

test "the summary counts every stray Amen that's kept, but only if they were to be trimmed" {
  image = intake.learn("Lo. Amen.")
  plan = Plan { memory: 1.0, word_count: 20, opening: "Lo.".bytes.list(), max_quote: 2 }
  trims_amens = each(false, true)
  (text, tally) = written(image.model(), plan, 1001, each(1, 3), trims_amens)
  kept = if trims_amens { ", {text.count("Lo. Amen.").with_commas()} stray Amens kept" } else { "" }
  expect text.count("Lo. Amen.") >= 1000
  expect tally.summary(1).ends_with(", 1,001 cut short{kept}; seed 1")
}
