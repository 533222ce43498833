// Turns a request for sermons into their text, and a tally of how they were made.
import ./model { Model }
import ./page { Marks, Page }
import ./preacher { Plan }
import ./quotation

pub data Request { plan: Plan, sermon_count: Int, seed: u64, marks_quotes: Bool }

pub data Tally { words: Int = 0, quoted: Int = 0, back_offs: Int = 0 }

// Passes `add` one sermon at a time. If there are several, each has a heading.
pub fn write<E>(model: Model, request: Request, add: fn([u8]) fails E) -> Tally {
  opening = request.plan.opening.words().list()
  var tally = Tally {}
  for index in 0..request.sermon_count {
    sermon = preacher.preach(model, request.plan, request.seed, index)
    is_quoted = quotation.find(model.trie, sermon.words)
    tally.quoted += is_quoted.count(each => each)
    tally.words += sermon.words.size
    tally.back_offs += sermon.back_offs

    var page = Page.new()
    for at, word in sermon.words {
      marks = if request.marks_quotes { marks_at(is_quoted, at) } else { Marks {} }
      page.add(if at < opening.size { opening[at] } else { model.vocabulary.spelling(word) }, marks)
    }

    if index > 0 { add("\n\n") }
    if request.sermon_count > 1 { add("SERMON {index + 1}\n\n") }
    add(page.finish())
  }

  tally
}

fn marks_at(is_quoted: [Bool], at: Int) -> Marks {
  Marks {
    opens: is_quoted[at] and is_quoted.get(at - 1) != true,
    closes: is_quoted[at] and is_quoted.get(at + 1) != true,
  }
}

// The share is rounded down, so 100% means every word.
pub fn Tally.summary(self, seed: u64) -> Text {
  require @words > 0

  quoted = "{@quoted.with_commas()} quoted ({100 * @quoted / @words}%)"
  back_offs = "{@back_offs.with_commas()} by backing off"
  "{@words.with_noun("word", "words")}, {quoted}, {back_offs}; seed {seed}"
}
