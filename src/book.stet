// Turns a request for sermons into their text, and a tally of how they were made.
import ./model { Model }
import ./page { Page }
import ./preacher { Plan }

pub data Request { plan: Plan, sermon_count: Int, seed: u64 }

pub data Tally { words: Int = 0, back_offs: Int = 0 }

// Passes `add` one sermon at a time. If there are several, each has a heading.
pub fn write<E>(model: Model, request: Request, add: fn([u8]) fails E) -> Tally {
  var tally = Tally {}
  for index in 0..request.sermon_count {
    sermon = preacher.preach(model, request.plan, request.seed, index)
    tally.words += sermon.words.size
    tally.back_offs += sermon.back_offs

    var page = Page.new()
    for word in sermon.words { page.add(model.vocabulary.spelling(word)) }
    if index > 0 { add("\n\n") }
    if request.sermon_count > 1 { add("SERMON {index + 1}\n\n") }
    add(page.finish())
  }

  tally
}

pub fn Tally.summary(self, seed: u64) -> Text {
  "{@words.with_noun("word", "words")}, {@back_offs} by backing off; seed {seed}"
}
