// Turns a request for sermons into their text, and a tally of how they were made.
import parallel
import ./amens
import ./followers { Followers }
import ./lanes { max_lanes }
import ./model { Model }
import ./typesetting
import ./preacher { Plan }
import ./quotation

pub data Request {
  plan: Plan,
  sermon_count: Int,
  seed: u64,
  marks_quotes: Bool,
  trims_amens: Bool = false,
}

pub data Tally {
  words: Int = 0,
  quoted: Int = 0,
  back_offs: Int = 0,
  cut_short: Int = 0,
  kept_amens: Int = 0,
}

// About how many words a core draws before they're written out.
const batch_words = 1 << 18

// Passes `add` the text in pieces. If there are several sermons, each has a heading.
pub fn write<E>(model: Model, request: Request, core_count: Int, add: fn([u8]) fails E) -> Tally {
  require core_count > 0

  most_lanes = (batch_words / request.plan.word_count).clamp(1, max_lanes)
  var tally = Tally {}, first = 0
  var followers = List.filled(core_count, Followers())  // Each core keeps its own.
  while first < request.sermon_count {
    count = min(request.sermon_count - first, core_count * most_lanes)
    batches = min(count, core_count)
    bounds = List.filled_by(batches + 1, batch => batch)
    pieces = parallel.map_parts(edit followers, bounds, (batch, edit own) => {
      (from, to) = (count * batch / batches, count * (batch + 1) / batches)
      write_batch(model, request, first + from, to - from, edit own[0])
    })

    for (text, counted) in pieces {
      add(text)
      tally.words += counted.words
      tally.quoted += counted.quoted
      tally.back_offs += counted.back_offs
      tally.cut_short += counted.cut_short
      tally.kept_amens += counted.kept_amens
    }

    first += count
  }

  tally
}

fn write_batch(
  model: Model,
  request: Request,
  first: Int,
  count: Int,
  edit followers: Followers,
) -> (List<u8>, Tally) {
  opening = request.plan.opening.words().list()
  var text = List<u8>(), tally = Tally {}
  var sermons = preacher.preach(model, request.plan, request.seed, first, count, edit followers)

  // Trimming can make a quotation or break one, so it has to come before they're found.
  if request.trims_amens {
    for edit sermon in sermons {
      trimmed = amens.trim(model, opening, sermon.words, request.plan.max_quote, edit followers)
      tally.kept_amens += trimmed.kept
      sermon.words = take trimmed.words
    }
  }

  text.reserve(8 * sermons.sum(sermon => sermon.words.size))
  for id, is_quoted in quotation.find(model.trie, sermons.map(sermon => sermon.words[..])) {
    sermon = sermons[id]
    tally.quoted += is_quoted.count(each => each)
    tally.words += sermon.words.size
    tally.back_offs += sermon.back_offs
    tally.cut_short += Int(sermon.is_cut_short)

    index = first + id
    if index > 0 { text.extend("\n\n") }
    if request.sermon_count > 1 { text.extend("SERMON {index + 1}\n\n") }
    marked = if request.marks_quotes { is_quoted[..] } else { [] }
    typesetting.lay_out(model.vocabulary, opening, sermon.words, marked, edit text)
  }

  (text, tally)
}

// The share is rounded down, so 100% means every word.
pub fn Tally.summary(self, seed: u64) -> Text {
  share = if @words == 0 { 0 } else { 100 * @quoted / @words }
  quoted = "{@quoted.with_commas()} quoted ({share}%)"
  back_offs = "{@back_offs.with_commas()} by backing off"
  cut_short = if @cut_short > 0 { ", {@cut_short.with_commas()} cut short" } else { "" }
  strays = @kept_amens.with_noun("stray Amen", "stray Amens")
  kept = if @kept_amens > 0 { ", {strays} kept" } else { "" }
  "{@words.with_noun("word", "words")}, {quoted}, {back_offs}{cut_short}{kept}; seed {seed}"
}
