// Trims the Amens that sound like the end of a sermon when they aren't.
//
// Trimming one joins the words on either side of it, which can make a phrase that the limit on
// quoting bars. The limit comes first, so that Amen stays.
import ./followers { Followers }
import ./limit { MaxQuote }
import ./model { Model }
import ./phrases { Phrases }
import ./preacher { ends_sentence }
import ./vocabulary { Vocabulary }

// Whether it's a drawn "Amen." that's a sentence by itself. The first words are spelled as in
// `opening`, since the text needn't have them.
fn is_stray(vocabulary: Vocabulary, opening: [[u8]], words: [u32], at: Int) -> Bool {
  if at < opening.size or vocabulary.spelling(words[at]) != "Amen.".bytes { return false }
  at == 0 or ends_sentence(opening.get(at - 1) else vocabulary.spelling(words[at - 1]))
}

// Returns a sermon's words, less its stray Amens, except for any that its limit needs.
pub fn trim(
  model: Model,
  opening: [[u8]],
  words: [u32],
  max_quote: MaxQuote?,
  edit followers: Followers,
) -> List<u32> {
  left = trim_all(model.vocabulary, opening, words)
  most = max_quote else return left

  // The limit may allow them all to go, even if it wouldn't allow any one to go first.
  if left.size == words.size or limit.allows(most, left, opening.size, model.trie, edit followers) {
    return left
  }

  trim_within(most, model, opening, words, edit followers)
}

fn trim_all(vocabulary: Vocabulary, opening: [[u8]], words: [u32]) -> List<u32> {
  var left = List<u32>()
  for at, word in words {
    if not is_stray(vocabulary, opening, words, at) { left.push(word) }
  }

  left
}

// Trimming one Amen can free an earlier one, so this goes round until it trims no more.
fn trim_within(
  max_quote: MaxQuote,
  model: Model,
  opening: [[u8]],
  words: [u32],
  edit followers: Followers,
) -> List<u32> {
  var said = Phrases(max_quote, words), before = copy words
  loop {
    var left = List<u32>(), at = 0
    while at < before.size {
      var end = at
      while end < before.size and is_stray(model.vocabulary, opening, before, end) { end += 1 }
      if end > at and said.cut(left, before[at..end], before[end..], model.trie, edit followers) {
        at = end
      } else {
        left.push(before[at])
        at += 1
      }
    }

    if left.size == before.size { return left }
    before = left
  }
}
