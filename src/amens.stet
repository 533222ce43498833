// Trims the Amens that sound like the end of a sermon when they aren't.
//
// Trimming one joins the words on either side of it, which can make a phrase that the limit on
// quoting bars. The limit comes first, so that Amen stays.
part proofs/amens

import ./cuts { has_phrases_of }
import ./followers { Followers }
import ./limit { MaxQuote }
import ./model { Model }
import ./plain { keeps_to }
import ./preacher { ends_sentence }
import ./vocabulary { Vocabulary }

// Whether it's a drawn "Amen." that's a sentence by itself. The first words are spelled as in
// `opening`, since the text needn't have them.
fn is_stray(vocabulary: Vocabulary, opening: [[u8]], words: [u32], at: Int) -> Bool {
  claim if 0 <= at < words.size {
    result
      == (is_amen(vocabulary, words[at]) and is_between_sentences(vocabulary, opening, words[..at]))
  }

  if at < opening.size or vocabulary.spelling(words[at]) != "Amen.".bytes { return false }
  at == 0 or ends_sentence(opening.get(at - 1) else vocabulary.spelling(words[at - 1]))
}

pub data Trimmed {
  words: List<u32>,
  kept: Int = 0,  // how many stray Amens are still among them
}

// Takes out a sermon's stray Amens, except for any that its limit needs.
pub fn trim(
  model: Model,
  opening: [[u8]],
  words: [u32],
  max_quote: MaxQuote?,
  edit followers: Followers,
) -> Trimmed {
  spec text = model.trie.numbers()
  spec was_right = model.trie.is_right() and (old followers).are_from(model.trie)
  spec wanted = less_strays(model.vocabulary, opening, words)
  claim if was_right { followers.are_from(model.trie) }

  // The opening stays, and so does every other word that isn't a stray Amen.
  claim result.words.first_items(opening.size) == words.first_items(opening.size)
  claim less_strays(model.vocabulary, opening, result.words) == wanted

  // The stray ones all go, unless that would break the limit, and the limit is never broken.
  claim if max_quote is none { result.words == wanted }
  claim if was_right and max_quote is some(most) and keeps_to(text, wanted, opening.size, most) {
    result.words == wanted
  }

  claim if was_right and max_quote is some(most) and keeps_to(text, words, opening.size, most) {
    keeps_to(text, result.words, opening.size, most)
  }

  claim result.kept == result.words.size - less_strays(model.vocabulary, opening, result.words).size

  left = trim_all(model.vocabulary, opening, words)
  proof none_is_left(model.vocabulary, opening, words)
  most = max_quote else return Trimmed { words: left }

  // The limit may allow them all to go, even if it wouldn't allow any one to go first.
  if left.size == words.size or limit.allows(most, left, opening.size, model.trie, edit followers) {
    return Trimmed { words: left }
  }

  allowed = trim_within(most, model, opening, words, edit followers)
  Trimmed { kept: allowed.size - left.size, words: allowed }
}

fn trim_all(vocabulary: Vocabulary, opening: [[u8]], words: [u32]) -> List<u32> {
  claim result == less_strays(vocabulary, opening, words)

  var left = List<u32>()
  for at, word in words {
    if not is_stray(vocabulary, opening, words, at) { left.push(word) }
  }

  left
}

// Trimming one Amen can free an earlier one, so this goes round until it trims no more.
fn trim_within(
  max_quote: MaxQuote,
  model: Model,
  opening: [[u8]],
  words: [u32],
  edit followers: Followers,
) -> List<u32> {
  spec text = model.trie.numbers()
  spec was_right = model.trie.is_right() and (old followers).are_from(model.trie)
  spec was_kept = was_right and keeps_to(text, words, opening.size, max_quote)
  claim if was_right { followers.are_from(model.trie) }
  claim if was_kept { keeps_to(text, result, opening.size, max_quote) }
  claim differ_in_strays(model.vocabulary, opening, result, words)

  var said = cuts.limit_of(max_quote, words), before = copy words
  loop {
    invariant differ_in_strays(model.vocabulary, opening, before, words)
    invariant if was_kept {
      has_phrases_of(said, before) and keeps_to(text, before, opening.size, max_quote)
    }

    var left = List<u32>(), at = 0
    while at < before.size {
      invariant said.max_quote == max_quote and if was_right { followers.are_from(model.trie) }
      invariant 0 <= at <= before.size and min(at, opening.size) <= left.size
      invariant differ_in_strays(model.vocabulary, opening, left, before[..at])
      invariant if was_kept {
        has_phrases_of(said, left + before[at..])
          and keeps_to(text, left + before[at..], opening.size, max_quote)
      }

      var end = at
      while end < before.size and is_stray(model.vocabulary, opening, before, end) {
        invariant at <= end <= before.size and (end == at or at >= opening.size)

        proof one_more_word(model.vocabulary, opening, left, before, end)
        end += 1
      }

      prove left + before[at..end] + before[end..] == left + before[at..]
      if end > at
          and cuts.cut(
            edit said,
            left,
            before[at..end],
            before[end..],
            model.trie,
            edit followers,
          ) {
        at = end
      } else {
        left.push(before[at])
        at += 1
      }
    }

    if left.size == before.size { return left }
    before = left
  }
}
