// Decides whether some words can be cut out of a sermon without breaking its limit on quoting.
part proofs/cuts

import ./followers { Followers }
import ./limit { Limit, MaxQuote }
import ./plain { keeps_to }
import ./trie { Trie }

// Returns a limit that has all of a finished sermon's phrases, for `cut` to go by.
pub fn limit_of(max_quote: MaxQuote, words: [u32]) -> Limit {
  claim result.max_quote == max_quote and has_phrases_of(result, words)

  Limit(max_quote, words)
}

// The sermon is `before`, `unwanted` and `after` in a row, and only `before` can have any of its
// opening. Returns whether the limit lets `unwanted` go, and if so, takes it to have gone.
pub fn cut(
  edit said: Limit,
  before: [u32],
  unwanted: [u32],
  after: [u32],
  trie: Trie,
  edit followers: Followers,
) -> Bool {
  spec text = trie.numbers()
  spec whole = before + unwanted + after
  spec was_right = trie.is_right() and (old followers).are_from(trie)
  claim said.max_quote == (old said).max_quote and (result or identical(said, old said))
  claim if was_right { followers.are_from(trie) }
  claim every given in 0..before.size + 1 {
    if was_right
        and result
        and has_phrases_of(old said, whole)
        and keeps_to(text, whole, given, said.max_quote) {
      has_phrases_of(said, before + after) and keeps_to(text, before + after, given, said.max_quote)
    }
  }

  max_quote = said.max_quote
  (left, right) = (before.last_items(max_quote), after.first_items(max_quote))
  (joined, around) = (left + right, left + unwanted + right)
  if not limit.allows(max_quote, joined, 0, trie, edit followers) { return false }

  // A drawn word never repeats a phrase, so the sermon has no other copy of those that it loses.
  (lost, made) = (phrases_in(around, max_quote), phrases_in(joined, max_quote))
  if made.any(phrase => not lost.has(phrase) and said.has(phrase)) { return false }
  spec earlier = said
  for phrase in lost {
    invariant said.max_quote == max_quote and every other: List<u32> {
      said.lists(other) or lost.has(other) or not earlier.lists(other)
    }

    said.remove(phrase)
  }

  for done, phrase in made {
    invariant every at in 0..done { said.lists(made[at]) }

    said.add(phrase[..max_quote], phrase[max_quote])
  }

  proof if was_right {
    cut_keeps_to(text, before, unwanted, after, max_quote, earlier, said)
  }

  true
}

// Each `max_quote` + 1 of the words in a row.
fn phrases_in(words: [u32], max_quote: MaxQuote) -> List<[u32]> {
  claim result.size == max(words.size - max_quote, 0)
  claim every at, phrase in result {
    phrase.size == max_quote + 1 and phrase == phrase_at(words, max_quote, at + max_quote)
  }

  claim every phrase: List<u32> { result.has(phrase) == is_in(words, max_quote, phrase) }

  List.filled_by(max(words.size - max_quote, 0), from => words[from..from + max_quote + 1])
}
