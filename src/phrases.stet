// Decides whether some words can be cut out of a sermon without breaking its limit on quoting.
import ./followers { Followers }
import ./limit { MaxQuote }
import ./trie { Trie }

// Each `max_quote` + 1 words that a sermon has in a row.
pub type Phrases { max_quote: MaxQuote, said: Set<List<u32>> }

pub fn Phrases.new(max_quote: MaxQuote, words: [u32]) -> Phrases {
  Phrases { max_quote, said: phrases_in(words, max_quote) }
}

// The sermon is `before`, `unwanted` and `after` in a row, and only `before` can have any of its
// opening. Returns whether the limit lets `unwanted` go, and if so, takes it to have gone.
pub fn Phrases.cut(
  edit self,
  before: [u32],
  unwanted: [u32],
  after: [u32],
  trie: Trie,
  edit followers: Followers,
) -> Bool {
  (left, right) = (before.last_items(@max_quote), after.first_items(@max_quote))
  joined = left + right
  if not limit.allows(@max_quote, joined, 0, trie, edit followers) { return false }

  // A drawn word never repeats a phrase, so the sermon has no other copy of those that it loses.
  (lost, made) = (phrases_in(left + unwanted + right, @max_quote), phrases_in(joined, @max_quote))
  if made.any(phrase => @said.has(phrase) and not lost.has(phrase)) { return false }
  for phrase in lost { @said.swap_remove(phrase) }  // `remove_all` would visit every phrase.
  @said.add_all(made)
  true
}

fn phrases_in(words: [u32], max_quote: MaxQuote) -> Set<List<u32>> {
  var phrases = Set<List<u32>>()
  for at in max_quote..words.size { phrases.add(words[at - max_quote..at + 1]) }
  phrases
}
