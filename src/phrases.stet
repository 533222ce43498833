// Decides whether some words can be cut out of a sermon without breaking its limit on quoting.
part proofs/phrases

import ./followers { Followers }
import ./limit { MaxQuote }
import ./plain { keeps_to }
import ./trie { Trie }

// Each `max_quote` + 1 words that a sermon has in a row.
pub type Phrases { pub readonly max_quote: MaxQuote, said: Set<List<u32>> }

pub fn Phrases.new(max_quote: MaxQuote, words: [u32]) -> Phrases {
  claim result.max_quote == max_quote and result.are_of(words)

  Phrases { max_quote, said: phrases_in(words, max_quote) }
}

// The sermon is `before`, `unwanted` and `after` in a row, and only `before` can have any of its
// opening. Returns whether the limit lets `unwanted` go, and if so, takes it to have gone.
pub fn Phrases.cut(
  edit self,
  before: [u32],
  unwanted: [u32],
  after: [u32],
  trie: Trie,
  edit followers: Followers,
) -> Bool {
  spec text = trie.numbers()
  spec whole = before + unwanted + after
  spec was_right = trie.is_right() and (old followers).are_from(trie)
  claim @max_quote == old @max_quote and (result or identical(self, old self))
  claim if was_right { followers.are_from(trie) }
  claim every given in 0..before.size + 1 {
    if was_right
        and result
        and (old self).are_of(whole)
        and keeps_to(text, whole, given, @max_quote) {
      @are_of(before + after) and keeps_to(text, before + after, given, @max_quote)
    }
  }

  (left, right) = (before.last_items(@max_quote), after.first_items(@max_quote))
  joined = left + right
  if not limit.allows(@max_quote, joined, 0, trie, edit followers) { return false }

  // A drawn word never repeats a phrase, so the sermon has no other copy of those that it loses.
  (lost, made) = (phrases_in(left + unwanted + right, @max_quote), phrases_in(joined, @max_quote))
  if made.any(phrase => @said.has(phrase) and not lost.has(phrase)) { return false }
  spec earlier = @said
  for phrase in lost {  // `remove_all` would visit every phrase of the sermon.
    invariant every other: List<u32> {
      @said.has(other) or lost.has(other) or not earlier.has(other)
    }

    @said.swap_remove(phrase)
  }

  @said.add_all(made)
  proof if was_right {
    cut_keeps_to(text, before, unwanted, after, @max_quote, earlier, @said)
  }

  true
}

fn phrases_in(words: [u32], max_quote: MaxQuote) -> Set<List<u32>> {
  claim every phrase: List<u32> { result.has(phrase) == is_in(words, max_quote, phrase) }

  var phrases = Set<List<u32>>()
  for at in max_quote..words.size {
    invariant every phrase: List<u32> {
      phrases.has(phrase)
        == any done in max_quote..at { phrase_at(words, max_quote, done) == phrase }
    }

    phrases.add(words[at - max_quote..at + 1])
  }

  phrases
}
