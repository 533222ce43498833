part of cuts

// The word at `at`, with the `limit` words before it.
spec fn phrase_at(words: [u32], limit: Int, at: Int) -> [u32] {
  opaque
  if 0 <= limit <= at < words.size { words[at - limit..at + 1] } else { [] }
}

spec fn is_in(words: [u32], limit: Int, phrase: [u32]) -> Bool {
  any at in limit..words.size { phrase_at(words, limit, at) == phrase }
}

spec fn has_all(said: Limit, words: [u32], limit: Int) -> Bool {
  every at in limit..words.size { said.lists(phrase_at(words, limit, at)) }
}

// Whether it has all of this sermon's phrases.
pub spec fn has_phrases_of(said: Limit, words: [u32]) -> Bool {
  opaque
  has_all(said, words, said.max_quote)
}

// `keeps_to`, in terms of phrases.
spec fn are_new(text: [u32], words: [u32], given: Int, limit: Int) -> Bool {
  every at in max(given, limit)..words.size {
    not is_in(text, limit, phrase_at(words, limit, at)) and every earlier in limit..at {
      phrase_at(words, limit, earlier) != phrase_at(words, limit, at)
    }
  }
}

proof fn keeps_to_as_phrases(text: [u32], words: [u32], given: Int, limit: Int) {
  require 0 < limit
  claim keeps_to(text, words, given, limit) == are_new(text, words, given, limit)
}

// Where the words are the same, so are the phrases.
proof fn same_phrases(words: [u32], from: Int, to: Int, others: [u32], shift: Int, limit: Int) {
  require 0 < limit, 0 <= from <= to <= words.size, 0 <= from + shift, to + shift <= others.size
  require words[from..to] == others[from + shift..to + shift]
  claim every at in from + limit..to {
    phrase_at(words, limit, at) == phrase_at(others, limit, at + shift)
  }
}

// Whether `later` has the phrases of `joined` in place of those of `whole`, and none was elsewhere.
spec fn is_replaced(earlier: Limit, later: Limit, whole: [u32], joined: [u32], limit: Int) -> Bool {
  has_all(later, joined, limit) and every phrase: List<u32> {
    if earlier.lists(phrase) and not is_in(whole, limit, phrase) {
      later.lists(phrase) and not is_in(joined, limit, phrase)
    }
  }
}

proof fn cut_keeps_to(
  text: [u32],
  before: [u32],
  unwanted: [u32],
  after: [u32],
  limit: Int,
  earlier: Limit,
  later: Limit,
) {
  require 0 < limit

  spec left = before.last_items(limit)
  spec right = after.first_items(limit)
  spec whole = before + unwanted + after
  spec rest = before + after

  require keeps_to(text, left + right, 0, limit)
  require is_replaced(earlier, later, left + unwanted + right, left + right, limit)

  claim every given in 0..before.size + 1 {
    if has_all(earlier, whole, limit) and keeps_to(text, whole, given, limit) {
      has_all(later, rest, limit) and keeps_to(text, rest, given, limit)
    }
  } by {
    keeps_to_as_phrases(text, whole, given, limit)
    keeps_to_as_phrases(text, rest, given, limit)
    keeps_to_as_phrases(text, left + right, 0, limit)
    spec start = before.size - left.size
    same_phrases(rest, 0, before.size, whole, 0, limit)
    same_phrases(rest, before.size, rest.size, whole, unwanted.size, limit)
    same_phrases(rest, start, before.size + right.size, left + right, -start, limit)
    same_phrases(
      left + unwanted + right,
      0,
      left.size + unwanted.size + right.size,
      whole,
      start,
      limit,
    )
    if has_all(earlier, whole, limit) and keeps_to(text, whole, given, limit) {
      prove every at in limit..rest.size {
        if at < before.size or at >= before.size + limit {
          earlier.lists(phrase_at(rest, limit, at))
            and not is_in(left + unwanted + right, limit, phrase_at(rest, limit, at))
        } else {
          is_in(left + right, limit, phrase_at(rest, limit, at))
        }
      }
    }
  }
}
