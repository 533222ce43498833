// Limits how much a sermon quotes. Its *run* is its last `max_quote` words. A word is *barred* if
// it has followed that run before, in the text or in the sermon.
part proofs/limit

import random
import ./counts { Counts, Rest }
import ./followers { Followers }
import ./model { Model }
import ./plain { comes_after, is_barred }
import ./sorting { max_depth }
import ./trie as tries { Context, Trie }

pub type MaxQuote = Int where 1 <= it <= max_depth, "has to be from 1 to 12"

// The phrases that one sermon has said, each as a run and a word. The sermon keeps its own words.
pub type Limit { pub readonly max_quote: MaxQuote, after_run: Map<List<u32>, Said> }

// The words that have followed a run in the sermon.
type Said {
  words: List<u32> = [],
  repeats: Map<Int, Repeats> = Map(),  // for each length of context that has been drawn from
}

// The occurrences after a context that only the sermon bars. The latest of the words that it has
// said are added when they're next needed.
type Repeats { counts: Counts, words_added: Size = 0 }

// Numbers an opening's words. Those that the text lacks have to be told apart too, to know whether
// a run has been said before, so they get numbers past the vocabulary's.
pub fn number_opening(model: Model, opening: [u8]) -> List<u32> {
  claim result.size == opening.word_list().size

  var numbers = model.numbers(opening), strangers = Map<List<u8>, u32>()
  for at, word in opening.words().list() {
    if numbers[at] == model.trie.word_limit {
      numbers[at] += strangers.get_or_insert(word, u32(strangers.size))
    }
  }

  numbers
}

pub fn Limit.new(max_quote: MaxQuote, opening: [u32]) -> Limit {
  claim result.max_quote == max_quote and result.is_of(opening)
  claim every at in max_quote..opening.size { result.lists(opening[at - max_quote..at + 1]) }
  claim every text: List<u32> { result.is_for(text) }

  var limit = Limit { max_quote, after_run: Map() }
  for at, word in opening { limit.add(opening[..at], word) }

  limit
}

// Takes the word that the sermon says next.
pub fn Limit.add(edit self, words: [u32], word: u32) {
  claim @max_quote == old @max_quote
  claim if (old self).is_of(words) { @is_of(words + [word]) }
  claim if words.size >= @max_quote { @lists(words.last_items(@max_quote) + [word]) }
  claim every phrase: List<u32> { @lists(phrase) or not (old self).lists(phrase) }
  claim every text: List<u32> {
    if (old self).is_for(text) { @is_for(text) }
  }

  if words.size >= @max_quote {
    @after_run.get_or_insert(words.last_items(@max_quote), Said {}).words.push(word)
  }

  prove every run: List<u32> {
    every other: u32 {
      if (old self).is_of(words) {
        is_listed(@after_run, run, other)
          == (run.size == @max_quote and comes_after(words + [word], run, @max_quote, other))
      }
    }
  } by {
    prove is_listed(@after_run, run, other)
      == (is_listed(old @after_run, run, other)
        or (other == word and run.size == @max_quote and run == words.last_items(@max_quote)))
    if run.size == @max_quote { one_more_comes_after(words, word, run, other) }
  }
}

// Whether the sermon has said this run and word in a row.
pub fn Limit.has(self, phrase: [u32]) -> Bool {
  claim result == @lists(phrase)

  phrase.last() is some(word) and is_listed(@after_run, phrase[..phrase.size - 1], word)
}

// Forgets a run and word that the sermon has only said once, and has now lost.
pub fn Limit.remove(edit self, phrase: [u32]) {
  claim @max_quote == old @max_quote
  claim every other: List<u32> {
    @lists(other) or other == phrase or not (old self).lists(other)
  }

  word = phrase.last() else return
  run = phrase[..phrase.size - 1]
  edit said = @after_run.get(run) else return
  at = said.words.find(word) else return
  _ = said.words.swap_remove(at)
  said.repeats.clear()
  if said.words.is_empty() { @after_run.swap_remove(run) }
}

// Returns the last `length` of the words as a context, if the text goes on from them.
fn find(trie: Trie, words: [u32], length: Int) -> Context? {
  require 0 <= length <= max_depth
  claim if trie.is_right() { is_found(trie, words, length, result) }

  recent = words.last_items(length)
  context = trie.longest_context(recent)
  proof if trie.is_right() { longest_is_found(trie, words, length, context) }
  if context.length == length { context } else { none }
}

pub fn Limit.bars(self, words: [u32], word: u32, trie: Trie, edit followers: Followers) -> Bool {
  spec was_right = trie.is_right() and (old followers).are_from(trie)
  claim if was_right { followers.are_from(trie) }
  claim if was_right and @is_of(words) {
    result == is_barred(trie.numbers(), words, @max_quote, word)
  }

  proof run_is_enough(words, words, @max_quote, @max_quote, word)
  is_listed(@after_run, words.last_items(@max_quote), word)
    or (find(trie, words, @max_quote) is some(run) and followers.after(trie, run).count(word) > 0)
}

// Whether all but the first `given` of the words could have been said without being barred.
pub fn allows(
  max_quote: MaxQuote,
  words: [u32],
  given: Size,
  trie: Trie,
  edit followers: Followers,
) -> Bool {
  spec was_right = trie.is_right() and (old followers).are_from(trie)
  claim if was_right {
    followers.are_from(trie) and result == plain.keeps_to(trie.numbers(), words, given, max_quote)
  }

  var limit = Limit(max_quote, [])
  for at, word in words {
    invariant limit.is_of(words[..at]) and limit.max_quote == max_quote
    invariant if was_right {
      followers.are_from(trie) and every done in given..at {
        not is_barred(trie.numbers(), words[..done], max_quote, words[done])
      }
    }

    if at >= given and limit.bars(words[..at], word, trie, edit followers) { return false }
    limit.add(words[..at], word)
  }

  true
}

// A word, and how many of the sermon's last words it was drawn from.
pub data Drawn { word: u32, length: Int }

// Draws from as many of the sermon's last words as have an unbarred word after them in the text, up
// to `longest`. Returns none if every word is barred.
pub fn Limit.draw(
  edit self,
  words: [u32],
  longest: Int,
  trie: Trie,
  edit followers: Followers,
  edit rng: random.Rng,
) -> Drawn? {
  require words.size >= @max_quote, longest >= 0

  spec text = trie.numbers()
  spec was_right = trie.is_right() and (old followers).are_from(trie) and (old self).is_for(text)
  spec knew_all = was_right and (old self).is_of(words)
  claim @max_quote == old @max_quote
  claim if (old self).is_of(words) { @is_of(words) }
  claim if was_right { followers.are_from(trie) and @is_for(text) }

  // The word follows its context, and isn't barred.
  claim if knew_all and result is some(drawn) {
    drawn.length <= longest
      and comes_after(text, words, drawn.length, drawn.word)
      and not is_barred(text, words, @max_quote, drawn.word)
  }

  // It only passes over a context, even the empty one, if all the words after it are barred.
  claim if knew_all {
    every length in (result?.length else -1) + 1..longest + 1 {
      plain.are_all_barred(text, words, @max_quote, length)
    }
  }

  run = words.last_items(@max_quote)
  in_text = find(trie, run, run.size)
  edit said = @after_run.get_or_insert(run, Said {})
  drawn = said.draw(run, in_text, longest, trie, edit followers, edit rng)
  proof if knew_all {
    drawn_is_for_sermon(text, words, @max_quote, said.words, longest, drawn)
  }

  drawn
}

// `in_text` is the run as a context, if the text goes on from it.
fn Said.draw(
  edit self,
  run: [u32],
  in_text: Context?,
  longest: Int,
  trie: Trie,
  edit followers: Followers,
  edit rng: random.Rng,
) -> Drawn? {
  require longest >= 0

  spec text = trie.numbers()
  spec was_right = trie.is_right()
    and (old followers).are_from(trie)
    and (old self).is_for(text, run)
    and is_found(trie, run, run.size, in_text)
  claim @words == old @words
  claim if was_right {
    followers.are_from(trie) and @is_for(text, run) and is_drawn(text, run, @words, longest, result)
  }

  // Whatever follows the whole run is barred.
  end = min(longest + 1, run.size)
  for length in reverse 0..end {
    invariant if was_right {
      followers.are_from(trie)
        and @is_for(text, run)
        and every longer in length..end { has_none_left(text, run, @words, longer) }
    }

    context = find(trie, run, length) else {
      proof if was_right { missing_has_none_left(trie, run, @words, length) }
      continue
    }

    all = followers.after(trie, context)
    quotes = if in_text is some(whole) {
      followers.after_both(trie, context, whole)
    } else {
      Frozen.of(Counts())
    }

    prove if was_right { are_unquoted(all, quotes, text, run, length) }
    drawn =
      @draw_from(length, all, quotes, trie.word_limit, edit rng, proof_only(text), proof_only(run))
    if drawn is some(word) { return Drawn { word, length } }
  }

  none
}

// Draws from the words after a context, less those that the text or the sermon bars.
fn Said.draw_from(
  edit self,
  length: Int,
  all: Counts,
  quotes: Counts,
  word_limit: u32,
  edit rng: random.Rng,
  text: ProofOnly<List<u32>>,
  run: ProofOnly<List<u32>>,
) -> u32? {
  spec was_right = (old self).is_for(text, run)
    and are_unquoted(all, quotes, text, run, length)
    and every word in text { word < word_limit }
  claim @words == old @words
  claim if was_right { @is_for(text, run) }
  claim if was_right {
    if result is some(word) {
      is_left(text, run, @words, length, word)
    } else {
      has_none_left(text, run, @words, length)
    }
  }

  // Most runs are said only once, so they needn't keep anything.
  if @words.is_empty() {
    return Rest { all, first: quotes, second: Counts() }.draw(word_limit, edit rng)
  }

  edit repeats = @repeats.get_or_insert(length, Repeats { counts: Counts() })
  repeats.catch_up(@words, all, quotes)
  Rest { all, first: quotes, second: repeats.counts }.draw(word_limit, edit rng)
}

fn Repeats.catch_up(edit self, said: [u32], all: Counts, quotes: Counts) {
  spec was_right = (old self).words_added <= said.size and every word: Int {
    (old self).counts.of(word)
      == if has(said[..(old self).words_added], word) { all.of(word) - quotes.of(word) } else { 0 }
  }

  claim @words_added == said.size
  claim if was_right {
    every word: Int {
      @counts.of(word) == if has(said, word) { all.of(word) - quotes.of(word) } else { 0 }
    }
  }

  for at in @words_added..said.size {
    // An opening may have said it twice.
    word = said[at]
    if @counts.count(word) == 0 { @counts.add(word, all.count(word) - quotes.count(word)) }
  }

  @words_added = said.size
}

fn is_listed(after_run: Map<List<u32>, Said>, run: [u32], word: u32) -> Bool {
  after_run.get(run) is some(said) and said.words.has(word)
}
