// Limits how much a sermon quotes. Its *run* is its last `max_quote` words. A word is *barred* if
// it has followed that run before, in the text or in the sermon.
import random
import ./counts { Counts, Rest }
import ./followers { Followers }
import ./model { Model }
import ./sorting
import ./trie { Context, Trie }

pub type MaxQuote = Int where 1 <= it <= sorting.max_depth, "has to be from 1 to 12"

// What one sermon has said.
pub type Limit { max_quote: MaxQuote, words: List<u32>, after_run: Map<List<u32>, Said> }

// The words that have followed a run in the sermon.
type Said {
  words: List<u32> = [],

  // For each number of the run's last words that has been drawn from, the occurrences after those
  // that only the sermon bars. The latest of `words` are added when they're next needed.
  repeats: Map<Int, Counts> = Map(),
}

pub fn Limit.new(max_quote: MaxQuote, model: Model, opening: [u8]) -> Limit {
  var limit = Limit { max_quote, words: [], after_run: Map() }

  // The words that the text lacks all have one number, but here they have to be told apart.
  var strangers = Map<List<u8>, u32>()
  for word in opening.words() {
    var number = model.vocabulary.number(word)
    if number == model.trie.word_limit {
      number += strangers.get_or_insert(word, u32(strangers.size))
    }

    limit.add(number)
  }

  limit
}

// Takes the sermon's next word.
pub fn Limit.add(edit self, word: u32) {
  if @words.size >= @max_quote {
    @after_run.get_or_insert(@words.last_items(@max_quote), Said {}).words.push_unique(word)
  }

  @words.push(word)
}

// Returns none unless the sermon has a whole run, and the text goes on from it.
fn Limit.run_in_text(self, trie: Trie) -> Context? {
  context = trie.longest_context(@words.last_items(@max_quote))
  if context.length == @max_quote { context } else { none }
}

pub fn Limit.bars(self, word: u32, trie: Trie, edit followers: Followers) -> Bool {
  (@after_run.get(@words.last_items(@max_quote)) is some(said) and said.words.has(word))
    or (@run_in_text(trie) is some(run) and followers.after(trie, run).count(word) > 0)
}

// A word, and how many of the sermon's last words it was drawn from.
pub data Drawn { word: u32, length: Int }

// Draws from as many of the sermon's last words as have an unbarred word after them in the text, up
// to `longest`. The text has to go on from that many. Returns none if every word is barred.
pub fn Limit.draw(
  edit self,
  longest: Int,
  trie: Trie,
  edit followers: Followers,
  edit rng: random.Rng,
) -> Drawn? {
  run = @run_in_text(trie)

  // Whatever follows the whole run is barred.
  for length in reverse 0..min(longest + 1, @max_quote) {
    context = trie.longest_context(@words.last_items(length))
    all = followers.after(trie, context)
    quotes = if run is some(found) {
      followers.after_both(trie, context, found)
    } else {
      Frozen.of(Counts())
    }

    drawn = if edit @after_run.get(@words.last_items(@max_quote)) is some(said) {
      edit repeats = said.repeats.get_or_insert(length, Counts())
      for word in said.words[repeats.size()..] {
        repeats.add(word, all.count(word) - quotes.count(word))
      }

      Rest { all, first: quotes, second: repeats }.draw(trie.word_limit, edit rng)
    } else {
      Rest { all, first: quotes, second: Counts() }.draw(trie.word_limit, edit rng)
    }

    if drawn is some(word) { return Drawn { word, length } }
  }

  none
}
