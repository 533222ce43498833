// Counts the words that follow a context. The trie only lists a context's occurrences, and there
// may be millions, so the counts for a common one are kept.
import ./counts { Counts }
import ./shard { leaf_size }
import ./trie { Context, Trie }

// What's been counted so far, which all has to be from one trie.
pub type Followers {
  counted: Map<Context, Frozen<Counts>>,
  narrowed: Map<(Context, Context), Frozen<Counts>>,
}

pub spec fn Followers.are_from(self, trie: Trie) -> Bool {
  (every context, counts in @counted { are_after(counts, trie, context) })
    and every pair, counts in @narrowed { are_after_both(counts, trie, pair.0, pair.1) }
}

pub spec fn are_after(counts: Counts, trie: Trie, context: Context) -> Bool {
  opaque
  not trie.has_context(context)
    or every word: Int { counts.of(word) == trie.times_after(context, word) }
}

pub spec fn are_after_both(counts: Counts, trie: Trie, context: Context, other: Context) -> Bool {
  opaque
  not (trie.has_context(context) and trie.has_context(other)) or every word: Int {
    counts.of(word)
      == if trie.times_after(other, word) > 0 { trie.times_after(context, word) } else { 0 }
  }
}

pub fn Followers.new() -> Followers {
  claim every trie: Trie { result.are_from(trie) }

  Followers { counted: Map(), narrowed: Map() }
}

// How often each word follows the context.
pub fn Followers.after(edit self, trie: Trie, context: Context) -> Frozen<Counts> {
  claim if (old self).are_from(trie) { @are_from(trie) and are_after(result, trie, context) }

  if @counted.get(context) is some(known) { return known }
  counts = Frozen.of(count_after(trie, context))
  if context.count > leaf_size { @counted[context] = counts }
  counts
}

// The same, for just the words that also follow another context.
pub fn Followers.after_both(
  edit self,
  trie: Trie,
  context: Context,
  other: Context,
) -> Frozen<Counts> {
  claim if (old self).are_from(trie) {
    @are_from(trie) and are_after_both(result, trie, context, other)
  }

  if @narrowed.get((context, other)) is some(known) { return known }
  (all, others) = (@after(trie, context), @after(trie, other))
  counts = Frozen.of(all.among(others))
  if other.count > leaf_size { @narrowed[(context, other)] = counts }
  counts
}

fn count_after(trie: Trie, context: Context) -> Counts {
  claim are_after(result, trie, context)

  var seen = Map<u32, Int>()
  for number in 0..Int(context.count) {
    invariant if trie.has_context(context) {
      every word: Int {
        times_in(seen, word)
          == range_list(0, number).count(done => trie.word_after(context, done) == word)
      }
    }

    seen.increment(trie.follower(context, number))
  }

  in_order(seen)
}

spec fn times_in(seen: Map<u32, Int>, word: Int) -> Int {
  if 0 <= word <= u32.max_value() { seen.get(u32(word)) else 0 } else { 0 }
}

fn in_order(seen: Map<u32, Int>) -> Counts {
  claim every word: Int { result.of(word) == times_in(seen, word) }

  var counts = Counts()
  words = seen.keys().sorted()
  for at, word in words {
    invariant every done: Int {
      counts.of(done)
        == if words[..at].any(other => other == done) { times_in(seen, done) } else { 0 }
    }

    counts.add(word, u32(seen[word]))
  }

  counts
}
