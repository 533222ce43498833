// Counts the words that follow a context. The trie only lists a context's occurrences, and there
// may be millions, so the counts for a common one are kept.
import ./counts { Counts }
import ./shard { leaf_size }
import ./trie { Context, Trie }

// What's been counted so far, which all has to be from one trie.
pub type Followers {
  counted: Map<Context, Frozen<Counts>>,
  narrowed: Map<(Context, Context), Frozen<Counts>>,
}

pub fn Followers.new() -> Followers { Followers { counted: Map(), narrowed: Map() } }

// How often each word follows the context.
pub fn Followers.after(edit self, trie: Trie, context: Context) -> Frozen<Counts> {
  if @counted.get(context) is some(known) { return known }
  counts = Frozen.of(count_after(trie, context))
  if context.count > leaf_size { @counted[context] = counts }
  counts
}

// The same, for just the words that also follow another context.
pub fn Followers.after_both(
  edit self,
  trie: Trie,
  context: Context,
  other: Context,
) -> Frozen<Counts> {
  if @narrowed.get((context, other)) is some(known) { return known }
  (all, others) = (@after(trie, context), @after(trie, other))
  counts = Frozen.of(all.among(others))
  if other.count > leaf_size { @narrowed[(context, other)] = counts }
  counts
}

fn count_after(trie: Trie, context: Context) -> Counts {
  var seen = Map<u32, Int>()
  for number in 0..Int(context.count) {
    // Every position follows the empty context, and it's quickest to read them in order.
    position = if context.length == 0 {
      number
    } else {
      Int(trie.position(trie.occurrence(context, number)))
    }

    seen.increment(trie.word_at(position))
  }

  var counts = Counts()
  for word in seen.keys().sorted() { counts.add(word, u32(seen[word])) }
  counts
}
