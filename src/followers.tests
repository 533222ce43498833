import random
import ./tries { with_trie }

fn scan_count(text: [u32], context: [u32], word: u32) -> Int {
  var count = 0
  for at, other in text {
    count += Int(other == word and text[..at].ends_with(context))
  }

  count
}

test "a context's followers are a plain scan's, whatever was counted before" (seed: u64) {
  var rng = random.new(seed), followers = Followers()
  text = List.filled_by(200, _ => u32(if rng.chance(0.7) { 2 } else { rng.below(5) }))
  with_trie(text, 5, trie => {
    for _ in 0..12 {
      phrases = List.filled_by(2, _ => text[..rng.below(text.size)].last_items(rng.below(4)))
      (context, other) = (trie.longest_context(phrases[0]), trie.longest_context(phrases[1]))
      (all, both) = (followers.after(trie, context), followers.after_both(trie, context, other))
      for word in u32(0)..5 {
        count = scan_count(text, phrases[0], word)
        expect all.count(word) == count
        expect both.count(word) == if scan_count(text, phrases[1], word) > 0 { count } else { 0 }
      }
    }
  })
}
