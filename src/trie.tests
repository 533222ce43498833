import random
import ./tries { followers, with_trie }

// With only three words, phrases often repeat. The fourth is never in the text.
type Word = u32 where it < 3
type AnyWord = u32 where it <= 3
type Words = List<Word> where it.size > 0

// The plain version: every word that comes straight after the context. A seed's sermons depend on
// their order, which is that of the 12 words before them, latest first, and then the text's.
fn scan_followers(text: [u32], context: [u32]) -> List<u32> {
  var places = List<Int>()
  for at in context.size..text.size {
    if text[..at].ends_with(context) { places.push(at) }
  }

  places.sorted_by(at => text[..at].last_items(12).reversed()).map(at => text[at])
}

fn scan_count(text: [u32], phrase: [u32]) -> Int {
  var count = 0
  for end in 0..=text.size { count += Int(text[..end].ends_with(phrase)) }
  count
}

fn expect_same_as_scan(trie: Trie, text: [u32], history: [u32]) {
  expect trie.count(history) == scan_count(text, history)

  var length = min(history.size, 12)
  while scan_followers(text, history.last_items(length)).is_empty() { length -= 1 }
  context = trie.longest_context(history)
  expect context.length == length
  expect followers(trie, context) == scan_followers(text, history.last_items(length))
}

// This visits every node, and goes past the last level.
fn expect_every_phrase_same_as_scan(text: [u32], word_limit: u32) {
  var phrases = Set<List<u32>>()
  for end in 0..=text.size {
    for length in 0..=min(end, 14) { phrases.add(text[end - length..end].list()) }
  }

  with_trie(text, word_limit, trie => {
    for phrase in phrases { expect_same_as_scan(trie, text, phrase) }
  })
}

test "counts and followers, worked by hand" {
  with_trie([0, 1, 0, 1, 2, 0, 1], 3, trie => {
    expect trie.count([0, 1]) == 3 and trie.count([1, 0]) == 1 and trie.count([2, 1]) == 0

    // Nothing follows the last 2 0 1, so that backs off to the two earlier 0 1.
    context = trie.longest_context([2, 0, 1])
    expect (context.length, context.count) == (2, 2)
    expect followers(trie, context).sorted() == [0, 2]
  })
}

test "every phrase of a text has the count and followers that a plain scan finds" (words: Words) {
  expect_every_phrase_same_as_scan(words.map(word => u32(word)), 3)
}

test "a phrase that the text may lack has the count and followers that a plain scan finds" (
  words: Words,
  history: List<AnyWord>,
) {
  text = words.map(word => u32(word))
  with_trie(text, 3, trie => expect_same_as_scan(trie, text, history.map(word => u32(word))))
}

test "texts that repeat themselves past the last level" {
  expect_every_phrase_same_as_scan([0], 1)
  expect_every_phrase_same_as_scan(List.filled(80, u32(0)), 1)
  verse = List.filled_by(20, i => u32(i))
  expect_every_phrase_same_as_scan(verse + [7] + verse + verse[3..] + verse[..15], 20)
}

test "a text of many pages, and whose word numbers are lopsided" {
  var rng = random.new(7)
  text = List.filled_by(300, _ => u32(1 << rng.below(1 + rng.below(16))))
  expect_every_phrase_same_as_scan(text, 1 << 16)
}

test "a text whose contexts are too common for a leaf, and phrases that it nearly has" (seed: u64) {
  var rng = random.new(seed)
  text = List.filled_by(400, _ => u32(if rng.chance(0.85) { 5 } else { rng.below(12) }))
  with_trie(text, 12, trie => {
    for _ in 0..8 {
      var phrase = text[rng.below(400)..].first_items(1 + rng.below(14)).list()
      expect_same_as_scan(trie, text, phrase)
      phrase[rng.below(phrase.size)] = u32(rng.below(14))
      expect_same_as_scan(trie, text, phrase)
    }
  })
}

test "a level has each context whose shorter form repeats, and no other" {
  // These are 0, 1 and 2; then 1 0, 2 0 and 0 1; and then 1 0 1.
  with_trie([0, 1, 0, 1, 2, 0, 1], 3, trie => {
    expect trie.summarize().map(level => level.contexts) == [3, 3, 1]
  })
}
