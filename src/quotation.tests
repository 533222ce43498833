import random
import ./tries { with_trie }

fn find_one(trie: Trie, words: [u32]) -> List<Bool> { find(trie, [words])[0] }

// With only two words, runs of eight often match.
type Word = u32 where it < 2
type Words = List<Word> where it.size > 0

// The plain version: whether some run of eight words around `at` is anywhere in the text.
fn scan_is_quoted(text: [u32], words: [u32], at: Int) -> Bool {
  for start in max(at - 7, 0)..=at {
    run = words.slice(start, start + 8) else continue
    for from in 0..text.size {
      if text[from..].starts_with(run) { return true }
    }
  }

  false
}

test "the quoted words are those that a plain scan finds" (
  original: Words,
  before: Words,
  after: Words,
  lifted: u8,
) {
  text = original.map(word => u32(word))
  words =
    before.map(word => u32(word)) + text.last_items(lifted).list() + after.map(word => u32(word))
  with_trie(text, 2, trie => {
    expect find_one(trie, words)
      == List.filled_by(words.size, at => scan_is_quoted(text, words, at))
  })
}

test "eight words are a quotation, even at either end of the text, and seven aren't" {
  text = List.filled_by(20, i => u32(i))
  with_trie(text, 20, trie => {
    expect find_one(trie, text[..8].list() + text[..7].list() + text[12..].list())
      == List.filled(8, true) + List.filled(7, false) + List.filled(8, true)
    expect find_one(trie, text[..7]) == List.filled(7, false)
  })
}

// The text has contexts that are too common for a leaf. The sermons are passages of it, with a
// stray word between them that it may not have at all.
test "the quoted words of sermons that are checked side by side are a plain scan's" (
  seed: u64,
  limit_bits: u8,
) {
  var rng = random.new(seed)
  word_limit = u32(2 << (limit_bits % 14))
  text = List.filled_by(1 + rng.below(500), _ => {
    u32(if rng.chance(0.85) { 1 } else { rng.below(min(word_limit, 6)) })
  })

  sermons = List.filled_by(3, _ => {
    var words = List<u32>()
    for _ in 0..rng.below(6) {
      from = if rng.chance(0.2) { max(text.size - 9, 0) } else { rng.below(text.size) }
      words.extend(text[from..].first_items(rng.below(14)))
      words.push(u32(rng.below(8)))
    }

    words
  })

  with_trie(text, word_limit, trie => {
    expect find(trie, sermons.map(words => words[..]))
      == sermons.map(words => List.filled_by(words.size, at => scan_is_quoted(text, words, at)))
  })
}
