import ./tries { with_trie }

// With only two words, runs of eight often match.
type Word = u32 where it < 2
type Words = List<Word> where it.size > 0

// The plain version: whether some run of eight words around `at` is anywhere in the text.
fn scan_is_quoted(text: [u32], words: [u32], at: Int) -> Bool {
  for start in max(at - 7, 0)..=at {
    run = words.slice(start, start + 8) else continue
    for from in 0..text.size {
      if text[from..].starts_with(run) { return true }
    }
  }

  false
}

test "the quoted words are those that a plain scan finds" (
  source: Words,
  before: Words,
  after: Words,
  lifted: u8,
) {
  text = source.map(word => u32(word))
  words =
    before.map(word => u32(word)) + text.last_items(lifted).list() + after.map(word => u32(word))
  with_trie(text, 2, trie => {
    expect find(trie, words) == List.filled_by(words.size, at => scan_is_quoted(text, words, at))
  })
}

test "eight words are a quotation, even at either end of the text, and seven aren't" {
  text = List.filled_by(20, i => u32(i))
  with_trie(text, 20, trie => {
    expect find(trie, text[..8].list() + text[..7].list() + text[12..].list())
      == List.filled(8, true) + List.filled(7, false) + List.filled(8, true)
    expect find(trie, text[..7]) == List.filled(7, false)
  })
}
