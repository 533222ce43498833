// Finds what a sermon quotes. A word is quoted if it's one of eight in a row that are also in a
// row in the text. That depends on the words alone, and not on how they were drawn.
import ./trie { Trie }

// Shorter runs are too often stock phrases.
const quote_length = 8

// Returns whether each word is quoted.
pub fn find(trie: Trie, words: [u32]) -> List<Bool> {
  var is_quoted = List.filled(words.size, false)
  for end in quote_length..=words.size {
    start = end - quote_length
    if trie.count(words[start..end]) > 0 { is_quoted[start..end].fill(true) }
  }

  is_quoted
}
