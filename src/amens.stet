// Trims the Amens that sound like the end of a sermon when they aren't.
import ./preacher { ends_sentence }
import ./vocabulary { Vocabulary }

// Whether it's a drawn "Amen." that's a sentence by itself. The first words are spelled as in
// `opening`, since the text needn't have them.
fn is_stray(vocabulary: Vocabulary, opening: [[u8]], words: [u32], at: Int) -> Bool {
  if at < opening.size or vocabulary.spelling(words[at]) != "Amen.".bytes { return false }
  at == 0 or ends_sentence(opening.get(at - 1) else vocabulary.spelling(words[at - 1]))
}

// Returns a sermon's words, less its stray Amens.
pub fn trim(vocabulary: Vocabulary, opening: [[u8]], words: [u32]) -> List<u32> {
  var left = List<u32>()
  for at, word in words {
    if not is_stray(vocabulary, opening, words, at) { left.push(word) }
  }

  left
}
