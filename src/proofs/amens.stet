part of amens

spec fn is_amen(vocabulary: Vocabulary, word: u32) -> Bool {
  vocabulary.dictionary().get(word) == "Amen.".bytes
}

// Whether the word after these would be a drawn one, and would start a sentence.
spec fn is_between_sentences(vocabulary: Vocabulary, opening: [[u8]], said: [u32]) -> Bool {
  if said.size < opening.size { return false }
  last = said.last() else return true
  ends_sentence(opening.get(said.size - 1) else vocabulary.dictionary().get(last) else [])
}

spec fn less_strays(vocabulary: Vocabulary, opening: [[u8]], words: [u32]) -> [u32] {
  claim result.size < words.size or result == words
  claim result.first_items(opening.size) == words.first_items(opening.size)

  last = words.last() else return []
  said = words[..words.size - 1]
  is_trimmed = is_amen(vocabulary, last) and is_between_sentences(vocabulary, opening, said)
  less_strays(vocabulary, opening, said) + if is_trimmed { [] } else { [last] }
}

// Whether they're the same but for stray Amens, and would stay so if both went on with one word.
spec fn differ_in_strays(vocabulary: Vocabulary, opening: [[u8]], a: [u32], b: [u32]) -> Bool {
  less_strays(vocabulary, opening, a) == less_strays(vocabulary, opening, b)
    and is_between_sentences(vocabulary, opening, a) == is_between_sentences(vocabulary, opening, b)
    and min(a.size, opening.size) == min(b.size, opening.size)
}

// The next word can be kept, or left out if it's stray.
proof fn one_more_word(
  vocabulary: Vocabulary,
  opening: [[u8]],
  left: [u32],
  words: [u32],
  at: Int,
) {
  require 0 <= at < words.size, differ_in_strays(vocabulary, opening, left, words[..at])
  claim differ_in_strays(vocabulary, opening, left + [words[at]], words[..at + 1])
  claim if is_amen(vocabulary, words[at])
      and is_between_sentences(vocabulary, opening, words[..at]) {
    differ_in_strays(vocabulary, opening, left, words[..at + 1])
  }
}

// Taking out the stray Amens doesn't make any other one stray.
proof fn none_is_left(vocabulary: Vocabulary, opening: [[u8]], words: [u32]) {
  decreases words.size
  claim differ_in_strays(vocabulary, opening, less_strays(vocabulary, opening, words), words)

  if words.size > 0 {
    said = words[..words.size - 1]
    none_is_left(vocabulary, opening, said)
    one_more_word(vocabulary, opening, less_strays(vocabulary, opening, said), words, said.size)
  }
}
