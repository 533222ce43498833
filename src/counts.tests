const word_limit = 6

type Word = u32 where it < word_limit

// Adds the words in the order that they first occur.
fn counts_of(words: [Word]) -> Counts {
  var counts = Counts()
  for word in Set.of(words) { counts.add(word, u32(words.count(other => other == word))) }
  counts
}

test "each word has its count, whatever order they're added in" (words: List<Word>) {
  for word in 0..=word_limit {
    expect counts_of(words).count(u32(word)) == words.count(other => other == word)
  }
}

test "counts can be narrowed to another's words" (words: List<Word>, others: List<Word>) {
  kept = counts_of(words).among(counts_of(others))
  for word in 0..=word_limit {
    expect kept.count(u32(word)) == words.count(other => other == word and others.has(other))
  }
}

test "a draw is the same as one from a sorted list of what's left" (words: List<Word>, seed: u64) {
  var rng = random.new(seed)
  parts = List.filled_by(word_limit, _ => rng.below(3))
  all = counts_of(words)
  first = counts_of(words.filter(word => parts[word] == 1))
  second = counts_of(words.filter(word => parts[word] == 2))
  left = words.filter(word => parts[word] == 0).map(word => u32(word)).sorted()

  var plain_rng = copy rng
  for _ in 0..20 {
    expected = if left.is_empty() { none } else { some(left[plain_rng.below(left.size)]) }
    expect Rest { all, first, second }.draw(word_limit, edit rng) == expected
  }

  expect rng.next() == plain_rng.next()
}
