part of counts

spec fn are_rising(numbers: [u32]) -> Bool {
  every later in 0..numbers.size {
    every earlier in 0..later { numbers[earlier] < numbers[later] }
  }
}

spec fn place(words: [u32], word: Int) -> Int { words.count(other => other < word) }

spec fn total_below(words: [u32], totals: [u32], word: Int) -> Int {
  totals.get(place(words, word)) else 0
}

spec fn Counts.total_below(self, word: Int) -> Int { total_below(@words, @totals, word) }

spec fn Rest.total_below(self, word: Int) -> Int {
  @all.total_below(word) - @first.total_below(word) - @second.total_below(word)
}

proof fn place_is_boundary(words: [u32], word: Int) {
  require are_rising(words)
  decreases words.size
  claim 0 <= place(words, word) <= words.size
  claim every index, other in words { (other < word) == (index < place(words, word)) }

  if words.size > 0 { place_is_boundary(words[..words.size - 1], word) }
}

proof fn listed_words_occur(counts: Counts, word: Int) {
  claim counts.of(word) >= 0
  claim (counts.of(word) > 0) == counts.words.any(other => other == word)
}

proof fn total_has_each(rest: Rest, end: Int) {
  require end >= 0, every word: Int { rest.of(word) >= 0 }
  decreases end
  claim rest.total_below(end) >= 0
    and every word in 0..end { rest.of(word) <= rest.total_below(end) }

  if end > 0 {
    total_has_each(rest, end - 1)
    prove rest.of(end - 1) >= 0
  }
}
