part of limit

spec fn has(words: [u32], word: Int) -> Bool { words.any(other => other == word) }

// Whether it lists just the words that have followed each run in this sermon.
pub spec fn Limit.is_of(self, words: [u32]) -> Bool {
  every run: List<u32> {
    every word: u32 {
      is_listed(@after_run, run, word)
        == (run.size == @max_quote and comes_after(words, run, @max_quote, word))
    }
  }
}

// Whether it lists the phrase's last word after the rest of it.
pub spec fn Limit.lists(self, phrase: [u32]) -> Bool {
  phrase.size > 0
    and @after_run.get(phrase[..phrase.size - 1]) is some(said)
    and said.words.has(phrase[phrase.size - 1])
}

// How often a word comes after the last `length` of the run, or 0 if the text bars it.
spec fn unquoted(text: [u32], run: [u32], length: Int, word: Int) -> Int {
  opaque

  claim result >= 0
  claim (result > 0)
    == (comes_after(text, run, length, word) and not comes_after(text, run, run.size, word))
  claim if result > 0 { has(text, word) }

  if comes_after(text, run, run.size, word) {
    0
  } else {
    plain.times_after(text, run, length, word)
  }
}

spec fn are_unquoted(all: Counts, quotes: Counts, text: [u32], run: [u32], length: Int) -> Bool {
  every word: Int {
    all.of(word) - quotes.of(word) == unquoted(text, run, length, word)
  }
}

spec fn Repeats.are_for(self, text: [u32], run: [u32], length: Int, said: [u32]) -> Bool {
  @words_added <= said.size and every word: Int {
    @counts.of(word)
      == if has(said[..@words_added], word) { unquoted(text, run, length, word) } else { 0 }
  }
}

spec fn Said.is_for(self, text: [u32], run: [u32]) -> Bool {
  every length, repeats in @repeats { repeats.are_for(text, run, length, @words) }
}

// Whether all the counts that it has kept are this text's.
pub spec fn Limit.is_for(self, text: [u32]) -> Bool {
  opaque
  every run, said in @after_run { said.is_for(text, run) }
}

spec fn is_left(text: [u32], run: [u32], said: [u32], length: Int, word: Int) -> Bool {
  unquoted(text, run, length, word) > 0 and not has(said, word)
}

spec fn has_none_left(text: [u32], run: [u32], said: [u32], length: Int) -> Bool {
  every word: Int { not is_left(text, run, said, length, word) }
}

spec fn is_drawn(text: [u32], run: [u32], said: [u32], longest: Int, outcome: Drawn?) -> Bool {
  end = min(longest + 1, run.size)
  (outcome is not some(drawn)
      or (0 <= drawn.length < end and is_left(text, run, said, drawn.length, drawn.word)))
    and every length in (outcome?.length else -1) + 1..end {
      has_none_left(text, run, said, length)
    }
}

// Whether the context has the followers of the last `length` of the words, or they have none.
spec fn is_found(trie: Trie, words: [u32], length: Int, found: Context?) -> Bool {
  if found is some(context) {
    trie.has_context(context) and every word: Int {
      trie.times_after(context, word) == plain.times_after(trie.numbers(), words, length, word)
    }
  } else {
    every word: Int { not comes_after(trie.numbers(), words, length, word) }
  }
}

proof fn run_has_words(text: [u32], words: [u32], kept: Int, length: Int) {
  require 0 <= length <= kept
  claim every position: Int {
    plain.has_words(text, position, words.last_items(kept), length)
      == plain.has_words(text, position, words, length)
  }
}

proof fn run_is_enough(text: [u32], words: [u32], kept: Int, length: Int, word: Int) {
  require 0 <= length <= kept
  claim comes_after(text, words.last_items(kept), length, word)
    == comes_after(text, words, length, word)
  claim plain.times_after(text, words.last_items(kept), length, word)
    == plain.times_after(text, words, length, word)

  run_has_places(text, words, kept, length, text.size)
}

proof fn run_has_places(text: [u32], words: [u32], kept: Int, length: Int, end: Int) {
  require 0 <= length <= kept, 0 <= end
  decreases end
  claim range_list(0, end)
      .filter(position => plain.has_words(text, position, words.last_items(kept), length))
    == range_list(0, end).filter(position => plain.has_words(text, position, words, length))

  run_has_words(text, words, kept, length)
  if end > 0 { run_has_places(text, words, kept, length, end - 1) }
}

proof fn longest_is_found(trie: Trie, words: [u32], length: Int, context: Context) {
  require trie.is_right(),
    0 <= length <= max_depth,
    trie.is_longest(context, words.last_items(length))
  claim is_found(trie, words, length, if context.length == length { some(context) } else { none })

  recent = words.last_items(length)
  if context.length == length {
    prove every word: Int {
      trie.times_after(context, word) == plain.times_after(trie.numbers(), words, length, word)
    } by {
      tries.followers_come_after(trie, context, recent, word)
      run_is_enough(trie.numbers(), words, length, length, word)
    }
  }
}

proof fn missing_has_none_left(trie: Trie, run: [u32], said: [u32], length: Int) {
  require is_found(trie, run, length, none)
  claim has_none_left(trie.numbers(), run, said, length)
}

proof fn one_more_comes_after(words: [u32], last: u32, run: [u32], word: u32) {
  claim comes_after(words + [last], run, run.size, word)
    == (comes_after(words, run, run.size, word)
      or (word == last and run == words.last_items(run.size)))
}

proof fn drawn_is_for_sermon(
  text: [u32],
  words: [u32],
  max_quote: Int,
  said: [u32],
  longest: Int,
  outcome: Drawn?,
) {
  require 0 < max_quote <= words.size, longest >= 0

  spec run = words.last_items(max_quote)

  require is_drawn(text, run, said, longest, outcome)
  require every word: u32 { said.has(word) == comes_after(words, run, max_quote, word) }

  claim if outcome is some(drawn) {
    drawn.length <= longest
      and comes_after(text, words, drawn.length, drawn.word)
      and not is_barred(text, words, max_quote, drawn.word)
  }

  claim every length in (outcome?.length else -1) + 1..longest + 1 {
    plain.are_all_barred(text, words, max_quote, length)
  }
}
