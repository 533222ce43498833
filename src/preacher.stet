// Draws sermons from a model.
//
// The back-off rule: take the last words preached, as many as the memory allows, and drop the
// earliest until the text has them with some word after. Then choose one of those places in the
// text, all equally likely, and say the word that's there.
import random
import ./model { Model }
import ./sorting

// How many words to remember. At 2.25, it's 3 for a quarter of the words, and 2 for the rest.
pub type Memory = F64 where 0.0 <= it <= F64(sorting.max_depth), "has to be from 0 to 12"

pub data Plan {
  memory: Memory,
  word_count: Int where it >= 1,
  opening: List<u8> = [],  // words to carry on from, which needn't be in the text
  drifts: Bool = false,    // the memory grows from nothing over the course of the sermon
}

pub data Sermon {
  words: List<u32>,
  back_offs: Int,  // how many words were drawn from less than was remembered
}

// How far to look for a sentence's start or end, since a text needn't have any.
const longest_sentence = 100

// Returns one of a seed's sermons. It starts with the opening, or else where a sentence does, and
// draws the planned number of words, and then any more that it needs to finish its sentence.
pub fn preach(model: Model, plan: Plan, seed: u64, index: Int) -> Sermon uses nothing {
  var rng = random.stream(seed, index)
  var words = model.numbers(plan.opening), back_offs = 0
  given = words.size
  if given == 0 { words.push(first_word(model, edit rng)) }
  while not is_finished(model, words[given..], plan.word_count) {
    memory = plan.memory_after(words.size - given)
    remembered = words.last_items(words_to_remember(memory, edit rng))
    context = model.trie.longest_context(remembered)
    back_offs += Int(context.length < remembered.size)
    words.push(model.trie.follower(context, rng.below(context.count)))
  }

  Sermon { words, back_offs }
}

fn Plan.memory_after(self, words_said: Int) -> F64 {
  if not @drifts or words_said >= @word_count { return @memory }
  @memory * (F64(words_said) / F64(@word_count))
}

fn words_to_remember(memory: F64, edit rng: random.Rng) -> Int {
  whole = memory.floor().to_int() else panic("a memory is in range")
  whole + Int(rng.chance(memory - F64(whole)))
}

// Opens the text anywhere, and goes back to the start of that sentence.
fn first_word(model: Model, edit rng: random.Rng) -> u32 {
  var position = rng.below(model.trie.text_size())
  earliest = max(position - longest_sentence, 0)
  while position > earliest {
    if ends_sentence(model.vocabulary.spelling(model.trie.word_at(position - 1))) { break }
    position -= 1
  }

  model.trie.word_at(position)
}

fn is_finished(model: Model, words: [u32], word_count: Int) -> Bool {
  if words.size < word_count { return false }
  words.size - word_count >= longest_sentence
    or ends_sentence(model.vocabulary.spelling(words[words.size - 1]))
}

const closers = ascii_set(`"')]_`)

pub fn ends_sentence(word: [u8]) -> Bool {
  unquoted = word.strip_suffix("”") else word.strip_suffix("’") else word
  unquoted.trim_end_chars(closers).last() is some('.' | '!' | '?')
}
