// Draws sermons from a model.
//
// The back-off rule: take the last words preached, as many as the memory allows, and drop the
// earliest until the text has them with some word after. Then choose one of those places in the
// text, all equally likely, and say the word that's there.
//
// A limit on quoting doesn't change that draw, so a seed's sermon stays the same until the word is
// barred. Only then is there a second draw, among the unbarred words. Both draws favor those words
// by their counts, and so the two together do.
part proofs/preacher

import random
import ./followers { Followers }
import ./lanes { Queue, max_lanes }
import ./limit { Drawn, Limit, MaxQuote, number_opening }
import ./model { Image, Model }
import ./plain
import ./sorting
import ./trie { Context, Occurrence, Trie, Walk }

// How many words to remember. At 2.25, it's 3 for a quarter of the words, and 2 for the rest.
pub type Memory = F64 where 0.0 <= it <= F64(sorting.max_depth), "has to be from 0 to 12"

pub data Plan {
  memory: Memory,
  word_count: Int where it >= 1,
  opening: List<u8> = [],  // words to carry on from, which needn't be in the text
  drifts: Bool = false,    // the memory grows from nothing over the course of the sermon
  max_quote: MaxQuote? = none,
}

pub data Sermon {
  words: List<u32>,
  back_offs: Int,              // how many words were drawn from less than was remembered
  is_cut_short: Bool = false,  // it needed another word, and all were barred
}

// Whether no drawn word was barred, and it was only cut short if every word was.
pub spec fn Sermon.keeps_to(self, text: [u32], given: Int, max_quote: Int) -> Bool {
  plain.keeps_to(text, @words, given, max_quote)
    and (not @is_cut_short or plain.are_all_barred(text, @words, max_quote, 0))
}

// How far to look for a sentence's start or end, since a text needn't have any.
const longest_sentence = 100

const not_unique: u8 = sorting.max_depth + 1

// A sermon that's being drawn.
type Lane {
  rng: random.Rng,
  words: List<u32>,
  back_offs: Int = 0,
  is_cut_short: Bool = false,
  length: u8 = 0,  // how many words it's remembering for this draw

  // The text has the sermon's last `known` words just before `position`.
  position: u32 = 0,
  known: u8 = 0,
  unique: u8 = not_unique,  // and this many of the words there are before no other position
  walk: Walk = Walk.idle(),
  occurrence: Occurrence = Occurrence.idle(),
}

// Which lanes are waiting for each kind of step.
type Queues { walking: Queue, in_leaf: Queue, locating: Queue, reading: Queue }

// Returns `count` of a seed's sermons, from number `first` on. Each starts with the opening, or
// else where a sentence does, and draws the planned number of words, and then any more that it
// needs to finish its sentence. `followers` saves a limit from counting again what it counted for
// the model's earlier sermons.
pub simd fn preach(
  model: Model,
  plan: Plan,
  seed: u64,
  first: Int,
  count: Int,
  edit followers: Followers,
) -> List<Sermon> uses nothing {
  require 0 <= count <= max_lanes

  spec was_right = model.trie.is_right() and (old followers).are_from(model.trie)
  claim if was_right { followers.are_from(model.trie) }
  claim if was_right and plan.max_quote is some(most) {
    every sermon in result {
      sermon.keeps_to(model.trie.numbers(), plan.opening.word_list().size, most)
    }
  }

  trie = model.trie
  opening = number_opening(model, plan.opening)
  var lanes =
    List.filled_by(count, id => Lane { rng: random.stream(seed, first + id), words: opening })
  var limits = List<Limit>()
  if plan.max_quote is some(most) { limits.grow_to(count, Limit(most, opening)) }
  var queues = Queues { walking: Queue(), in_leaf: Queue(), locating: Queue(), reading: Queue() }
  for id, edit lane in lanes {
    lane.words.reserve(min(plan.word_count, 1 << 20) + longest_sentence)
    if opening.is_empty() {
      lane.position = first_position(model, edit lane.rng)
      queues.reading.push(u8(id))
    } else {
      lane.start_draw(u8(id), trie, plan.memory_after(0), edit queues)
    }
  }

  var unfinished = count
  while unfinished > 0 {
    invariant if was_right {
      followers.are_from(trie)
        and are_limited(lanes, limits, trie.numbers(), opening.size, plan.max_quote)
    }

    reading = queues.reading.take_all()
    look_up(edit lanes, trie, edit queues)
    for id in reading.items() {
      edit lane = lanes[id]
      drawn = Drawn { word: trie.word_at(lane.position), length: lane.known }
      (lane.position, lane.known) = (lane.position + 1, lane.known + 1)
      lane.unique = min(lane.unique + 1, not_unique)
      if limits.is_empty() {
        lane.say(drawn)
      } else {
        lane.say_unless_barred(drawn, edit limits[id], trie, edit followers)
      }

      said = lane.words[opening.size..]
      if lane.is_cut_short or is_finished(model, said, plan.word_count) {
        unfinished -= 1
      } else {
        lane.start_draw(id, trie, plan.memory_after(said.size), edit queues)
      }
    }
  }

  var sermons = List<Sermon>()
  for lane in take lanes {
    invariant if was_right and plan.max_quote is some(most) {
      every sermon in sermons { sermon.keeps_to(trie.numbers(), opening.size, most) }
    }

    sermons.push(Sermon {
      back_offs: lane.back_offs,
      is_cut_short: lane.is_cut_short,
      words: take lane.words,
    })
  }

  sermons
}

// Takes a step in each lane that's looking for its next word's place in the text.
inline fn look_up(edit lanes: [Lane], trie: Trie, edit queues: Queues) {
  claim say_the_same(lanes, old lanes)

  (walking, in_leaf) = (queues.walking.take_all(), queues.in_leaf.take_all())
  locating = queues.locating.take_all()
  for id in walking.items() { lanes[id].step(id, trie, edit queues) }
  for id in in_leaf.items() {
    edit lane = lanes[id]
    context = trie.context_in_leaf(lane.walk, lane.position, lane.length) else lane.back_off(trie)
    lane.choose(context, trie)
    lane.position = trie.position(lane.occurrence)
    lane.unique = trie.unique_length(lane.occurrence)
    queues.reading.push(id)
  }

  for id in locating.items() {
    lanes[id].position = trie.position(lanes[id].occurrence)
    queues.reading.push(id)
  }
}

// `preach` for a claim, which can't edit an argument.
fn preached(
  model: Model,
  plan: Plan,
  seed: u64,
  first: Int,
  count: Int,
  take followers: Followers,
) -> (List<Sermon>, Followers) {
  sermons = preach(model, plan, seed, first, count, edit followers)
  (sermons, followers)
}

// With `model.reloads`, this says that a model which is saved and loaded preaches as it did before.
pub proof fn reloaded_preaches_the_same(
  learned: Image,
  loaded: Image,
  plan: Plan,
  seed: u64,
  first: Int,
  count: Int,
  followers: Followers,
) {
  require loaded.is_same(learned), 0 <= count <= max_lanes
  claim if learned.model() returns before and loaded.model() returns after {
    if preached(before, plan, seed, first, count, followers) returns outcome {
      before.vocabulary == after.vocabulary
        and identical(preached(after, plan, seed, first, count, followers), outcome)
    }
  }

  model.same_image_is_same_model(loaded, learned)
}

// The last draw nearly always left the lane at a place in the text that has all it remembers.
inline fn Lane.start_draw(edit self, id: u8, trie: Trie, memory: F64, edit queues: Queues) {
  @length = u8(min(words_to_remember(memory, edit @rng), @words.size))
  is_in_place = 0 < @length <= @known and @position < trie.text_size()
  if is_in_place and @length >= @unique {
    // There's nowhere else to go on from, but even a choice of one uses up a random number.
    _ = @rng.below(1)
    @known = @length
    queues.reading.push(id)
  } else if is_in_place {
    @walk = trie.start_walk(@words[@words.size - 1])
    queues.walking.push(id)
  } else {
    @choose(if @length == 0 { trie.empty_context() } else { @back_off(trie) }, trie)
    queues.locating.push(id)
  }
}

inline fn Lane.step(edit self, id: u8, trie: Trie, edit queues: Queues) {
  step = trie.step(edit @walk)
  if step == :leaf {
    queues.in_leaf.push(id)
  } else if step == :common and @walk.depth < @length {
    trie.aim(edit @walk, @words[@words.size - 1 - @walk.depth])
    queues.walking.push(id)
  } else {
    @choose(if step == :common { @walk.common_context() } else { @back_off(trie) }, trie)
    queues.locating.push(id)
  }
}

// Finds the context from the words alone.
fn Lane.back_off(self, trie: Trie) -> Context { trie.longest_context(@words.last_items(@length)) }

inline fn Lane.choose(edit self, context: Context, trie: Trie) {
  @occurrence = trie.occurrence(context, @rng.below(context.count))
  (@known, @unique) = (context.length, not_unique)
}

inline fn Lane.say(edit self, drawn: Drawn) {
  @words.push(drawn.word)
  @back_offs += Int(drawn.length < @length)
}

// Says the word that the lane has just read from the text, or draws another if it's barred.
fn Lane.say_unless_barred(
  edit self,
  first: Drawn,
  edit limit: Limit,
  trie: Trie,
  edit followers: Followers,
) {
  require not @is_cut_short

  spec was_right =
    trie.is_right() and (old followers).are_from(trie) and (old limit).is_for(trie.numbers())
  claim limit.max_quote == (old limit).max_quote
  claim if was_right { followers.are_from(trie) }
  claim every given: Int {
    if was_right
        and is_limited(
          (old self).words,
          (old self).is_cut_short,
          old limit,
          trie.numbers(),
          given,
        ) {
      is_limited(@words, @is_cut_short, limit, trie.numbers(), given)
    }
  }

  var drawn = first
  if limit.bars(@words, first.word, trie, edit followers) {
    drawn = limit.draw(@words, first.length, trie, edit followers, edit @rng) else {
      @is_cut_short = true
      return
    }

    @known = 0  // It didn't come from any one place in the text.
  }

  proof one_more_keeps_to(trie.numbers(), @words, drawn.word, limit.max_quote)
  limit.add(@words, drawn.word)
  @say(drawn)
}

fn Plan.memory_after(self, words_said: Int) -> F64 {
  if not @drifts or words_said >= @word_count { return @memory }
  @memory * (F64(words_said) / F64(@word_count))
}

inline fn words_to_remember(memory: F64, edit rng: random.Rng) -> Int {
  whole = memory.floor().to_int() else panic("a memory is in range")
  whole + Int(rng.chance(memory - F64(whole)))
}

// Opens the text anywhere, and goes back to the start of that sentence.
fn first_position(model: Model, edit rng: random.Rng) -> u32 {
  var position = rng.below(model.trie.text_size())
  earliest = max(position - longest_sentence, 0)
  while position > earliest {
    if ends_sentence(model.vocabulary.spelling(model.trie.word_at(position - 1))) { break }
    position -= 1
  }

  u32(position)
}

inline fn is_finished(model: Model, words: [u32], word_count: Int) -> Bool {
  if words.size < word_count { return false }
  words.size - word_count >= longest_sentence
    or ends_sentence(model.vocabulary.spelling(words[words.size - 1]))
}

const closers = ascii_set(`"')]_`)

// Most words can be told by their last byte.
pub inline fn ends_sentence(word: [u8]) -> Bool {
  word.last() is some(last) and may_end[last] and ends_with_stop(word)
}

// The last two end ” and ’.
const may_end =
  List.filled_by(256, byte => closers.has(u8(byte)) or u8(byte) is '.' | '!' | '?' | 0x9d | 0x99)

fn ends_with_stop(word: [u8]) -> Bool {
  unquoted = word.strip_suffix("”") else word.strip_suffix("’") else word
  unquoted.trim_end_chars(closers).last() is some('.' | '!' | '?')
}
