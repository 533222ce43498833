// Counts every context in a text of word numbers. A context is a run of words that another follows.
//
// Contexts are stored latest word first, so a node's children add one earlier word to it, and a
// single walk from the root passes every shorter context on its way to the longest. Level k holds
// the contexts of k + 1 words in flat columns, sorted by parent and then by word.
//
// The nodes don't list the words that follow them. Instead the text's positions are sorted by the
// words before them, which puts each context's followers in one stretch, as long as its count.
//
// A context that occurs once has no children, since the text itself has all its longer forms.
import bytes { Bytes }
import sorted/numbers
import ./column { Column }
import ./search

// The most words in a context.
pub const max_depth = 12

pub type Trie {
  pub readonly word_limit: u32,  // every word's number is below this
  text: Column,
  positions: Column,  // each index of `text`, sorted by the words before it, latest first
  levels: List<Level>,
} where is_well_formed(word_limit, text, positions, levels)

pub Trie is Bytes

data Level {
  first_child: Column,    // where each node of the level above has its children here, and the end
  words: Column,          // each node's earliest word
  counts_before: Column,  // the running total of the nodes' counts, from 0
}

// A context of `length` words, whose followers are at positions[first..first + count].
pub type Context { pub readonly length: Int, pub readonly count: Int, first: Int }

// A node's part of the positions, while the trie is built.
data Stretch { first: u32, count: u32 }

pub fn Trie.of(text: [u32], word_limit: u32) -> Trie {
  require 0 < text.size <= u32.max_value()

  var positions = List.filled_by(text.size, index => u32(index)), levels = List<Level>()
  var nodes: List<Stretch> = [Stretch { first: 0, count: u32(text.size) }]
  while levels.size < max_depth and nodes.any(node => node.count > 1) {
    (level, children) = split(nodes, text, levels.size + 1, edit positions)
    levels.push(level)
    nodes = children
  }

  Trie { word_limit, text: Column.of(text), positions: Column.of(positions), levels }
}

// Makes the level of contexts of `length` words, by splitting each parent by one earlier word.
fn split(
  parents: [Stretch],
  text: [u32],
  length: Int,
  edit positions: [u32],
) -> (Level, List<Stretch>) {
  var first_child: List<u32> = [0], words = List<u32>(), counts_before: List<u32> = [0]
  var children = List<Stretch>(), keys = List<u64>(), total = u32(0)
  for parent in parents {
    if parent.count > 1 {
      end = parent.first + parent.count
      sort_by_earlier_word(edit positions[parent.first..end], text, length, edit keys)

      // Each run of keys with the same word is a child.
      var first = end - u32(keys.size), count = u32(0)
      for index, key in keys {
        count += 1
        if index + 1 < keys.size and (keys[index + 1] >> 32) == (key >> 32) { continue }
        children.push(Stretch { first, count })
        words.push(u32(key >> 32))
        total += count
        counts_before.push(total)
        (first, count) = (first + count, 0)
      }
    }

    first_child.push(u32(words.size))
  }

  level = Level {
    first_child: Column.of(first_child),
    words: Column.of(words),
    counts_before: Column.of(counts_before),
  }

  (level, children)
}

// Sorts the positions by the word that's `distance` before each, and leaves `keys` with that word
// in the high half and the position in the low. A position that's too near the start of the text
// has no such word, so it goes first and gets no key.
fn sort_by_earlier_word(edit positions: [u32], text: [u32], distance: Int, edit keys: List<u64>) {
  keys.clear()
  for position in positions {
    if position >= distance {
      keys.push((u64(text[position - distance]) << 32) | u64(position))
    }
  }

  numbers.sort_u64s(edit keys)

  // The positions all have `distance - 1` words before them, so only that one can lack a key.
  keyless = positions.size - keys.size
  if keyless > 0 { positions[0] = u32(distance - 1) }
  for index, key in keys { positions[keyless + index] = u32.wrap(key) }
}

pub fn Trie.text_size(self) -> Size { @text.size }

pub fn Trie.word_at(self, position: Int) -> u32 { @text.at(position) }

// Returns the longest ending of `history`, of up to `max_depth` words, that's a context in the
// text.
pub fn Trie.longest_context(self, history: [u32]) -> Context {
  recent = history.last_items(max_depth)
  var context = Context { length: 0, count: @text.size, first: 0 }, node = 0
  for level in @levels.first_items(recent.size) {
    if context.count == 1 { break }
    (from, to) = level.children_of(node)
    word = recent[recent.size - 1 - context.length]
    node = search.find(level.words, from, to, word, @word_limit).index else return context

    // A keyless position may come before the children, so measure from the parent's end.
    before = Int(level.counts_before.at(node))
    context = Context {
      length: context.length + 1,
      count: level.counts_before.at(node + 1) - before,
      first: context.first + context.count - (level.counts_before.at(to) - before),
    }
  }

  if context.count > 1 { return context }
  Context { ..context, length: @matching_before(@positions.at(context.first), recent) }
}

// Returns the word after one of the context's occurrences, which are numbered from 0.
pub fn Trie.follower(self, context: Context, occurrence: Int) -> u32 {
  require 0 <= occurrence < context.count

  @text.at(@positions.at(context.first + occurrence))
}

// How many times the phrase occurs in the text. Occurrences may overlap.
pub fn Trie.count(self, phrase: [u32]) -> Int {
  // Nothing follows an occurrence at the very end, so it isn't a context.
  at_end = Int(@matching_before(@text.size, phrase) == phrase.size)
  context = @longest_context(phrase)
  if context.length == phrase.size { return at_end + context.count }
  if context.length < max_depth { return at_end }

  var count = at_end
  for index in context.first..context.first + context.count {
    count += Int(@matching_before(@positions.at(index), phrase) == phrase.size)
  }

  count
}

// How many of the last words of `words` are just before this position in the text.
fn Trie.matching_before(self, position: Int, words: [u32]) -> Int {
  most = min(position, words.size)
  for length in 0..most {
    if @text.at(position - 1 - length) != words[words.size - 1 - length] { return length }
  }

  most
}

fn Level.children_of(self, parent: Int) -> (Int, Int) {
  (@first_child.at(parent), @first_child.at(parent + 1))
}

// Whether every walk stays inside the columns, and ends at a context with followers. This is what
// makes a trie from a file safe to use. It doesn't say that the counts are the text's.
fn is_well_formed(word_limit: u32, text: Column, positions: Column, levels: [Level]) -> Bool {
  if not (0 < text.size <= u32.max_value()) or positions.size != text.size { return false }
  if not text.is_below(word_limit) or not positions.is_below(text.size) { return false }

  var parent_totals: List<u32> = [0, u32(text.size)]
  for level in levels {
    if level.counts_before.size != level.words.size + 1 { return false }
    totals = level.counts_before.list()
    if not divides_counts(parent_totals, level.first_child.list(), totals) { return false }
    parent_totals = totals
  }

  true
}

// Whether each child has a count, and no parent's children have more between them than it does.
fn divides_counts(parent_totals: [u32], first_child: [u32], totals: [u32]) -> Bool {
  if first_child.size != parent_totals.size { return false }
  for child in 1..totals.size {
    if totals[child] <= totals[child - 1] { return false }
  }

  for parent in 1..parent_totals.size {
    (from, to) = (first_child[parent - 1], first_child[parent])
    if not (from <= to < totals.size) { return false }
    count = Int(parent_totals[parent]) - parent_totals[parent - 1]
    if Int(totals[to]) - totals[from] > count { return false }
  }

  true
}

pub data LevelSummary {
  nodes: Int,
  byte_size: Int,
  searches: Int,  // one for each occurrence in the text of a context on this level
  probes: Int,    // how many those searches take in all
  most_probes: Int,
}

// Measures each level, by searching for every one of its nodes.
pub fn Trie.summarize(self) -> List<LevelSummary> {
  @levels.map(level => level.summarize(@word_limit))
}

fn Level.summarize(self, word_limit: u32) -> LevelSummary {
  var searches = 0, probes = 0, most_probes = 0
  for parent in 0..@first_child.size - 1 {
    (from, to) = @children_of(parent)
    for node in from..to {
      count = Int(@counts_before.at(node + 1) - @counts_before.at(node))
      outcome = search.find(@words, from, to, @words.at(node), word_limit)
      searches += count
      probes += count * outcome.probes
      most_probes = max(most_probes, outcome.probes)
    }
  }

  byte_size = @first_child.byte_size() + @words.byte_size() + @counts_before.byte_size()
  LevelSummary { nodes: @words.size, byte_size, searches, probes, most_probes }
}
