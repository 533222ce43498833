// Counts every context in a text of word numbers. A context is a run of words that another follows.
//
// Contexts are stored latest word first, so a node's children add one earlier word to it, and a
// single walk from the root passes every shorter context on its way to the longest. The text's
// positions are sorted by the words before them, which puts each context's followers in one
// stretch.
//
// The trie is cut into shards by the latest word. shard.stet describes their levels and leaves.
import ./pages { Pages }
import ./shard { Node, Shard, node_bytes }
import ./sorting { Shape, ShardBits, max_depth }

// It's read in place from the bytes that it's saved as.
pub type Trie {
  pub readonly word_limit: u32,  // every word's number is below this
  text: Pages,
  shard_bits: ShardBits,
  shards: List<Shard>,
  shard_starts: List<Int>,  // how many positions the earlier shards have
}

// A context of `length` words, whose followers are at a shard's ranks first..first + count. The
// empty context has those of all the shards.
pub type Context { pub readonly length: u8, pub readonly count: u32, shard: u32, first: u32 }

pub fn Trie.new(shape: Shape, take pages: List<[u8]>, take shard_bytes: List<[u8]>) -> Trie {
  shards = List.filled_by(shard_bytes.size, index => Shard.new(shape, index, shard_bytes[index]))
  var shard_starts: List<Int> = [0]
  for index, each in shards { shard_starts.push(shard_starts[index] + each.size) }
  text = Pages.new(shape.text, pages)
  Trie {
    word_limit: shape.text.word_limit,
    text,
    shard_bits: shape.shard_bits,
    shards,
    shard_starts,
  }
}

pub fn Trie.text_size(self) -> Size { @text.size }

pub inline fn Trie.word_at(self, position: Int) -> u32 { @text.code_at(u32(position)) - 1 }

// Every word that the text lacks has the same code, which is this one.
inline fn Trie.code_limit(self) -> u32 { @word_limit + 1 }

inline fn Trie.code_of(self, word: u32) -> u32 { min(word, @word_limit) + 1 }

// A walk has come to `node`, a context of `depth` words, and is about to look at its child `next`.
data Walk { shard: u32, depth: u8, node: Node, next: u32 }

inline fn Trie.start_walk(self, code: u32) -> Walk {
  shard = Int(code) >> @shard_bits
  next = u32(code - (shard << @shard_bits))
  Walk { shard: u32(shard), depth: 0, node: @shards[shard].root(), next }
}

// Chooses the child that would have this word. Returns false if none would.
inline fn Trie.choose_child(self, edit walk: Walk, code: u32) -> Bool {
  if code >= @code_limit() { return false }
  boundary = @shards[walk.shard].search(walk.node, code, @code_limit()).boundary
  if boundary == walk.node.from { return false }
  walk.next = u32(boundary - 1)
  true
}

inline fn Walk.context(self, node: Node, length: u8) -> Context {
  Context { length, count: node.end - node.first, shard: @shard, first: node.first }
}

inline fn Trie.empty_context(self) -> Context {
  Context { length: 0, count: u32(@text.size), shard: 0, first: 0 }
}

// Returns the longest ending of `history`, of up to `max_depth` words, that's a context in the
// text.
pub simd fn Trie.longest_context(self, history: [u32]) -> Context {
  recent = history.last_items(max_depth)
  var context = @empty_context()
  if recent.is_empty() or recent[recent.size - 1] >= @word_limit { return context }
  var code = @code_of(recent[recent.size - 1]), walk = @start_walk(code)
  shard = @shards[walk.shard]
  loop {
    child = shard.child(walk.node, walk.next)
    if child.count() <= 0 { return context }
    if child.is_leaf() {
      (rank, length) = @closest(shard, child, recent)
      if length <= walk.depth { return context }
      return walk.context(shard.around(child, rank, length), length)
    }

    if shard.word(walk.next) != code { return context }
    (walk.node, walk.depth) = (child, walk.depth + 1)
    context = walk.context(child, walk.depth)
    if walk.depth == recent.size { return context }
    code = @code_of(recent[recent.size - 1 - walk.depth])
    if not @choose_child(edit walk, code) { return context }
  }
}

// Returns the rank in a leaf whose context matches the most of `recent`, and how many words do.
fn Trie.closest(self, shard: Shard, leaf: Node, recent: [u32]) -> (u32, u8) {
  var low = leaf.first, high = leaf.end, best = (leaf.first, u8(0))
  while low < high {
    middle = low + (high - low) / 2
    position = shard.position(middle)
    length = u8(@matching_before(position, recent))
    if length == recent.size { return (middle, length) }
    if length > best.1 { best = (middle, length) }
    if @text.code_before(position, length) < @code_of(recent[recent.size - 1 - length]) {
      low = middle + 1
    } else {
      high = middle
    }
  }

  best
}

// Returns where one of the context's occurrences ends. They're numbered from 0.
pub fn Trie.position(self, context: Context, occurrence: Int) -> u32 {
  require 0 <= occurrence < context.count

  if context.length > 0 {
    return @shards[context.shard].position(u32(context.first + occurrence))
  }

  shard = @shard_starts.partition_point(start => start <= occurrence) - 1
  @shards[shard].position(u32(occurrence - @shard_starts[shard]))
}

// Returns the word after one of the context's occurrences.
pub fn Trie.follower(self, context: Context, occurrence: Int) -> u32 {
  @word_at(@position(context, occurrence))
}

// How many times the phrase occurs in the text. Occurrences may overlap.
pub fn Trie.count(self, phrase: [u32]) -> Int {
  // Nothing follows an occurrence at the very end, so it isn't a context.
  at_end = Int(@matching_before(@text.size, phrase) == phrase.size)
  context = @longest_context(phrase)
  if context.length == phrase.size { return at_end + context.count }
  if context.length < max_depth { return at_end }

  var count = at_end
  for occurrence in 0..context.count {
    count += Int(@matching_before(@position(context, occurrence), phrase) == phrase.size)
  }

  count
}

// How many of the last words of `words` are just before this position in the text.
fn Trie.matching_before(self, position: Int, words: [u32]) -> Int {
  most = min(position, words.size)
  for length in 0..most {
    if @word_at(position - 1 - length) != words[words.size - 1 - length] { return length }
  }

  most
}

pub data LevelSummary {
  contexts: Int = 0,  // those whose shorter form repeats, whether they have a node or share a leaf
  byte_size: Int = 0,
  searches: Int = 0,  // one for each occurrence in the text of a context with a node on this level
  probes: Int = 0,    // how many those searches take in all
  most_probes: Int = 0,
}

// Measures each level, by searching for every one of its nodes.
pub fn Trie.summarize(self) -> List<LevelSummary> {
  var levels = List.filled(max_depth, LevelSummary {}), depth = Int(@text.size > 1)
  for each in @shards {
    for rank in 0..each.size {
      // A context starts here for each length that isn't shared with the rank before.
      (before, after) = (Int(each.shared(rank)), Int(each.shared(rank + 1)))
      longest = min(max(before, after) + 1, max_depth)
      for length in before + 1..=min(longest, each.position(rank)) {
        levels[length - 1].contexts += 1
      }

      if longest > 1 { depth = max(depth, longest) }
    }

    @measure_children(each, each.root(), edit levels)
  }

  levels.truncate(depth)
  levels
}

fn Trie.measure_children(self, shard: Shard, parent: Node, edit levels: [LevelSummary]) {
  var first = parent.first
  for index in parent.from..parent.to {
    child = shard.child(parent, index)
    if child.first < first or child.end > parent.end { return }  // It's forged.
    first = max(child.first, child.end)
    probes = if levels.size == max_depth {
      1
    } else {
      shard.search(parent, min(shard.word(index), @word_limit), @code_limit()).probes
    }

    edit level = levels[0]
    level.byte_size += node_bytes
    level.searches += first - child.first
    level.probes += (first - child.first) * probes
    level.most_probes = max(level.most_probes, probes)
    if not child.is_leaf() and levels.size > 1 { @measure_children(shard, child, edit levels[1..]) }
  }
}
