// Counts every context in a text of word numbers. A context is a run of words that another follows.
//
// Contexts are stored latest word first, so a node's children add one earlier word to it, and a
// single walk from the root passes every shorter context on its way to the longest. The text's
// positions are sorted by the words before them, which puts each context's followers in one
// stretch.
//
// The trie is cut into shards by the latest word. shard.stet describes their levels and leaves.
import ./pages { Pages }
import ./shard { Node, Shard, node_bytes }
import ./sorting { Shape, ShardBits, max_depth }

// It's read in place from the bytes that it's saved as.
pub type Trie {
  pub readonly word_limit: u32,  // every word's number is below this
  text: Pages,
  code_share: u32,  // 2^32 divided among the codes, to save dividing in a guess
  shard_bits: ShardBits,
  shards: List<Shard>,
  shard_starts: List<Int>,  // how many positions the earlier shards have
}

// A context of `length` words, whose followers are at a shard's ranks first..first + count. The
// empty context has those of all the shards.
pub type Context { pub readonly length: u8, pub readonly count: u32, shard: u32, first: u32 }

pub fn Trie.new(shape: Shape, take text: Pages, take shard_bytes: List<[u8]>) -> Trie {
  shards = List.filled_by(shard_bytes.size, index => Shard.new(shape, index, shard_bytes[index]))
  var shard_starts: List<Int> = [0]
  for index, each in shards { shard_starts.push(shard_starts[index] + each.size) }
  Trie {
    word_limit: shape.text.word_limit,
    text,
    code_share: u32.max_value() / (shape.text.word_limit + 2),
    shard_bits: shape.shard_bits,
    shards,
    shard_starts,
  }
}

pub fn Trie.text_size(self) -> Size { @text.size }

pub inline fn Trie.word_at(self, position: Int) -> u32 { @text.code_at(u32(position)) - 1 }

inline fn Trie.code_limit(self) -> u32 { @word_limit + 2 }

// Every word that the text lacks has the last code.
inline fn Trie.code_of(self, word: u32) -> u32 { min(word, @word_limit) + 1 }

// A walk from the root, which can be taken a step at a time (lanes.stet). It has come to `node`, a
// context of `depth` words, and is about to look for the child whose word has this code.
pub type Walk { shard: u32 = 0, pub readonly depth: u8 = 0, node: Node, code: u32 = 0 }

pub fn Walk.idle() -> Walk { Walk { node: Node { first: 0, end: 0, from: 0, to: 0 } } }

pub type Step =
  | common  // the walk has come to the longer context, which is its node
  | leaf    // its node is now the leaf that would have the longer context
  | absent  // there's no longer context, and the walk is as it was

// Starts a walk with a context's latest word, which has to be in the vocabulary.
pub inline fn Trie.start_walk(self, word: u32) -> Walk {
  require word < @word_limit

  code = word + 1
  shard = Int(code) >> @shard_bits
  @shards[shard].prefetch_child(@index_in_shard(code))
  Walk { shard: u32(shard), depth: 0, node: @shards[shard].root(), code }
}

inline fn Trie.index_in_shard(self, code: u32) -> u32 { u32(Int(code) & ((1 << @shard_bits) - 1)) }

// Gives a walk that has come to a common context the word before that.
pub inline fn Trie.aim(self, edit walk: Walk, word: u32) {
  walk.code = @code_of(word)
  @shards[walk.shard].prefetch_search(walk.node, walk.code * @code_share)
}

pub inline fn Trie.step(self, edit walk: Walk) -> Step {
  shard = @shards[walk.shard]
  var index = @index_in_shard(walk.code)
  if walk.depth > 0 {
    boundary = shard.search(walk.node, walk.code, @code_limit()).boundary
    if boundary == walk.node.from { return :absent }
    index = u32(boundary - 1)
  }

  child = shard.child(walk.node, index)
  if child.count() <= 0 { return :absent }
  if child.is_leaf() {
    shard.prefetch_leaf(child)
    walk.node = child
    return :leaf
  }

  if walk.depth > 0 and shard.word(index) != walk.code { return :absent }
  (walk.node, walk.depth) = (child, walk.depth + 1)
  :common
}

// The context that a walk has come to, if it's common.
pub inline fn Walk.common_context(self) -> Context { @context(@node, @depth) }

// Returns the `length` words before a position as a context, if it's in the leaf that the walk has
// come to. Since the position stands for the words, none of them has to be compared.
pub inline fn Trie.context_in_leaf(self, walk: Walk, position: u32, length: u8) -> Context? {
  shard = @shards[walk.shard]
  rank = try shard.rank_of(walk.node, position)
  walk.context(shard.around(walk.node, rank, length), length)
}

inline fn Walk.context(self, node: Node, length: u8) -> Context {
  Context { length, count: node.end - node.first, shard: @shard, first: node.first }
}

pub inline fn Trie.empty_context(self) -> Context {
  Context { length: 0, count: u32(@text.size), shard: 0, first: 0 }
}

// Returns the longest ending of `history`, of up to `max_depth` words, that's a context in the
// text.
pub simd fn Trie.longest_context(self, history: [u32]) -> Context {
  recent = history.last_items(max_depth)
  var context = @empty_context()
  if recent.is_empty() or recent[recent.size - 1] >= @word_limit { return context }
  var walk = @start_walk(recent[recent.size - 1])
  loop {
    match @step(edit walk) {
      :absent => return context
      :common => context = walk.common_context()
      :leaf => {
        var search = @start_search(walk, recent)
        while @compare(edit search, recent) {}
        if search.length == walk.depth { return context }
        node = @shards[walk.shard].around(walk.node, search.best_rank, search.length)
        return walk.context(node, search.length)
      }
    }

    if walk.depth == recent.size { return context }
    @aim(edit walk, recent[recent.size - 1 - walk.depth])
  }
}

// Bisects a leaf for the context that has the most of some recent words, a step at a time.
pub type LeafSearch {
  walk: Walk = Walk.idle(),     // its node has the ranks that are left
  key: u64 = 0,                 // the next few words, as `Pages.key_before` would give them
  pub readonly length: u8 = 0,  // the most words that have matched
  best_rank: u32 = 0,           // and where
  rank: u32 = 0,                // the rank to compare next
  // its position, which is the match once all the words have matched
  pub readonly position: u32 = 0,
}

pub fn LeafSearch.idle() -> LeafSearch { LeafSearch {} }

// Takes a walk that these words have led to a leaf.
pub inline fn Trie.start_search(self, walk: Walk, recent: [u32]) -> LeafSearch {
  var search = LeafSearch { walk, length: walk.depth }
  for word in recent[..recent.size - walk.depth].last_items(@text.key_words) {
    search.key = (search.key >> @text.width) | (u64(@code_of(word)) <<% (64 - @text.width))
  }

  @aim_at_middle(edit search)
  search
}

inline fn Trie.aim_at_middle(self, edit search: LeafSearch) {
  search.rank = search.walk.node.first + u32(search.walk.node.count() / 2)
  search.position = @shards[search.walk.shard].position(search.rank)
  @text.prefetch(search.position, search.walk.depth)
}

// Compares the words with one context. Returns whether there's another to compare.
pub inline fn Trie.compare(self, edit search: LeafSearch, recent: [u32]) -> Bool {
  depth = search.walk.depth
  key = @text.key_before(search.position, depth)
  var length = min(depth + @text.words_in_common(key, search.key), u8(recent.size))
  var is_before = key < search.key
  if length == depth + @text.key_words {
    while length < recent.size {
      (code, wanted) =
        (@text.code_before(search.position, length), @code_of(recent[recent.size - 1 - length]))
      is_before = code < wanted
      if code != wanted { break }
      length += 1
    }
  }

  search.best_rank = if length > search.length { search.rank } else { search.best_rank }
  search.length = max(search.length, length)
  if length == recent.size { return false }

  // A context can only do better if it has the words that matched here, and not the next.
  shard = @shards[search.walk.shard]
  edit left = search.walk.node
  (near, same) =
    (shard.around(left, search.rank, length), shard.around(left, search.rank, length + 1))
  left.first = if is_before { same.end } else { near.first }
  left.end = if is_before { near.end } else { same.first }
  if left.count() == 0 { return false }
  @aim_at_middle(edit search)
  true
}

// One of a context's occurrences, as a rank in a shard.
pub type Occurrence { shard: u32 = 0, rank: u32 = 0 }

pub fn Occurrence.idle() -> Occurrence { Occurrence {} }

// A context's occurrences are numbered from 0.
pub inline fn Trie.occurrence(self, context: Context, number: Int) -> Occurrence {
  require 0 <= number < context.count

  var shard = context.shard, rank = u32(context.first + number)
  if context.length == 0 {
    shard = u32(@shard_starts.partition_point(start => start <= number) - 1)
    rank = u32(number - @shard_starts[shard])
  }

  @shards[shard].prefetch_position(rank)
  Occurrence { shard, rank }
}

// How many words, up to its end, it takes to tell an occurrence from all others.
pub inline fn Trie.unique_length(self, occurrence: Occurrence) -> u8 {
  @shards[occurrence.shard].unique_length(occurrence.rank)
}

// Returns the position of the word after an occurrence, and starts to fetch the words there.
pub inline fn Trie.position(self, occurrence: Occurrence) -> u32 {
  position = @shards[occurrence.shard].position(occurrence.rank)
  @text.prefetch(position, 0)
  position
}

// How many times the phrase occurs in the text. Occurrences may overlap.
pub fn Trie.count(self, phrase: [u32]) -> Int {
  // Nothing follows an occurrence at the very end, so it isn't a context.
  at_end = Int(@matching_before(@text.size, phrase) == phrase.size)
  context = @longest_context(phrase)
  if context.length == phrase.size { return at_end + context.count }
  if context.length < max_depth { return at_end }

  var count = at_end
  for number in 0..context.count {
    position = @position(@occurrence(context, number))
    count += Int(@matching_before(position, phrase) == phrase.size)
  }

  count
}

// How many of the last words of `words` are just before this position in the text.
pub inline fn Trie.matching_before(self, position: Int, words: [u32]) -> Int {
  most = min(position, words.size)
  for length in 0..most {
    if @word_at(position - 1 - length) != words[words.size - 1 - length] { return length }
  }

  most
}

pub data LevelSummary {
  contexts: Int = 0,  // those whose shorter form repeats, whether they have a node or share a leaf
  byte_size: Int = 0,
  searches: Int = 0,  // one for each occurrence in the text of a context with a node on this level
  probes: Int = 0,    // how many those searches take in all
  most_probes: Int = 0,
}

// Measures each level, by searching for every one of its nodes.
pub fn Trie.summarize(self) -> List<LevelSummary> {
  var levels = List.filled(max_depth, LevelSummary {}), depth = Int(@text.size > 1)
  for each in @shards {
    for rank in 0..each.size {
      // A context starts here for each length that isn't shared with the rank before.
      (before, after) = (Int(each.shared(rank)), Int(each.shared(rank + 1)))
      longest = min(max(before, after) + 1, max_depth)
      for length in before + 1..=min(longest, each.position(rank)) {
        levels[length - 1].contexts += 1
      }

      if longest > 1 { depth = max(depth, longest) }
    }

    @measure_children(each, each.root(), edit levels)
  }

  levels.truncate(depth)
  levels
}

fn Trie.measure_children(self, shard: Shard, parent: Node, edit levels: [LevelSummary]) {
  var first = parent.first
  for index in parent.from..parent.to {
    child = shard.child(parent, index)
    if child.first < first or child.end > parent.end { return }  // It's forged.
    first = max(child.first, child.end)
    probes = if levels.size == max_depth {
      1
    } else {
      shard.search(parent, min(shard.word(index), @word_limit), @code_limit()).probes
    }

    edit level = levels[0]
    level.byte_size += node_bytes
    level.searches += first - child.first
    level.probes += (first - child.first) * probes
    level.most_probes = max(level.most_probes, probes)
    if not child.is_leaf() and levels.size > 1 { @measure_children(shard, child, edit levels[1..]) }
  }
}
