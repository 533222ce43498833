// Counts every context in a text of word numbers. A context is a run of words that another follows.
//
// Contexts are stored latest word first, so a node's children add one earlier word to it, and a
// single walk from the root passes every shorter context on its way to the longest. The text's
// positions are sorted by the words before them, which puts each context's followers in one
// stretch.
//
// The trie is cut into shards by the latest word. shard.stet describes their levels and leaves.
part proofs/trie

import ./pages { Pages }
import ./plain { code_before, has_words }
import ./shard as shards { Node, Shard, node_bytes }
import ./sorting { Shape, ShardBits, max_depth }

// It's read in place from the bytes that it's saved as.
pub type Trie {
  pub readonly word_limit: u32,  // every word's number is below this
  text: Pages,
  code_share: u32,  // 2^32 divided among the codes, to save dividing in a guess
  shard_bits: ShardBits,
  shards: List<Shard>,
  shard_starts: List<Int>,  // how many positions the earlier shards have
  shape: ProofOnly<Shape>,
}

pub spec fn Trie.numbers(self) -> [u32] { @text.numbers() }

// Whether its shards are those of its text. That's so of any that was learned, but not if it's
// forged.
pub spec fn Trie.is_right(self) -> Bool {
  @text.layout == @shape.text
    and @text.hold(@numbers())
    and @word_limit == @shape.text.word_limit
    and @shard_bits == @shape.shard_bits
    and @shards.size == @shape.shard_count()
    and every index in 0..@shards.size { @has_shard(index) }
}

pub spec fn is_text_of(stored: Pages, shape: Shape, shard_bytes: [[u8]]) -> Bool {
  text = stored.numbers()
  stored.layout == shape.text
    and stored.hold(text)
    and shard_bytes.size == shape.shard_count()
    and every index, bytes in shard_bytes { shards.is_shard_of(text, shape, index, bytes) }
}

// A context of `length` words, whose followers are at a shard's ranks first..first + count. The
// empty context has those of all the shards.
pub type Context { pub readonly length: u8, pub readonly count: u32, shard: u32, first: u32 }

pub fn Trie.new(shape: Shape, take text: Pages, take shard_bytes: List<[u8]>) -> Trie {
  spec is_of_text = is_text_of(old text, shape, old shard_bytes)
  claim if is_of_text { result.is_right() and result.numbers() == text.numbers() }

  views = List.filled_by(shard_bytes.size, index => Shard.new(shape, index, shard_bytes[index]))
  prove if is_of_text {
    every index, each in views {
      each.is_for(text.numbers(), shape.first_code(index), shape.first_code(index + 1))
    }
  }

  var shard_starts: List<Int> = [0]
  for index, each in views { shard_starts.push(shard_starts[index] + each.size) }
  Trie {
    word_limit: shape.text.word_limit,
    text,
    code_share: u32.max_value() / (shape.text.word_limit + 2),
    shard_bits: shape.shard_bits,
    shards: views,
    shard_starts,
    shape: proof_only(shape),
  }
}

pub fn Trie.text_size(self) -> Size { @text.size }

pub inline fn Trie.word_at(self, position: Int) -> u32 {
  claim if @is_right() and 0 <= position < @text.size { result == @numbers()[position] }

  @text.code_at(u32(position)) - 1
}

inline fn Trie.code_limit(self) -> u32 { @word_limit + 2 }

// Every word that the text lacks has the last code.
inline fn Trie.code_of(self, word: u32) -> u32 { min(word, @word_limit) + 1 }

// A walk from the root, which can be taken a step at a time (lanes.stet). It has come to `node`, a
// context of `depth` words, and is about to look for the child whose word has this code.
pub type Walk { shard: u32 = 0, pub readonly depth: u8 = 0, node: Node, code: u32 = 0 }

pub fn Walk.idle() -> Walk { Walk { node: Node { first: 0, end: 0, from: 0, to: 0 } } }

pub type Step =
  | common  // the walk has come to the longer context, which is its node
  | leaf    // its node is now the leaf that would have the longer context
  | absent  // there's no longer context, and the walk is as it was

// Starts a walk with a context's latest word, which has to be in the vocabulary.
pub inline fn Trie.start_walk(self, word: u32) -> Walk {
  require word < @word_limit
  claim result.depth == 0 and result.code == word + 1
  claim if @is_right() { @is_at_node(result) }

  code = word + 1
  shard = Int(code) >> @shard_bits
  @shards[shard].prefetch_child(@index_in_shard(code))
  Walk { shard: u32(shard), depth: 0, node: @shards[shard].root(), code }
}

inline fn Trie.index_in_shard(self, code: u32) -> u32 { u32(Int(code) & ((1 << @shard_bits) - 1)) }

// Gives a walk that has come to a common context the word before that.
pub inline fn Trie.aim(self, edit walk: Walk, word: u32) {
  claim walk == Walk { ..old walk, code: @code_of(word) }

  walk.code = @code_of(word)
  @shards[walk.shard].prefetch_search(walk.node, walk.code * @code_share)
}

pub inline fn Trie.step(self, edit walk: Walk) -> Step {
  spec was_right = @is_right() and @is_at_node(old walk) and (old walk).depth < max_depth
  claim walk.shard == (old walk).shard and walk.depth == (old walk).depth + Int(result == :common)

  // The keys that it searches are sorted.
  claim if was_right and (old walk).depth > 0 {
    @shards[walk.shard].has_rising_keys((old walk).node)
  }

  // It never misses a word that's there.
  claim if was_right {
    every rank in Int((old walk).node.first)..(old walk).node.end {
      if @has_next_word(old walk, rank) {
        result != :absent and walk.node.first <= rank < walk.node.end
      }
    }
  }

  // And it never finds one that isn't.
  claim if was_right and result == :common {
    @is_at_node(walk)
      and every rank in Int(walk.node.first)..walk.node.end { @has_next_word(old walk, rank) }
  }

  claim if was_right and result == :leaf { @is_at_leaf(walk) }
  claim if was_right {
    (old walk).node.first <= walk.node.first and walk.node.end <= (old walk).node.end
  }

  shard = @shards[walk.shard]
  proof if was_right and walk.depth > 0 {
    shards.keys_rise(shard, @numbers(), walk.node, walk.depth)
  }

  var index = @index_in_shard(walk.code)
  if walk.depth > 0 {
    boundary = shard.search(walk.node, walk.code, @code_limit()).boundary
    proof if was_right {
      shards.boundary_is_after_child(shard, @numbers(), walk.node, walk.depth, walk.code, boundary)
    }

    if boundary == walk.node.from { return :absent }
    index = u32(boundary - 1)
  } else {
    proof if was_right { first_step_has_word(self, walk) }
  }

  child = shard.child(walk.node, index)
  if child.count() <= 0 { return :absent }
  if child.is_leaf() {
    shard.prefetch_leaf(child)
    walk.node = child
    return :leaf
  }

  if walk.depth > 0 and shard.word(index) != walk.code { return :absent }
  (walk.node, walk.depth) = (child, walk.depth + 1)
  :common
}

// The context that a walk has come to, if it's common.
pub inline fn Walk.common_context(self) -> Context { @context(@node, @depth) }

// Returns the `length` words before a position as a context, if it's in the leaf that the walk has
// come to. Since the position stands for the words, none of them has to be compared.
pub inline fn Trie.context_in_leaf(self, walk: Walk, position: u32, length: u8) -> Context? {
  // It has just the leaf's ranks that have those words.
  claim if @is_right() and @is_at_leaf(walk) and length <= max_depth and result is some(context) {
    context.shard == walk.shard
      and context.length == length
      and every other in Int(walk.node.first)..walk.node.end {
        (context.first <= other < context.first + context.count)
          == plain.agree(@numbers(), @position_of(walk.shard, other), position, length)
      }
  }

  shard = @shards[walk.shard]
  rank = try shard.rank_of(walk.node, position)
  run = shard.around(walk.node, rank, length)
  proof if @is_right() and @is_at_leaf(walk) and length <= max_depth {
    shards.run_has_those_that_agree(shard, @numbers(), walk.node, run, length, rank)
  }

  walk.context(run, length)
}

inline fn Walk.context(self, node: Node, length: u8) -> Context {
  Context { length, count: node.end - node.first, shard: @shard, first: node.first }
}

pub inline fn Trie.empty_context(self) -> Context {
  Context { length: 0, count: u32(@text.size), shard: 0, first: 0 }
}

// Returns the longest ending of `history`, of up to `max_depth` words, that's a context in the
// text.
pub simd fn Trie.longest_context(self, history: [u32]) -> Context {
  claim if @is_right() { @is_longest(result, history) }

  recent = history.last_items(max_depth)
  context = @longest_among(recent)
  proof if @is_right() { longest_is_of_history(self, context, history) }
  context
}

inline fn Trie.longest_among(self, recent: [u32]) -> Context {
  require recent.size <= max_depth
  claim if @is_right() { @is_longest(result, recent) }

  var context = @empty_context()
  proof if @is_right() { empty_context_is_right(self, recent) }
  if recent.is_empty() or recent[recent.size - 1] >= @word_limit { return context }
  var walk = @start_walk(recent[recent.size - 1])
  loop {
    invariant walk.depth < recent.size
      and walk.code == @wanted(recent, walk.depth)
      and context.length == walk.depth
    invariant if @is_right() {
      @is_at_node(walk)
        and @has_ranks(walk, walk.node, recent, walk.depth)
        and @is_context(context, recent)
    }

    spec before = walk
    step = @step(edit walk)
    proof if @is_right() { step_follows_words(self, before, walk, step, recent) }
    match step {
      :absent => return context
      :common => context = walk.common_context()
      :leaf => return @longest_in_leaf(walk, recent) else context
    }

    proof if @is_right() { ranks_are_context(self, walk, walk.node, recent, walk.depth) }
    if walk.depth == recent.size { return context }
    @aim(edit walk, recent[recent.size - 1 - walk.depth])
  }
}

// Returns none if the leaf has no more of the words than its parent does.
inline fn Trie.longest_in_leaf(self, walk: Walk, recent: [u32]) -> Context? {
  spec is_ready = @is_right() and @leads_to_leaf(recent, walk)
  claim if is_ready {
    if result is some(context) {
      @is_longest(context, recent)
    } else {
      @lacks(recent, walk.depth + 1)
    }
  }

  var search = @start_search(walk, recent)
  loop {
    if not @compare(edit search, recent) { break }
  }

  proof if is_ready { leaf_has_no_more(self, search, recent) }
  if search.length == walk.depth { return none }
  run = @shards[walk.shard].around(walk.node, search.best_rank, search.length)
  proof if is_ready { run_is_context(self, search, run, recent) }
  walk.context(run, search.length)
}

// Bisects a leaf for the context that has the most of some recent words, a step at a time.
pub type LeafSearch {
  walk: Walk = Walk.idle(),     // its node has the ranks that are left
  key: u64 = 0,                 // the next few words, as `Pages.key_before` would give them
  pub readonly length: u8 = 0,  // the most words that have matched
  best_rank: u32 = 0,           // and where
  rank: u32 = 0,                // the rank to compare next
  // its position, which is the match once all the words have matched
  pub readonly position: u32 = 0,
  leaf: ProofOnly<Walk>,  // the walk as it was at first
}

pub fn LeafSearch.idle() -> LeafSearch { LeafSearch { leaf: proof_only(Walk.idle()) } }

// Takes a walk that these words have led to a leaf.
pub inline fn Trie.start_search(self, walk: Walk, recent: [u32]) -> LeafSearch {
  claim if @is_right() and @leads_to_leaf(recent, walk) {
    result.leaf == walk and @is_searching(result, recent)
  }

  var search = LeafSearch { walk, length: walk.depth, leaf: proof_only(walk) }
  search.key = @key_of(recent[..recent.size - walk.depth].last_items(@text.key_words))
  @aim_at_middle(edit search)
  search
}

inline fn Trie.key_of(self, words: [u32]) -> u64 {
  proved require words.size <= @text.key_words
  claim if @is_right() {
    every index in 0..words.size {
      pages.word_of(result, @text.width, index) == @code_of(words[words.size - 1 - index])
    }
  }

  var key = u64(0)
  for done, word in words {
    invariant if @is_right() {
      every index in 0..done {
        pages.word_of(key, @text.width, index) == @code_of(words[done - 1 - index])
      }
    }

    proof if @is_right() { pages.key_takes_word(key, @code_of(word), @text.width, done) }
    key = (key >> @text.width) | (u64(@code_of(word)) <<% (64 - @text.width))
  }

  key
}

inline fn Trie.aim_at_middle(self, edit search: LeafSearch) {
  claim search == LeafSearch { ..old search, rank: search.rank, position: search.position }
  claim if @is_right() and @has_node(search.walk) { @is_aimed(search) }

  proof if @is_right() and @has_node(search.walk) { shard_is_sorted(self, search.walk.shard) }
  search.rank = search.walk.node.first + u32(search.walk.node.count() / 2)
  search.position = @shards[search.walk.shard].position(search.rank)
  @text.prefetch(search.position, search.walk.depth)
}

// Compares the words with one context. Returns whether there's another to compare.
pub inline fn Trie.compare(self, edit search: LeafSearch, recent: [u32]) -> Bool {
  spec was_right = @is_right() and @is_searching(old search, recent)
  claim search.leaf == (old search).leaf
  claim if was_right {
    if result { @is_searching(search, recent) } else { @has_found_best(search, recent) }
  }

  (length, is_before) = @match_words(search, recent)
  spec before = search
  search.best_rank = if length > search.length { search.rank } else { search.best_rank }
  search.length = max(search.length, length)
  if length == recent.size { return false }

  // A context can only do better if it has the words that matched here, and not the next.
  shard = @shards[search.walk.shard]
  edit left = search.walk.node
  (near, same) =
    (shard.around(left, search.rank, length), shard.around(left, search.rank, length + 1))
  left.first = if is_before { same.end } else { near.first }
  left.end = if is_before { near.end } else { same.first }
  proof if was_right {
    others_do_no_better(self, before, recent, length, is_before, near, same)
  }

  if left.count() == 0 { return false }
  @aim_at_middle(edit search)
  true
}

// Returns how many of the words the search's position has, and if that's not all of them, whether
// its context sorts before them.
inline fn Trie.match_words(self, search: LeafSearch, recent: [u32]) -> (u8, Bool) {
  spec is_ready = @is_right() and @is_searching(search, recent)
  claim if is_ready {
    result.0 >= search.walk.depth and @is_match(search.position, recent, result.0, result.1)
  }

  depth = search.walk.depth
  key = @text.key_before(search.position, depth)
  var length = min(depth + @text.words_in_common(key, search.key), u8(recent.size))
  var is_before = key < search.key
  proof if is_ready { keys_give_match(self, search, recent, key, length) }
  if length == depth + @text.key_words {
    while length < recent.size {
      invariant if is_ready {
        length >= depth and has_words(@numbers(), search.position, recent, length)
      }

      (code, wanted) =
        (@text.code_before(search.position, length), @code_of(recent[recent.size - 1 - length]))
      proof if is_ready { wanted_is_word(self, search.position, recent, length) }
      is_before = code < wanted
      if code != wanted { return (length, is_before) }
      length += 1
    }
  }

  (length, is_before)
}

// One of a context's occurrences, as a rank in a shard.
pub type Occurrence { shard: u32 = 0, rank: u32 = 0 }

pub fn Occurrence.idle() -> Occurrence { Occurrence {} }

// A context's occurrences are numbered from 0.
pub inline fn Trie.occurrence(self, context: Context, number: Int) -> Occurrence {
  require 0 <= number < context.count
  claim if context.length > 0 {
    result.shard == context.shard and result.rank == context.first + number
  }

  var shard = context.shard, rank = u32(context.first + number)
  if context.length == 0 {
    shard = u32(@shard_starts.partition_point(start => start <= number) - 1)
    rank = u32(number - @shard_starts[shard])
  }

  @shards[shard].prefetch_position(rank)
  Occurrence { shard, rank }
}

// How many words, up to its end, it takes to tell an occurrence from all others.
pub inline fn Trie.unique_length(self, occurrence: Occurrence) -> u8 {
  @shards[occurrence.shard].unique_length(occurrence.rank)
}

// Returns the position of the word after an occurrence, and starts to fetch the words there.
pub inline fn Trie.position(self, occurrence: Occurrence) -> u32 {
  spec is_inside = @is_right()
    and occurrence.shard < @shards.size
    and occurrence.rank < @shards[occurrence.shard].size
  claim if is_inside {
    result == @position_of(occurrence.shard, occurrence.rank) and result < @text.size
  }

  proof if is_inside { shard_is_sorted(self, occurrence.shard) }
  position = @shards[occurrence.shard].position(occurrence.rank)
  @text.prefetch(position, 0)
  position
}

// Returns the word after one of a context's occurrences. Every position follows the empty context,
// and those are numbered in the text's order here, which is quicker to read.
pub inline fn Trie.follower(self, context: Context, number: Int) -> u32 {
  require 0 <= number < context.count
  claim if @has_context(context) { result == @word_after(context, number) }

  @word_at(if context.length == 0 { number } else { Int(@position(@occurrence(context, number))) })
}

// How many times the phrase occurs in the text. Occurrences may overlap.
pub fn Trie.count(self, phrase: [u32]) -> Int {
  claim if @is_right() { result == plain.count(@numbers(), phrase) }

  // Nothing follows an occurrence at the very end, so it isn't a context.
  at_end = Int(@matching_before(@text.size, phrase) == phrase.size)
  context = @longest_context(phrase)
  proof plain.count_is_of_places(@numbers(), phrase)
  proof if @is_right() { context_has_places(self, context, phrase) }
  if context.length == phrase.size { return at_end + context.count }
  if context.length < max_depth { return at_end }

  spec places = @places_of(context)
  var count = at_end
  for number in 0..Int(context.count) {
    invariant if @is_right() {
      count
        == at_end
          + places[..number].count(place => has_words(@numbers(), place, phrase, phrase.size))
    }

    position = @position(@occurrence(context, number))
    prove if @is_right() { position == places[number] }
    count += Int(@matching_before(position, phrase) == phrase.size)
  }

  count
}

// How many of the last words of `words` are just before this position in the text.
pub inline fn Trie.matching_before(self, position: Int, words: [u32]) -> Int {
  claim if @is_right() and 0 <= position <= @text.size {
    has_words(@numbers(), position, words, result)
      and not has_words(@numbers(), position, words, result + 1)
      and (result == words.size) == has_words(@numbers(), position, words, words.size)
  }

  most = min(position, words.size)
  for length in 0..most {
    if @word_at(position - 1 - length) != words[words.size - 1 - length] { return length }
  }

  prove code_before(@numbers(), position, position) == 0
  most
}

pub data LevelSummary {
  contexts: Int = 0,  // those whose shorter form repeats, whether they have a node or share a leaf
  byte_size: Int = 0,
  searches: Int = 0,  // one for each occurrence in the text of a context with a node on this level
  probes: Int = 0,    // how many those searches take in all
  most_probes: Int = 0,
}

// Measures each level, by searching for every one of its nodes.
pub fn Trie.summarize(self) -> List<LevelSummary> {
  var levels = List.filled(max_depth, LevelSummary {}), depth = Int(@text.size > 1)
  for each in @shards {
    for rank in 0..each.size {
      // A context starts here for each length that isn't shared with the rank before.
      (before, after) = (Int(each.shared(rank)), Int(each.shared(rank + 1)))
      longest = min(max(before, after) + 1, max_depth)
      for length in before + 1..=min(longest, each.position(rank)) {
        levels[length - 1].contexts += 1
      }

      if longest > 1 { depth = max(depth, longest) }
    }

    @measure_children(each, each.root(), edit levels)
  }

  levels.truncate(depth)
  levels
}

fn Trie.measure_children(self, shard: Shard, parent: Node, edit levels: [LevelSummary]) {
  var first = parent.first
  for index in parent.from..parent.to {
    child = shard.child(parent, index)
    if child.first < first or child.end > parent.end { return }  // It's forged.
    first = max(child.first, child.end)
    probes = if levels.size == max_depth {
      1
    } else {
      shard.search(parent, min(shard.word(index), @word_limit), @code_limit()).probes
    }

    edit level = levels[0]
    level.byte_size += node_bytes
    level.searches += first - child.first
    level.probes += (first - child.first) * probes
    level.most_probes = max(level.most_probes, probes)
    if not child.is_leaf() and levels.size > 1 { @measure_children(shard, child, edit levels[1..]) }
  }
}
