part of trie

spec fn Trie.has_shard(self, index: Int) -> Bool {
  opaque
  0 <= index < min(@shards.size, @shape.shard_count())
    and @shards[index].is_for(@numbers(), @shape.first_code(index), @shape.first_code(index + 1))
}

spec fn Trie.position_of(self, shard: Int, rank: Int) -> Int {
  if 0 <= shard < @shards.size { @shards[shard].all_positions().get(rank) else 0 } else { 0 }
}

spec fn Trie.has_code(self, shard: Int, code: Int) -> Bool {
  0 <= shard < @shape.shard_count()
    and @shape.first_code(shard) <= code < @shape.first_code(shard + 1)
}

proof fn shard_is_sorted(trie: Trie, shard: Int) {
  require trie.is_right(), 0 <= shard < trie.shards.size

  spec positions = trie.shards[shard].all_positions()
  claim trie.shards[shard].is_sorted(trie.numbers())
  claim plain.are_all_after(
    trie.numbers(),
    trie.shape.first_code(shard),
    trie.shape.first_code(shard + 1),
    positions,
  )
  claim every position in positions { 0 <= position < trie.text.size }
}

// Walks

spec fn Trie.has_node(self, walk: Walk) -> Bool {
  walk.shard < @shards.size and walk.node.first < walk.node.end <= @shards[walk.shard].size
}

// Whether the walk is at its shard's root, or at a common context.
pub spec fn Trie.is_at_node(self, walk: Walk) -> Bool {
  shard = @shards.get(walk.shard) else return false
  if walk.depth == 0 {
    return walk.node == shard.root() and @has_code(walk.shard, walk.code)
  }

  @has_node(walk)
    and shard.all_share(walk.node, walk.depth)
    and shard.divides(@numbers(), walk.node, walk.depth)
}

pub spec fn Trie.is_at_leaf(self, walk: Walk) -> Bool { @has_node(walk) and walk.node.is_leaf() }

// Whether a rank's context goes on with the word that the walk is looking for.
pub spec fn Trie.has_next_word(self, walk: Walk, rank: Int) -> Bool {
  code_before(@numbers(), @position_of(walk.shard, rank), walk.depth) == walk.code
}

proof fn first_step_has_word(trie: Trie, walk: Walk) {
  require trie.is_right(), trie.is_at_node(walk), walk.depth == 0

  spec first_code = trie.shape.first_code(walk.shard)
  spec shard = trie.shards[walk.shard]
  claim Int(walk.code) & ((1 << trie.shard_bits) - 1) == walk.code - first_code
  claim shard.has_word(trie.numbers(), first_code, walk.code - first_code)
  claim shard.all_share(shard.child_of(shard.root(), walk.code - first_code), 1)

  unfold trie.has_shard(walk.shard)
  sorting.code_has_one_shard(trie.shape, walk.code)
  prove Int(walk.code) & ((1 << trie.shard_bits) - 1)
    == walk.code - ((Int(walk.code) >> trie.shard_bits) << trie.shard_bits)
}

// Contexts

// The code that a walk looks for at this depth.
spec fn Trie.wanted(self, words: [u32], depth: Int) -> Int {
  min(words.get(words.size - 1 - depth) else 0, @word_limit) + 1
}

proof fn wanted_is_word(trie: Trie, position: Int, words: [u32], depth: Int) {
  require trie.is_right(), 0 <= depth < words.size
  claim has_words(trie.numbers(), position, words, depth + 1)
    == (has_words(trie.numbers(), position, words, depth)
      and code_before(trie.numbers(), position, depth) == trie.wanted(words, depth))
}

// Whether the walk is in the words' shard, and the node has just the ranks with their last
// `length`.
spec fn Trie.has_ranks(self, walk: Walk, node: Node, words: [u32], length: Int) -> Bool {
  walk.shard < @shards.size
    and 0 < words.size
    and @has_code(walk.shard, words[words.size - 1] + 1)
    and node.first <= node.end <= @shards[walk.shard].size
    and every rank in 0..Int(@shards[walk.shard].size) {
      (node.first <= rank < node.end)
        == has_words(@numbers(), @position_of(walk.shard, rank), words, length)
    }
}

// The positions of a context's occurrences, by their numbers.
pub spec fn Trie.places_of(self, context: Context) -> [Int] {
  claim result.size == context.count

  range_list(0, context.count).map(number => @position_of(context.shard, context.first + number))
}

// Whether it's the last of the words, with one occurrence for each place where the text goes on
// from them.
pub spec fn Trie.is_context(self, context: Context, words: [u32]) -> Bool {
  opaque
  places = plain.places_after(@numbers(), words, context.length)
  context.length <= min(words.size, max_depth)
    and 0 < context.count == places.size
    and (context.length == 0
      or (context.shard < @shards.size
        and context.first + context.count <= @shards[context.shard].size
        and is_permutation(@places_of(context), places)))
}

// Whether the text never goes on from the last `length` of the words.
pub spec fn Trie.lacks(self, words: [u32], length: Int) -> Bool {
  every position in 0..@numbers().size { not has_words(@numbers(), position, words, length) }
}

pub spec fn Trie.is_longest(self, context: Context, words: [u32]) -> Bool {
  @is_context(context, words) and (context.length == max_depth or @lacks(words, context.length + 1))
}

proof fn empty_context_is_right(trie: Trie, words: [u32]) {
  require trie.is_right()
  claim trie.is_context(trie.empty_context(), words)
  claim if words.size == 0 or words[words.size - 1] >= trie.word_limit { trie.lacks(words, 1) }
}

proof fn ranks_are_context(trie: Trie, walk: Walk, node: Node, words: [u32], length: u8) {
  require trie.is_right(),
    trie.has_ranks(walk, node, words, length),
    node.first < node.end,
    0 < length <= min(words.size, max_depth)
  claim trie.is_context(walk.context(node, length), words)

  positions = trie.shards[walk.shard].all_positions()
  plain.ranks_are_places(
    trie.numbers(),
    trie.shape.first_code(walk.shard),
    trie.shape.first_code(walk.shard + 1),
    positions,
    node.first,
    node.end,
    words,
    length,
  )
  prove trie.places_of(walk.context(node, length)) == positions[node.first..node.end]
}

proof fn shard_lacks(trie: Trie, shard: Int, words: [u32], length: Int) {
  require trie.is_right(),
    0 < words.size,
    trie.has_code(shard, words[words.size - 1] + 1),
    0 < length
  require every rank in 0..Int(trie.shards[shard].size) {
    not has_words(trie.numbers(), trie.position_of(shard, rank), words, length)
  }

  claim trie.lacks(words, length)

  if length <= words.size {
    plain.ranks_are_places(
      trie.numbers(),
      trie.shape.first_code(shard),
      trie.shape.first_code(shard + 1),
      trie.shards[shard].all_positions(),
      0,
      0,
      words,
      length,
    )
  }
}

proof fn step_follows_words(trie: Trie, before: Walk, walk: Walk, step: Step, words: [u32]) {
  require trie.is_right(),
    trie.has_ranks(before, before.node, words, before.depth),
    before.depth < words.size <= max_depth
  require before.code == trie.wanted(words, before.depth),
    walk.shard == before.shard,
    walk.depth == before.depth + Int(step == :common)
  require before.node.first <= walk.node.first, walk.node.end <= before.node.end
  require every rank in Int(before.node.first)..before.node.end {
    if trie.has_next_word(before, rank) {
      step != :absent and walk.node.first <= rank < walk.node.end
    }
  }

  require if step == :common {
    trie.has_node(walk)
      and every rank in Int(walk.node.first)..walk.node.end { trie.has_next_word(before, rank) }
  }

  require if step == :leaf { trie.is_at_leaf(walk) }

  claim if step == :absent { trie.lacks(words, before.depth + 1) }
  claim if step == :common { trie.has_ranks(walk, walk.node, words, walk.depth) }
  claim if step == :leaf { trie.leads_to_leaf(words, walk) }

  prove every rank in 0..Int(trie.shards[walk.shard].size) {
    has_words(trie.numbers(), trie.position_of(walk.shard, rank), words, before.depth + 1)
      == (before.node.first <= rank < before.node.end and trie.has_next_word(before, rank))
  }

  if step == :absent { shard_lacks(trie, walk.shard, words, before.depth + 1) }
}

proof fn longest_is_of_history(trie: Trie, context: Context, history: [u32]) {
  spec recent = history.last_items(max_depth)

  require trie.is_longest(context, recent)

  claim trie.is_longest(context, history)

  text = trie.numbers()
  prove every position in 0..text.size {
    has_words(text, position, recent, context.length)
        == has_words(text, position, history, context.length)
      and (context.length == max_depth
        or has_words(text, position, recent, context.length + 1)
          == has_words(text, position, history, context.length + 1))
  }

  filter_same(
    range_list(0, text.size),
    position => has_words(text, position, recent, context.length),
    position => has_words(text, position, history, context.length),
  )
}

proof fn context_has_places(trie: Trie, context: Context, phrase: [u32]) {
  require trie.is_right(), trie.is_longest(context, phrase)

  spec places = plain.places_after(trie.numbers(), phrase, phrase.size)
  claim context.length <= phrase.size
  claim if context.length == phrase.size { places.size == context.count }
  claim if context.length < min(phrase.size, max_depth) { places.size == 0 }
  claim if context.length > 0 {
    context.shard < trie.shards.size
      and context.first + context.count <= trie.shards[context.shard].size
      and places.size == trie.places_of(context)
        .count(place => has_words(trie.numbers(), place, phrase, phrase.size))
  }

  unfold trie.is_context(context, phrase)
  plain.longer_places(trie.numbers(), phrase, context.length, phrase.size, trie.numbers().size)
  if context.length < min(phrase.size, max_depth) {
    prove every position in 0..trie.numbers().size {
      not has_words(trie.numbers(), position, phrase, phrase.size)
    } by {
      prove not has_words(trie.numbers(), position, phrase, context.length + 1)
    }
  }
}

// Leaves

// Whether the walk's leaf has the words so far, and every rank that has the next as well.
pub spec fn Trie.leads_to_leaf(self, words: [u32], walk: Walk) -> Bool {
  @is_at_leaf(walk)
    and walk.depth < words.size <= max_depth
    and @has_code(walk.shard, words[words.size - 1] + 1)
    and every rank in 0..Int(@shards[walk.shard].size) {
      position = @position_of(walk.shard, rank)
      if walk.node.first <= rank < walk.node.end {
        has_words(@numbers(), position, words, walk.depth)
      } else {
        not has_words(@numbers(), position, words, walk.depth + 1)
      }
    }
}

spec fn Trie.is_aimed(self, search: LeafSearch) -> Bool {
  search.walk.node.first <= search.rank < search.walk.node.end
    and search.position == @position_of(search.walk.shard, search.rank)
    and search.position < @text.size
}

// Whether no rank of the leaf but those in first..end has more words than the best so far.
spec fn Trie.has_best_outside(
  self,
  search: LeafSearch,
  words: [u32],
  first: Int,
  end: Int,
) -> Bool {
  leaf = search.leaf
  @leads_to_leaf(words, leaf)
    and leaf.depth <= search.length <= words.size
    and (search.length == leaf.depth
      or (leaf.node.first <= search.best_rank < leaf.node.end
        and has_words(
          @numbers(),
          @position_of(leaf.shard, search.best_rank),
          words,
          search.length,
        )))
    and every rank in Int(leaf.node.first)..leaf.node.end {
      first <= rank < end
        or not has_words(@numbers(), @position_of(leaf.shard, rank), words, search.length + 1)
    }
}

pub spec fn Trie.is_searching(self, search: LeafSearch, words: [u32]) -> Bool {
  (leaf, left) = (search.leaf, search.walk.node)
  search.walk.shard == leaf.shard
    and search.walk.depth == leaf.depth
    and leaf.node.first <= left.first
    and left.end <= leaf.node.end
    and @is_aimed(search)
    and @has_best_outside(search, words, left.first, left.end)
    and every index in 0..min(@text.key_words, words.size - leaf.depth) {
      pages.word_of(search.key, @text.width, index) == @wanted(words, leaf.depth + index)
    }
}

pub spec fn Trie.has_found_best(self, search: LeafSearch, words: [u32]) -> Bool {
  @has_best_outside(search, words, 0, 0)
}

// Whether the position has just `length` of the words, and the next sorts as `is_before` says.
spec fn Trie.is_match(self, position: Int, words: [u32], length: Int, is_before: Bool) -> Bool {
  (code, wanted) = (code_before(@numbers(), position, length), @wanted(words, length))
  has_words(@numbers(), position, words, length)
    and (length == words.size or (code != wanted and is_before == (code < wanted)))
}

proof fn keys_give_match(trie: Trie, search: LeafSearch, words: [u32], key: u64, length: Int) {
  spec depth = search.walk.depth
  spec same = min((key ^ search.key).leading_zeros() / trie.text.width, trie.text.key_words)

  require trie.is_right(), trie.is_searching(search, words), length == min(depth + same, words.size)
  require pages.is_key(
    key,
    trie.text.width,
    trie.text.key_words,
    trie.numbers(),
    search.position,
    depth,
  )

  claim has_words(trie.numbers(), search.position, words, length)
  claim if length < depth + trie.text.key_words {
    trie.is_match(search.position, words, length, key < search.key)
  }

  pages.keys_compare(key, search.key, trie.text.width, trie.text.key_words)
  pages.pages_read_back(trie.text, trie.numbers())
}

proof fn others_do_no_better(
  trie: Trie,
  search: LeafSearch,
  words: [u32],
  length: Int,
  is_before: Bool,
  near: Node,
  same: Node,
) {
  spec left = search.walk.node

  require trie.is_right(),
    trie.is_searching(search, words),
    trie.is_match(search.position, words, length, is_before),
    length < words.size
  require trie.shards[search.walk.shard].is_run(left, near, length),
    near.first <= search.rank < near.end
  require trie.shards[search.walk.shard].is_run(left, same, length + 1),
    same.first <= search.rank < same.end

  spec first = if is_before { same.end } else { near.first }
  spec end = if is_before { near.end } else { same.first }

  claim first <= end
  claim every rank in Int(left.first)..left.end {
    first <= rank < end
      or not has_words(trie.numbers(), trie.position_of(search.walk.shard, rank), words, length + 1)
  }

  (shard, text) = (trie.shards[search.walk.shard], trie.numbers())
  shards.run_has_those_that_agree(shard, text, left, near, length, search.rank)
  shards.run_has_those_that_agree(shard, text, left, same, length + 1, search.rank)
  prove every rank in Int(left.first)..left.end {
    first <= rank < end
      or not has_words(text, trie.position_of(search.walk.shard, rank), words, length + 1)
  } by {
    shards.codes_rise(shard, text, near, length, min(rank, search.rank), max(rank, search.rank))
  }
}

proof fn leaf_has_no_more(trie: Trie, search: LeafSearch, words: [u32]) {
  require trie.is_right(), trie.has_found_best(search, words)
  claim trie.lacks(words, search.length + 1)

  shard_lacks(trie, search.leaf.shard, words, search.length + 1)
}

proof fn run_is_context(trie: Trie, search: LeafSearch, run: Node, words: [u32]) {
  spec leaf = search.leaf

  require trie.is_right(), trie.has_found_best(search, words), search.length > leaf.depth
  require trie.shards[leaf.shard].is_run(leaf.node, run, search.length),
    run.first <= search.best_rank < run.end

  claim trie.is_context(leaf.context(run, search.length), words)

  (text, best) = (trie.numbers(), trie.position_of(leaf.shard, search.best_rank))
  shards.run_has_those_that_agree(
    trie.shards[leaf.shard],
    text,
    leaf.node,
    run,
    search.length,
    search.best_rank,
  )

  ranks_are_context(trie, leaf, run, words, search.length)
}

// Followers

// The word after one of a context's occurrences.
pub spec fn Trie.word_after(self, context: Context, number: Int) -> Int {
  position = if context.length == 0 {
    number
  } else {
    @position_of(context.shard, context.first + number)
  }

  plain.code_at(@numbers(), position) - 1
}

pub spec fn Trie.has_context(self, context: Context) -> Bool {
  @is_right()
    and if context.length == 0 {
      context.count == @text.size
    } else {
      context.shard < @shards.size and context.first + context.count <= @shards[context.shard].size
    }
}

// How many of the context's occurrences this word follows.
pub spec fn Trie.times_after(self, context: Context, word: Int) -> Int {
  range_list(0, context.count).count(number => @word_after(context, number) == word)
}

pub proof fn followers_come_after(trie: Trie, context: Context, words: [u32], word: Int) {
  require trie.is_right(), trie.is_context(context, words)
  claim trie.has_context(context)
  claim trie.times_after(context, word)
    == plain.times_after(trie.numbers(), words, context.length, word)

  unfold trie.is_context(context, words)
  text = trie.numbers()
  if context.length == 0 {
    prove plain.places_after(text, words, 0) == range_list(0, text.size)
  } else {
    prove trie.times_after(context, word)
      == trie.places_of(context).count(place => plain.code_at(text, place) - 1 == word)
  }
}
