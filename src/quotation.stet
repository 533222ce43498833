// Finds what a sermon quotes. A word is quoted if it's one of eight in a row that are also in a
// row in the text. That depends on the words alone, and not on how they were drawn.
import ./lanes { Queue, max_lanes }
import ./trie { LeafSearch, Trie, Walk }

// Shorter runs are too often stock phrases.
const quote_length = 8

// A sermon that's being checked. Its *run* is the eight words before `end`.
type Lane {
  words: [u32],
  is_quoted: List<Bool>,
  end: Int = quote_length,
  walk: Walk = Walk.idle(),
  search: LeafSearch = LeafSearch.idle(),
}

// Which lanes are waiting for each kind of step.
type Queues { walking: Queue, in_leaf: Queue, comparing: Queue }

// Returns whether each word of each sermon is quoted.
pub simd fn find(trie: Trie, sermons: [[u32]]) -> List<List<Bool>> {
  require sermons.size <= max_lanes

  var lanes = sermons.map(words => Lane { words, is_quoted: List.filled(words.size, false) })
  var queues = Queues { walking: Queue(), in_leaf: Queue(), comparing: Queue() }
  for id, edit lane in lanes { lane.start_run(u8(id), trie, edit queues) }
  while not (queues.walking.is_empty()
      and queues.in_leaf.is_empty()
      and queues.comparing.is_empty()) {
    (walking, in_leaf) = (queues.walking.take_all(), queues.in_leaf.take_all())
    comparing = queues.comparing.take_all()
    for id in walking.items() { lanes[id].step(id, trie, edit queues) }
    for id in in_leaf.items() {
      edit lane = lanes[id]
      lane.search = trie.start_search(lane.walk, lane.words[lane.end - quote_length..lane.end])
      queues.comparing.push(id)
    }

    for id in comparing.items() {
      edit lane = lanes[id]
      if trie.compare(edit lane.search, lane.words[lane.end - quote_length..lane.end]) {
        queues.comparing.push(id)
      } else {
        lane.end_run(lane.search.length, lane.search.position, trie)
        lane.start_run(id, trie, edit queues)
      }
    }
  }

  var found = List<List<Bool>>()
  for lane in take lanes { found.push(take lane.is_quoted) }
  found
}

// A lane that has no run left joins no queue.
inline fn Lane.start_run(edit self, id: u8, trie: Trie, edit queues: Queues) {
  while @end <= @words.size and @words[@end - 1] >= trie.word_limit { @end += quote_length }
  if @end > @words.size { return }
  @walk = trie.start_walk(@words[@end - 1])
  queues.walking.push(id)
}

inline fn Lane.step(edit self, id: u8, trie: Trie, edit queues: Queues) {
  step = trie.step(edit @walk)
  if step == :leaf {
    queues.in_leaf.push(id)
  } else if step == :common and @walk.depth < quote_length {
    trie.aim(edit @walk, @words[@end - 1 - @walk.depth])
    queues.walking.push(id)
  } else {
    position = if step == :common {
      trie.position(trie.occurrence(@walk.common_context(), 0))
    } else {
      0
    }

    @end_run(@walk.depth, position, trie)
    @start_run(id, trie, edit queues)
  }
}

// The run's last `length` words are a context, and if that's all of them, it's before `position`.
inline fn Lane.end_run(edit self, length: u8, position: u32, trie: Trie) {
  // Nothing follows the words at the very end of the text, so they may not be a context.
  at_end = trie.matching_before(trie.text_size(), @words[@end - quote_length..@end])
  matched = max(length, at_end)
  if matched < quote_length {
    // The text lacks the last `matched + 1` words, and so every run that has them all.
    @end += quote_length - matched
    return
  }

  // The quotation goes on for at least as long as it keeps to this place in the text.
  start = @end - quote_length
  var next = if length == quote_length { Int(position) } else { trie.text_size() }
  while @end < @words.size and next < trie.text_size() and trie.word_at(next) == @words[@end] {
    (@end, next) = (@end + 1, next + 1)
  }

  @is_quoted[start..@end].fill(true)
  @end += 1
}
