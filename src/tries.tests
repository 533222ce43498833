// Builds a trie straight from word numbers, with small pages and several shards.
import ./pages { Layout }
import ./shard
import ./sorting { Numbered, Shape }
import ./trie { Context, Trie }

pub data Listed { text: [u32] }

pub Listed is Numbered {
  spec fn numbers(self) -> [u32] { @text }
  fn read(self, from: Size, edit into: [u32]) { into.copy_from(@text[from..][..into.size]) }
}

pub fn with_trie(text: [u32], word_limit: u32, check: fn(Trie)) {
  shard_bits = max(word_limit.bit_width() - 2, 0)
  shape = Shape { text: Layout { size: text.size, word_limit, page_bits: 6 }, shard_bits }
  dealt = sorting.deal(shape, Listed { text })
  shards = List.filled_by(shape.shard_count(), index => {
    shard.encode(shape, index, dealt.sort(index), dealt.text())
  })

  check(Trie.new(shape, dealt.text(), shards.map(each => each[..])))
}

pub fn followers(trie: Trie, context: Context) -> List<u32> {
  List.filled_by(
    context.count,
    number => trie.word_at(trie.position(trie.occurrence(context, number))),
  )
}
