// Reads the models that the first release saved: a signature, the model's bytes, and their CRC-32.
//
// Only their words and their text are used. The rest is checked as it always was, and made anew.
import bytes { Bytes }
import crc
import ./archive { Damaged }
import ./column { Column }

// Every one starts with this byte after its signature, since a `Model` has two fields.
pub const first_byte: u8 = 0x82

const checksum_size = 4
const max_text_bytes = (1 << 32) - 1

pub data Model { vocabulary: Vocabulary, trie: Trie }
  where trie.word_limit == vocabulary.word_count()

Model is Bytes { is_saved = true }

pub type Vocabulary {
  pub readonly letters: List<u8>,
  pub readonly starts: Column,  // where each word starts in `letters`, and then where the last ends
} where 0 < starts.size <= max_text_bytes and starts.cuts(letters.size)

pub Vocabulary is Bytes

pub fn Vocabulary.word_count(self) -> u32 { u32(@starts.size - 1) }

pub type Trie {
  pub readonly word_limit: u32,  // every word's number is below this
  pub readonly text: Column,
  positions: Column,  // each index of `text`, sorted by the words before it, latest first
  levels: List<Level>,
} where is_well_formed(word_limit, text, positions, levels)

pub Trie is Bytes

data Level {
  first_child: Column,    // where each node of the level above has its children here, and the end
  words: Column,          // each node's earliest word
  counts_before: Column,  // the running total of the nodes' counts, from 0
}

// Takes what follows the signature.
pub fn load(rest: [u8]) -> Model {
  claim never panics

  if rest.size < checksum_size { fail Damaged {} }
  body = rest[..rest.size - checksum_size]
  if crc.crc32(0, body) != rest.load_le32(body.size) { fail Damaged {} }
  bytes.try_decode<Model>(body) else fail Damaged {}
}

// Whether the text's words are in the vocabulary, and the columns fit together.
fn is_well_formed(word_limit: u32, text: Column, positions: Column, levels: [Level]) -> Bool {
  if not (0 < text.size <= u32.max_value()) or positions.size != text.size { return false }
  if not text.is_below(word_limit) or not positions.is_below(text.size) { return false }

  var parent_totals: List<u32> = [0, u32(text.size)]
  for level in levels {
    if level.counts_before.size != level.words.size + 1 { return false }
    totals = level.counts_before.list()
    if not divides_counts(parent_totals, level.first_child.list(), totals) { return false }
    parent_totals = totals
  }

  true
}

// Whether each child has a count, and no parent's children have more between them than it does.
fn divides_counts(parent_totals: [u32], first_child: [u32], totals: [u32]) -> Bool {
  if first_child.size != parent_totals.size { return false }
  for child in 1..totals.size {
    if totals[child] <= totals[child - 1] { return false }
  }

  for parent in 1..parent_totals.size {
    (from, to) = (first_child[parent - 1], first_child[parent])
    if not (from <= to < totals.size) { return false }
    count = Int(parent_totals[parent]) - parent_totals[parent - 1]
    if Int(totals[to]) - totals[from] > count { return false }
  }

  true
}
