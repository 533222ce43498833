// Describes a model: its size, and how many probes its searches take.
import unicode
import ./model { Model }

pub fn report(model: Model) -> Text {
  var rows: List<List<Text>> = [["length", "contexts", "bytes", "mean probes", "most probes"]]
  for index, level in model.trie.summarize() {
    mean = if level.searches == 0 {
      "-"
    } else {
      (F64(level.probes) / F64(level.searches)).to_fixed(2)
    }

    rows.push([
      "{index + 1}",
      level.contexts.with_commas(),
      level.byte_size.with_commas(),
      mean,
      "{level.most_probes}",
    ])
  }

  words = model.trie.text_size().with_noun("word", "words")
  distinct = Int(model.vocabulary.word_count()).with_commas()
  "{words}, {distinct} different\n" + unicode.format_table(rows, [unicode.Align.right; 5])
}
