// Lays a sermon's words out in lines and paragraphs.
import masks
import ./preacher
import ./vocabulary { Vocabulary, padding }

const line_width = 72

// A paragraph ends with the first sentence that takes it to this many words.
const paragraph_words = 70

// Room for a word's space, marks and paragraph break.
const most_extras = 7

// `text` is filled up to `size`, and has room after that for whole vectors to be written.
type Typesetter { text: List<u8>, size: Size, column: Int = 0, words_in_paragraph: Int = 0 }

// Adds a sermon to `text`. Its first words are spelled as in `opening`. Quoted passages are marked
// unless `is_quoted` is empty.
pub simd fn lay_out(
  vocabulary: Vocabulary,
  opening: [[u8]],
  words: [u32],
  is_quoted: [Bool],
  edit text: List<u8>,
) {
  var typesetter = Typesetter { size: text.size, text: text.take() }
  for at, word in opening {
    typesetter.add(concat([word, [u8(0); padding]]), word.size, marks_at(is_quoted, at))
  }

  for at in opening.size..words.size {
    if at + 16 < words.size { vocabulary.prefetch(words[at + 8], words[at + 16]) }
    (letters, size) = vocabulary.padded_spelling(words[at])
    typesetter.add(letters, size, marks_at(is_quoted, at))
  }

  text = take typesetter.text
  text.truncate(typesetter.size)
  text.extend(if typesetter.words_in_paragraph > 0 { "\n\nAmen.\n" } else { "Amen.\n" })
}

// Whether a word is the first of a quoted passage, or the last.
data Marks { opens: Bool = false, closes: Bool = false }

inline fn marks_at(is_quoted: [Bool], at: Int) -> Marks {
  if is_quoted.is_empty() { return Marks {} }
  Marks {
    opens: is_quoted[at] & (is_quoted.get(at - 1) != true),
    closes: is_quoted[at] & (is_quoted.get(at + 1) != true),
  }
}

// The word is the first `size` of the letters, and has padding after it. What may or may not be
// needed is always written, and then written over, since a branch would be hard to predict.
inline fn Typesetter.add(edit self, letters: [u8], size: Size, marks: Marks) {
  require size + padding <= letters.size

  room = size + padding + most_extras
  if @size + room > @text.size { @text.grow_to(@size + room + 4096, 0) }
  edit out = @text[@size..@size + room]

  width = characters_in(letters, size) + Int(marks.opens) + Int(marks.closes)
  gap = Int(@words_in_paragraph > 0)
  fits = @column + gap + width <= line_width
  out[0] = if fits { ' ' } else { '\n' }
  @column = width + (if fits { @column + gap } else { 0 })

  out[gap..gap + 2].copy_from("«")
  start = gap + 2 * Int(marks.opens)
  out[start..start + padding].copy_from(letters[..padding])
  if size > padding { out[start..start + size].copy_from(letters[..size]) }
  out[start + size..start + size + 2].copy_from("»")
  var end = start + size + 2 * Int(marks.closes)

  @words_in_paragraph += 1
  if @words_in_paragraph >= paragraph_words and preacher.ends_sentence(letters[..size]) {
    out[end..end + 2].copy_from("\n\n")
    (end, @column, @words_in_paragraph) = (end + 2, 0, 0)
  }

  @size += end
}

// A word that isn't UTF-8 is taken to have a character for each byte, as in Latin-1.
inline fn characters_in(letters: [u8], size: Size) -> Int {
  continuations = continuations_in(letters, size)
  if continuations == 0 or letters[..size].utf8() is none { size } else { size - continuations }
}

inline fn continuations_in(letters: [u8], size: Size) -> Int {
  if size > padding {
    return letters[..size].count(byte => is_utf8_continuation(byte))
  }

  first = letters[..padding]
  continuations = masks.bitmask_x16(k => is_utf8_continuation(first[k]))
  (Int(continuations) & ((1 << size) - 1)).count_ones()
}

inline fn is_utf8_continuation(byte: u8) -> Bool { (byte & 0xc0) == 0x80 }
