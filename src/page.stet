// Lays a sermon's words out in lines and paragraphs.
import ./preacher

const line_width = 72

// A paragraph ends with the first sentence that takes it to this many words.
const paragraph_words = 70

pub type Page { text: List<u8>, column: Int, words_in_paragraph: Int }

// Whether a word is the first of a quoted passage, or the last.
pub data Marks { opens: Bool = false, closes: Bool = false }

pub fn Page.new() -> Page { Page { text: [], column: 0, words_in_paragraph: 0 } }

pub fn Page.add(edit self, word: [u8], marks: Marks = Marks {}) {
  width = word.count(byte => not is_utf8_continuation(byte)) + Int(marks.opens) + Int(marks.closes)
  if @words_in_paragraph > 0 {
    fits = @column + 1 + width <= line_width
    @text.push(if fits { ' ' } else { '\n' })
    @column = if fits { @column + 1 } else { 0 }
  }

  if marks.opens { @text.extend("«") }
  @text.extend(word)
  if marks.closes { @text.extend("»") }
  @column += width
  @words_in_paragraph += 1
  if @words_in_paragraph >= paragraph_words and preacher.ends_sentence(word) { @end_paragraph() }
}

pub fn Page.finish(take self) -> List<u8> {
  if @words_in_paragraph > 0 { @end_paragraph() }
  @text.extend("Amen.\n")
  @text
}

fn Page.end_paragraph(edit self) {
  @text.extend("\n\n")
  (@column, @words_in_paragraph) = (0, 0)
}

fn is_utf8_continuation(byte: u8) -> Bool { byte is 0x80..=0xbf }
