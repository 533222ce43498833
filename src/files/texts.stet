// Reads the texts that a command names.
import cli
import io
import /src/intake { Intake, least_piecewise_bytes }
import /src/model { Draft, Problem }
import /src/source { InMemory }
import /src/vocabulary { max_text_bytes }
import ./on_disk { OnDisk }
import ./refusal { Refusal }

// Joins the texts in order.
pub fn read_texts(texts: [cli.FileOrDash], output: io.Stat?) -> Draft {
  var taken = Intake.for_this_machine()
  for text in texts {
    add_text(text, output, edit taken) catch Problem(problem) {
      if problem is :too_long { fail problem }  // That's of all the texts together.
      name = if text.path() is none { "standard input" } else { text.text() }
      fail Refusal { message: "{name}: {problem.message}" }
    }
  }

  Draft.of(taken.finish())
}

// Refuses a text that's the same file as `output`, even if it's given as `< file`.
fn add_text(text: cli.FileOrDash, output: io.Stat?, edit taken: Intake) {
  given = if text.path() is some(path) { some(io.open(path)) } else { io.open_stdin() }
  file = given else return add_stream(io.stdin(), edit taken)
  opened = file.stat()
  if output is some(target) and opened.is_same_file(target) {
    fail Refusal { message: "{text.text()}: the model would overwrite this text" }
  }

  if opened.kind != :file or opened.size > max_text_bytes {
    add_stream(file.reader(), edit taken)
  } else if opened.size < least_piecewise_bytes {
    // Unlike a Reader, this starts again if the file is rewritten.
    taken.add(InMemory { file: file.read_all(max_bytes: max_text_bytes) })
  } else {
    taken.add(OnDisk { file, file_size: file.size() })

    // It was read in pieces, which have to be from one version of it.
    if file.stat() != opened { fail file.error(:changed) }
  }
}

fn add_stream(take reader: io.Reader, edit taken: Intake) {
  // It may be too large to read whole, so its start can't be left for `taken` to refuse.
  _ = reader.fill(intake.start_bytes)
  intake.check_start(reader.buffered())
  taken.add(InMemory { file: reader.read_all(max_bytes: max_text_bytes) })
}
