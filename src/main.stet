// The command line. Only this module touches files and streams.
import cli
import io
import system
import ./model { Model }
import ./sample
import ./vocabulary

const sample_words = 200_000
const sample_seed = 1

// Preaches invented sermons from a back-off word model.
type Command =
  | learn(texts: Texts, Learn)             // count the texts' word sequences, and save the model
  | sample(Sample)                         // print a made-up body of preaching to learn from
  | count(model: cli.File, phrase: Words)  // print how often a phrase occurs in a model's text

Command is cli.Cli

type Positive = Int where it >= 1
type Texts = List<cli.FileOrDash> where it.size > 0
type Words = List<Text> where it.size > 0

data Learn {
  out: cli.File,  // where to save the model
}

Learn is cli.Cli { out as "-o --out MODEL" }

data Sample {
  words: Positive = sample_words,  // print whole sermons until there are this many words
  seed: u64 = sample_seed,         // another seed makes up another text
}

type Refusal { message: Text }

// Refuses a text that's the same file as `output`, even if it's given as `< file`.
fn open_text(text: cli.FileOrDash, output: io.Stat?) -> io.Reader {
  (reader, input) = if text.path() is some(path) {
    (io.reader(path), io.stat(path))
  } else {
    file = io.open_stdin() else return io.stdin()
    stat = file.stat()
    (file.into_reader(), some(stat))
  }

  if input is some(source) and output is some(target) and source.is_same_file(target) {
    fail Refusal { message: "{text.text()}: the model would overwrite this text" }
  }

  reader
}

// Joins the texts in order.
fn read_texts(texts: [cli.FileOrDash], output: io.Stat?) -> List<u8> {
  var joined = List<u8>()
  for text in texts {
    contents = open_text(text, output).read_all(max_bytes: vocabulary.max_text_bytes)
    joined.extend(contents.strip_prefix("\u{feff}") else contents)
    joined.push('\n')
  }

  joined
}

fn learn_from(text: [u8]) -> Model {
  model.learn(text) catch problem { fail Refusal { message: problem.message } }
}

fn load(file: cli.File) -> Model {
  contents = io.read(file.path())
  model.load(contents) catch problem {
    fail Refusal { message: "{file.text()}: {problem.message}" }
  }
}

fn learn(texts: [cli.FileOrDash], out: Path) {
  file = model.save(learn_from(read_texts(texts, io.stat(out))))
  io.save_or_print(out, add => add(file))
}

fn run(command: Command) {
  match command {
    :learn(texts, options) => learn(texts, options.out.path())
    :sample(options) => io.with_stdout(add => sample.write(options.words, options.seed, add))
    :count(file, phrase) => Console.print("{load(file).count(phrase.join(" "))}")
  }
}

fn main() -> u8 {
  command = cli.read<Command>("sermon") catch e { return cli.report(e) }
  run(command) catch failure {
    message = match failure {
      Refusal(refusal) => refusal.message
      io.Error(e) => e.unquoted()
    }

    return io.report(1, "sermon: {system.unquoted_line(message)}")
  }

  0
}
