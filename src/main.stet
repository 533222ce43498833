// The command line. Only this module touches files and streams.
import cli
import cores
import io
import system
import ./archive { Damaged }
import ./book
import ./inspection
import ./model { Image }
import ./preacher { Memory, Plan }
import ./sample
import ./vocabulary

const steady_memory = 2.0
const drift_memory = 5.0  // By here, nearly every word is quoted.
const sample_words = 200_000
const sample_seed = 1

// A file of this size is worth starting the other cores for.
const large_bytes = 1 << 20

// Preaches invented sermons from a back-off word model.
type Command =
  | preach(Preach)  // preach from a model, a text or the made-up sample
  | learn(texts: Texts, Learn)  // count the texts' word sequences, and save the model
  | sample(Sample)  // print a made-up body of preaching to learn from
  | count(model: cli.File, phrase: Words)  // print how often a phrase occurs in a model's text
  | inspect(model: cli.File)  // show a model's levels, and how quickly they're searched

Command is cli.Cli

type Positive = Int where it >= 1
type Texts = List<cli.FileOrDash> where it.size > 0
type Words = List<Text> where it.size > 0

data Preach {
  model: cli.File?,  // preach from this saved model
  texts: List<cli.FileOrDash>,  // or learn these texts first
  memory: Memory?,  // words to remember, from 0 (word salad) to 12 (quotation) (2 by default)
  drift: Bool,  // lengthen the memory through each sermon, from 0 to --memory, or else to 5
  words: Positive = 250,  // the least number of words in a sermon
  sermons: Positive = 1,  // how many sermons to preach
  opening: Text?,  // begin each sermon with these words
  seed: u64?,  // the same seed gives the same sermons
  mark: Bool,  // put « and » around quoted passages
  quiet: Bool,  // leave out the summary on standard error
} where model is none or texts.is_empty(), "give --model or a text, but not both"

Preach is cli.Cli {
  model as "--model MODEL"
  texts as "TEXT"
  memory as "-m --memory"
  words as "-w --words"
  sermons as "-n --sermons"
  opening as "--opening WORDS"
  seed as "-s --seed"
  quiet as "-q --quiet"
}

data Learn {
  out: cli.File,  // where to save the model
}

Learn is cli.Cli { out as "-o --out MODEL" }

data Sample {
  words: Positive = sample_words,  // print whole sermons until there are this many words
  seed: u64 = sample_seed,         // another seed makes up another text
}

Sample is cli.Cli { words as "-w --words", seed as "-s --seed" }

type Refusal { message: Text }

// Refuses a text that's the same file as `output`, even if it's given as `< file`.
fn open_text(text: cli.FileOrDash, output: io.Stat?) -> io.Reader {
  (reader, input) = if text.path() is some(path) {
    (io.reader(path), io.stat(path))
  } else {
    file = io.open_stdin() else return io.stdin()
    stat = file.stat()
    (file.into_reader(), some(stat))
  }

  if input is some(source) and output is some(target) and source.is_same_file(target) {
    fail Refusal { message: "{text.text()}: the model would overwrite this text" }
  }

  reader
}

// Joins the texts in order.
fn read_texts(texts: [cli.FileOrDash], output: io.Stat?) -> List<u8> {
  var joined = List<u8>()
  for text in texts {
    contents = open_text(text, output).read_all(max_bytes: vocabulary.max_text_bytes)
    joined.extend(contents.strip_prefix("\u{feff}") else contents)
    joined.push('\n')
  }

  joined
}

fn learn_from(text: [u8]) -> Image {
  model.learn(text) catch problem { fail Refusal { message: problem.message } }
}

fn load(file: cli.File) -> Image {
  {
    load_large(file.path()) else model.load(io.read(file.path()))
  } catch model.Problem(problem) {
    fail Refusal { message: "{file.text()}: {problem.message}" }
  }
}

// Reads a model on every core. Returns none unless it's a large file in the current format.
fn load_large(path: Path) -> Image? {
  stat = try io.stat(path)
  if stat.kind != :file or stat.size < large_bytes { return none }
  cores.use_huge_pages()
  file = io.open(path)
  if file.read_exact(0, archive.header.size) != archive.header.bytes.list() { return none }

  {
    index = archive.read_index(file.size(), (at, edit into) => read_fully(file, at, edit into))
    stretches = index.stretches(cores.count())
    checked = cores.map(stretches, stretch => {
      model.read_stretch(index.shape, stretch, (at, edit into) => read_fully(file, at, edit into))
    })

    Image.of(index, stretches, checked)
  } catch Damaged(_) {
    fail model.Problem.damaged
  }
}

fn read_fully(file: io.File, at: Int, edit into: [u8]) {
  if file.read_at(at, edit into) < into.size { fail file.error(:changed) }
}

fn learn(texts: [cli.FileOrDash], out: Path) {
  image = learn_from(read_texts(texts, io.stat(out)))
  io.save_or_print(out, add => image.save(add))
}

fn model_for(options: Preach) -> Image {
  if options.model is some(file) { return load(file) }
  if options.texts.is_empty() { return learn_from(sample.text(sample_words, sample_seed)) }
  learn_from(read_texts(options.texts, none))
}

fn preach(options: Preach) {
  source = model_for(options)
  plan = Plan {
    memory: options.memory else if options.drift { drift_memory } else { steady_memory },
    word_count: options.words,
    opening: system.raw_name_bytes(options.opening else ""),
    drifts: options.drift,
  }

  request = book.Request {
    plan,
    sermon_count: options.sermons,
    seed: options.seed else u64(Random.below(1_000_000_000)),
    marks_quotes: options.mark,
  }

  var tally = book.Tally {}
  io.with_stdout(add => {
    tally = book.write(source.model(), request, cores.count(), add)
  })

  if not options.quiet { io.print_error(tally.summary(request.seed)) }
}

fn run(command: Command) {
  match command {
    :preach(options) => preach(options)
    :learn(texts, options) => learn(texts, options.out.path())
    :sample(options) => io.with_stdout(add => sample.write(options.words, options.seed, add))
    :inspect(file) => io.with_stdout(add => add(inspection.report(load(file).model())))
    :count(file, words) => {
      phrase = system.raw_name_bytes(words.join(" "))
      Console.print("{load(file).model().count(phrase)}")
    }
  }
}

fn main() -> u8 {
  command = cli.read<Command>("sermon") catch e { return cli.report(e) }
  run(command) catch failure {
    message = match failure {
      Refusal(refusal) => refusal.message
      io.Error(e) => e.unquoted()
    }

    return io.report(1, "sermon: {system.unquoted_line(message)}")
  }

  0
}
