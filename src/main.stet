// The command line. Only this module touches files and streams.
import cli
import cores
import file_changes { Writer }
import io
import system
import ./archive { Buffer, Sink }
import ./book
import ./inspection
import ./intake { Intake, large_bytes, large_text_bytes }
import ./limit { MaxQuote }
import ./model { Draft, Image, Problem }
import ./preacher { Memory, Plan }
import ./sample
import ./source { InMemory, Source }
import ./vocabulary { max_text_bytes }

const steady_memory = 2.0
const drift_memory = 5.0  // By here, nearly every word is quoted.
const sample_words = 200_000
const sample_seed = 1

const sync_bytes = 4 << 20

// Preaches invented sermons from a back-off word model.
type Command =
  | preach(Preach)  // preach from a model, a text or the made-up sample
  | learn(texts: Texts, Learn)  // count the texts' word sequences, and save the model
  | sample(Sample)  // print a made-up body of preaching to learn from
  | count(model: cli.File, phrase: cli.Rest)  // print how often a phrase occurs in a model's text
  | inspect(model: cli.File)  // show a model's levels, and how quickly they're searched

Command is cli.Cli

// A Rest can only start straight after the model, so the arguments up to the phrase's first word
// are checked as this instead.
type CountStart =
  | count(model: Text, phrase: Words)  // print how often a phrase occurs in a model's text

CountStart is cli.Cli

type Positive = Int where it >= 1
type Texts = List<cli.FileOrDash> where it.size > 0
type Words = List<Text> where it.size > 0

data Preach {
  model: cli.File?,  // preach from this saved model
  texts: List<cli.FileOrDash>,  // or learn these texts first
  memory: Memory?,  // words to remember, from 0 (word salad) to 12 (quotation) (2 by default)
  drift: Bool,  // lengthen the memory through each sermon, from 0 to --memory, or else to 5
  max_quote: MaxQuote?,  // quote or repeat at most N words in a row, from 1 to 12
  words: Positive = 250,  // the least number of words in a sermon
  sermons: Positive = 1,  // how many sermons to preach
  opening: Text?,  // begin each sermon with these words
  seed: u64?,  // the same seed gives the same sermons
  trim_amens: Bool,  // leave out each drawn "Amen." that's a whole sentence, if --max-quote allows
  mark: Bool,  // put « and » around quoted passages
  quiet: Bool,  // leave out the summary on standard error
} where model is none or texts.is_empty(), "give --model or a text, but not both"

Preach is cli.Cli {
  model as "--model MODEL"
  texts as "TEXT"
  memory as "-m --memory"
  words as "-w --words"
  sermons as "-n --sermons"
  opening as "--opening WORDS"
  seed as "-s --seed"
  quiet as "-q --quiet"
}

data Learn {
  out: cli.File,  // where to save the model
}

Learn is cli.Cli { out as "-o --out MODEL" }

data Sample {
  words: Positive = sample_words,  // print whole sermons until there are this many words
  seed: u64 = sample_seed,         // another seed makes up another text
}

Sample is cli.Cli { words as "-w --words", seed as "-s --seed" }

type Refusal { message: Text }

// Refuses a text that's the same file as `output`, even if it's given as `< file`.
fn add_text(text: cli.FileOrDash, output: io.Stat?, edit taken: Intake) {
  given = if text.path() is some(path) { some(io.open(path)) } else { io.open_stdin() }
  file = given else return add_stream(io.stdin(), edit taken)
  opened = file.stat()
  if output is some(target) and opened.is_same_file(target) {
    fail Refusal { message: "{text.text()}: the model would overwrite this text" }
  }

  if opened.kind != :file or opened.size > max_text_bytes {
    add_stream(file.reader(), edit taken)
  } else if opened.size < large_text_bytes {
    // Unlike a Reader, this starts again if the file is rewritten.
    taken.add(InMemory { file: file.read_all(max_bytes: max_text_bytes) })
  } else {
    taken.add(OnDisk { file, file_size: file.size() })

    // It was read in pieces, which have to be from one version of it.
    if file.stat() != opened { fail file.error(:changed) }
  }
}

fn add_stream(take reader: io.Reader, edit taken: Intake) {
  // It may be too large to read whole, so its start can't be left for `taken` to refuse.
  _ = reader.fill(intake.start_bytes)
  intake.check_start(reader.buffered())
  taken.add(InMemory { file: reader.read_all(max_bytes: max_text_bytes) })
}

// Joins the texts in order.
fn read_texts(texts: [cli.FileOrDash], output: io.Stat?) -> Draft {
  var taken = Intake.new(Random.bytes(8).load_le64(0), cores.count())
  for text in texts {
    add_text(text, output, edit taken) catch Problem(problem) {
      if problem is :too_long { fail problem }  // That's of all the texts together.
      name = if text.path() is none { "standard input" } else { text.text() }
      fail Refusal { message: "{name}: {problem.message}" }
    }
  }

  Draft.of(taken.finish())
}

fn load(file: cli.File) -> Image {
  {
    load_large(file.path()) else model.load(io.read(file.path()))
  } catch Problem(problem) {
    fail Refusal { message: "{file.text()}: {problem.message}" }
  }
}

// Reads a model on every core. Returns none unless it's a large file in the current format.
fn load_large(path: Path) -> Image? {
  stat = try io.stat(path)
  if stat.kind != :file or stat.size < large_bytes { return none }
  cores.use_huge_pages()
  file = io.open(path)
  if file.read_exact(0, archive.header.size) != archive.header.bytes.list() { return none }

  read_model(file)
}

fn read_model(file: io.File) -> Image {
  claim never panics

  model.read(OnDisk { file, file_size: file.size() }, cores.count())
}

data OnDisk { file: read io.File, file_size: Size }

OnDisk is Source {
  spec fn contents(self) -> [u8]? { none }
  fn size(self) -> Size { @file_size }
  fn read(self, at: Size, edit into: [u8]) { read_fully(@file, at, edit into) }
}

fn read_fully(file: io.File, at: Int, edit into: [u8]) {
  // So as long as it doesn't change, a file is read just as it would be from memory.
  claim never uses files except [files.read]
  claim every contents: List<u8> {
    if succeeds and into.size > 0 and io.holds(file.name, contents) {
      appears_at(contents, into, at)
    }
  }

  if file.read_at(at, edit into) < into.size { fail file.error(:changed) }
}

// Whether saving here would cost nothing but an older model. Any other file may be someone's only
// copy of a text, even of the one that's being piped in.
fn is_safe_to_replace(out: Path) -> Bool {
  stat = io.stat(out) else return true
  if stat.kind != :file or stat.size == 0 { return true }
  model.starts_as_model(io.open(out).read_exact(0, archive.header.size) else [])
}

fn learn(texts: [cli.FileOrDash], out: Path) {
  draft = read_texts(texts, io.stat(out))

  // This comes after the reading, since the pipeline that gave the text may have saved it there.
  if not is_safe_to_replace(out) {
    fail Refusal { message: "{out.display()}: it isn't a sermon model, so it won't be overwritten" }
  }

  // A link such as /dev/stdout leads to a file that's open already, and can't be replaced.
  is_link = io.stat_no_follow(out)?.kind == :link
  match io.stat(out) {
    some(target) if target.kind != :file => {
      io.save_or_print(out, add => add(draft.save(Buffer {}).file))
    }
    some(target) if is_link and target.size == 0 => fill(out, draft.save(Buffer {}).file)
    some(_) if is_link and is_standard_stream(out) => fail not_empty(out)
    else => replace_whole(out, draft) catch e {
      if is_link and e.reason is :invalid { fail not_empty(out) }  // as for /dev/fd/3
      fail e
    }
  }
}

fn is_standard_stream(out: Path) -> Bool {
  io.is_same_file(out, "/dev/stdout") or io.is_same_file(out, "/dev/stderr")
}

// Whether a message would be written into the model that's there, as after `>> MODEL 2>&1`.
fn would_message_spoil(out: Path) -> Bool {
  io.is_same_file(out, "/dev/stderr")
    and (io.stat(out)?.size else 0) > 0
    and is_safe_to_replace(out)
}

fn not_empty(out: Path) -> Refusal {
  Refusal { message: "{out.display()}: it isn't empty, and can't be replaced or appended to" }
}

fn replace_whole(out: Path, draft: Draft) {
  file_changes.save_by_writer(out, (edit writer) => {
    Syncing { writer: used, .. } = draft.save(Syncing { writer: writer.take() })
    writer = used
  })
}

// Saves to an empty file, which may have to be written in place. It's left empty unless it ends up
// with just these bytes.
fn fill(out: Path, bytes: [u8]) {
  // Whoever opened it for us may have rights that we lack.
  file = io.open_to_write(out, create: false) catch io.Error { reason: :denied, .. } {
    return io.save_or_print(out, add => add(bytes))
  }

  // Two saves mustn't both find it empty. A lock that's held for long is only the caller's.
  file.lock(wait: 1s) catch io.Error { reason: :busy | :unsupported, .. } {}
  if file.size() > 0 { fail not_empty(out) }

  {
    io.save_or_print(out, add => add(bytes))

    // If it was replaced after all, this handle's file is still empty.
    if file.size() != 0 and file.size() != bytes.size {
      fail Refusal { message: "{out.display()}: something else has written to it" }
    }
  } catch failure {
    file.resize(0)
    fail failure
  }
}

// The file has to be synced before it's put in place. Starting on that early lets the disk work
// while the other cores sort.
type Syncing { writer: Writer, synced: Int = 0, accepted: ProofOnly<List<u8>> = proof_only([]) }

Syncing is Sink {
  spec fn written(self) -> [u8] { @accepted }

  fn add(edit self, more: [u8]) fails io.Error {
    claim if succeeds {
      Writer.add.calls.size == 1 and any Writer.add(_, bytes) returned _ { bytes == more }
    }

    @writer.add(more)
    if @writer.position() - @synced >= sync_bytes {
      @writer.sync()
      @synced = @writer.position()
    }

    @accepted = proof_only(@accepted + more)
  }
}

fn model_for(options: Preach) -> Image {
  if options.model is some(file) { return load(file) }
  if options.texts.is_empty() { return model.learn(sample.text(sample_words, sample_seed)) }
  read_texts(options.texts, none).finish()
}

fn preach(options: Preach) {
  source = model_for(options)
  plan = Plan {
    memory: options.memory else if options.drift { drift_memory } else { steady_memory },
    word_count: options.words,
    opening: system.raw_name_bytes(options.opening else ""),
    drifts: options.drift,
    max_quote: options.max_quote,
  }

  request = book.Request {
    plan,
    sermon_count: options.sermons,
    seed: options.seed else u64(Random.below(1_000_000_000)),
    marks_quotes: options.mark,
    trims_amens: options.trim_amens,
  }

  var tally = book.Tally {}
  io.with_stdout(add => {
    tally = book.write(source.model(), request, cores.count(), add)
  })

  if not options.quiet { io.print_error(tally.summary(request.seed)) }
}

fn run(command: Command, phrase: Str) {
  match command {
    :preach(options) => preach(options)
    :learn(texts, options) => learn(texts, options.out.path())
    :sample(options) => io.with_stdout(add => sample.write(options.words, options.seed, add))
    :inspect(file) => io.with_stdout(add => add(inspection.report(load(file).model())))
    :count(file, _) => {
      count = load(file).model().count(system.raw_name_bytes(phrase))
      io.with_stdout(add => add("{count}\n"))
    }
  }
}

// Takes the whole command line of a `count`. Its options end at the phrase's first word.
fn read_phrase(arguments: [Str]) -> Text {
  options_end = arguments.find("--")
  model_at = if options_end == 1 { 2 } else { 1 }
  first_word = List.filled_by(arguments.size, at => at).find_where(at => {
    at > model_at and at != options_end and arguments[at].words().count() > 0
  })

  _ = cli.parse<CountStart>("sermon", arguments.first_items((first_word else arguments.size) + 1))
  from = first_word else fail cli.invalid("sermon", "the phrase has no words")
  arguments[from..].join(" ")
}

fn main() -> u8 {
  settings = Env.args()
  arguments = settings.map(setting => setting[..])
  phrase = if arguments.first() == "count" {
    read_phrase(arguments) catch e { return cli.report(e) }
  } else {
    ""
  }

  command = cli.read<Command>("sermon") catch e { return cli.report(e) }
  run(command, phrase) catch failure {
    if command is :learn(_, options)
        and (would_message_spoil(options.out.path()) catch _ { false }) {
      return 1
    }

    message = match failure {
      Refusal(refusal) => refusal.message
      Problem(problem) => copy problem.message
      io.Error(e) => e.unquoted()
    }

    return io.report(1, "sermon: {system.unquoted_line(message)}")
  }

  0
}
