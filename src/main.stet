// The command line. The files that it names are read and written by the modules in files/.
import cli
import cores
import io
import system
import ./book
import ./count_line
import ./files/loading { load }
import ./files/refusal { Refusal }
import ./files/saving { Unreported, learn }
import ./files/texts { read_texts }
import ./inspection
import ./intake { Intake }
import ./limit { MaxQuote }
import ./model { Draft, Image, Problem }
import ./preacher { Memory, Plan }
import ./sample
import ./source { InMemory }

const steady_memory = 2.0
const drift_memory = 5.0  // By here, nearly every word is quoted.
const sample_words = 200_000
const sample_seed = 1

// Preaches invented sermons from a back-off word model.
type Command =
  | preach(Preach)  // preach from a model, a text or the made-up sample
  | learn(texts: Texts, Learn)  // count the texts' word sequences, and save the model
  | sample(Sample)  // print a made-up body of preaching to learn from
  | count(model: cli.File, phrase: cli.Rest)  // print how often a phrase occurs in a model's text
  | inspect(model: cli.File)  // show a model's levels, and how quickly they're searched

Command is cli.Cli

type Positive = Int where it >= 1
type Texts = List<cli.FileOrDash> where it.size > 0

data Preach {
  model: cli.File?,  // preach from this saved model
  texts: List<cli.FileOrDash>,  // or learn these texts first
  memory: Memory?,  // words to remember, from 0 (word salad) to 12 (quotation) (2 by default)
  drift: Bool,  // lengthen the memory through each sermon, from 0 to --memory, or else to 5
  max_quote: MaxQuote?,  // quote or repeat at most N words in a row, from 1 to 12
  words: Positive = 250,  // the least number of words in a sermon
  sermons: Positive = 1,  // how many sermons to preach
  opening: Text?,  // begin each sermon with these words
  seed: u64?,  // the same seed gives the same sermons
  trim_amens: Bool,  // leave out each drawn "Amen." that's a whole sentence, if --max-quote allows
  mark: Bool,  // put « and » around quoted passages
  quiet: Bool,  // leave out the summary on standard error
} where model is none or texts.is_empty(), "give --model or a text, but not both"

Preach is cli.Cli {
  model as "--model MODEL"
  texts as "TEXT"
  memory as "-m --memory"
  words as "-w --words"
  sermons as "-n --sermons"
  opening as "--opening WORDS"
  seed as "-s --seed"
  quiet as "-q --quiet"
}

data Learn {
  out: cli.File,  // where to save the model
}

Learn is cli.Cli { out as "-o --out MODEL" }

data Sample {
  words: Positive = sample_words,  // print whole sermons until there are this many words
  seed: u64 = sample_seed,         // another seed makes up another text
}

Sample is cli.Cli { words as "-w --words", seed as "-s --seed" }

fn model_for(options: Preach) -> Image {
  if options.model is some(file) { return load(file) }
  draft = if options.texts.is_empty() { read_sample() } else { read_texts(options.texts, none) }
  draft.finish()
}

// Each of its sermons is taken in as a text, which saves making the whole sample and copying it.
fn read_sample() -> Draft {
  var taken = Intake.for_this_machine()
  sample.write(sample_words, sample_seed, sermon => taken.add(InMemory { file: sermon }))
  Draft.of(taken.finish())
}

fn preach(options: Preach) {
  image = model_for(options)
  plan = Plan {
    memory: options.memory else if options.drift { drift_memory } else { steady_memory },
    word_count: options.words,
    opening: system.raw_name_bytes(options.opening else ""),
    drifts: options.drift,
    max_quote: options.max_quote,
  }

  request = book.Request {
    plan,
    sermon_count: options.sermons,
    seed: options.seed else u64(Random.below(1_000_000_000)),
    marks_quotes: options.mark,
    trims_amens: options.trim_amens,
  }

  var tally = book.Tally {}
  io.with_stdout(add => {
    tally = book.write(image.model(), request, cores.count(), add)
  })

  if not options.quiet { io.print_error(tally.summary(request.seed)) }
}

fn count(file: cli.File, phrase: Str) {
  times = load(file).model().count(system.raw_name_bytes(phrase))
  io.with_stdout(add => add("{times}\n"))
}

fn run(arguments: [Str]) {
  count_line.check(arguments)
  match cli.read<Command>("sermon") {
    :preach(options) => preach(options)
    :learn(texts, options) => learn(texts, options.out.path())
    :sample(options) => io.with_stdout(add => sample.write(options.words, options.seed, add))
    // The Rest may start with `--`, and doesn't show whether an earlier one ended the options.
    :count(file, _) => count(file, count_line.phrase(arguments))
    :inspect(file) => io.with_stdout(add => add(inspection.report(load(file).model())))
  }
}

fn main() -> u8 {
  settings = Env.args()
  run(settings.map(setting => setting[..])) catch failure {
    message = match failure {
      Refusal(refusal) => refusal.message
      Problem(problem) => copy problem.message
      io.Error(e) => e.unquoted()
      cli.Error(e) => return cli.report(e)
      Unreported(_) => return 1
    }

    return io.report(1, "sermon: {system.unquoted_line(message)}")
  }

  0
}
