// `count`'s options end at its phrase's first word, which std/cli has no way to declare. It ends
// them at `--`, or else straight after the model if the phrase is a `cli.Rest`.
//
// So main's `Command` has a Rest, which lets anything through, and `check` first applies the usual
// rules as far as that word. The two can't be one parse. std/cli only reads a `cli.File` from the
// real command line, and a stand-in for that would need an opt-out, and hide from the limits which
// files the program uses.
import cli

// How `count` is described in its own help and messages.
type Usage =
  | count(model: Text, phrase: Words)  // print how often a phrase occurs in a model's text

Usage is cli.Cli

type Words = List<Text> where it.size > 0

// Fails if the command is `count`, and it has an option before its phrase, or no phrase.
pub fn check(arguments: [Str]) {
  if arguments.first() != "count" { return }
  line = Line.of(arguments)
  _ = cli.parse<Usage>("sermon", line.start)
  if line.phrase.is_empty() { fail cli.invalid("sermon", "the phrase has no words") }
}

pub fn phrase(arguments: [Str]) -> Text { Line.of(arguments).phrase.join(" ") }

// `start` has the arguments up to and including the phrase's first word, or all of them.
type Line { start: [Str], phrase: [Str] }

// The phrase starts at the first argument after the model that has a word, leaving aside the `--`
// that ends the options.
fn Line.of(arguments: [Str]) -> Line {
  var has_model = false, have_options_ended = false
  for at in 1..arguments.size {
    if arguments[at] == "--" and not have_options_ended {
      have_options_ended = true
    } else if not has_model {
      has_model = true
    } else if arguments[at].words().count() > 0 {
      return Line { start: arguments[..=at], phrase: arguments[at..] }
    }
  }

  Line { start: arguments, phrase: [] }
}
