// What `count` takes its phrase to be.
import server/scenarios { CommandResult, run_command }
import /src/main { with_no_files, with_texts, woes }

test "a phrase with no words is refused" with scenarios {
  with_texts(() => {
    expect run_command("learn woes -o model") == CommandResult {}
    result = run_command("count model ''")
    expect result.stdout == "" and result.exit_code == 2
  })
}

test "a dash is part of a phrase, once that has begun" with scenarios {
  with_no_files(() => {
    scenarios.write_file("go.txt", "Go -- now. Go now. Go now. Go --hence. -- --help\n")
    expect run_command("learn go.txt -o go.model") == CommandResult {}
    expect run_command("count go.model Go -- now.") == CommandResult { stdout: "1\n" }
    expect run_command("count go.model Go --hence. -- --help") == CommandResult { stdout: "1\n" }
    expect run_command("count go.model -- now.") == CommandResult { stdout: "3\n" }
  })
}

table Argument | text: Str {
  empty        | ""
  blank        | " \t"
  no_break     | "\u{a0}"  // Only ASCII spaces part words, so this is one.
  word         | "Woe"
  padded       | " unto\n"
  two_words    | "Woe unto"
}

test "a count is of the text's words that start the phrase, however that's divided" (
  first: Argument,
  second: Argument?,
) with scenarios {
  arguments = [first.text].list() + (if second is some(more) { [more.text].list() } else { [] })
  (text, phrase) = (woes.words().list(), arguments.join(" "))
  wanted = phrase.words().list()
  with_texts(() => {
    expect run_command("learn woes -o model") == CommandResult {}
    result = run_command("count model '{arguments.join("' '")}'")
    if wanted.is_empty() {
      expect result.stdout == "" and result.exit_code == 2
    } else {
      starts = List.filled_by(text.size, at => text[at..].starts_with(wanted))
      expect result == CommandResult { stdout: "{starts.count(each => each)}\n" }
    }
  })
}

table Dashed | text: Str {
  word       | "Go"
  empty      | ""
  dash       | "-"
  dashes     | "--"
  joined     | "--hence."
  help       | "--help"
  letter     | "-h"
  known      | "--out"
  number     | "-3"
}

// What's typed before a phrase, and whether it has ended the options.
table Lead       | arguments: Str | is_literal: Bool {
  plain          | "model"        | false
  blank          | "model ' '"    | false
  dashes_first   | "-- model"     | true
  dashes_next    | "model --"     | true
  blank_and_more | "model '' --"  | true
}

test "a count is of the phrase that's typed, whatever follows its first word" (
  lead: Lead,
  first: Dashed,
  rest: List<Dashed>,
) with scenarios {
  is_word = first != :empty and (lead.is_literal or first is :word | :dash | :number)
  arguments = ([if is_word { first } else { :word }].list() + rest).map(each => copy each.text)
  with_no_files(() => {
    // Only the whole phrase is there once. With a word left out, it's there more often.
    words = arguments.join(" ").words().map(word => copy word)
    others = List.filled_by(words.size, at => (words[..at] + words[at + 1..]).join(" "))
    text = "{words.join(" ")} Lo {others.join(" Lo ")}"
    expect run_command("learn - -o model", input: text) == CommandResult {}
    expect run_command("count {lead.arguments} '{arguments.join("' '")}'")
      == CommandResult { stdout: "1\n" }
  })
}

test "an option before a phrase's first word is still an option" with scenarios {
  before = each("", "model", "model ''")
  with_no_files(() => {
    help = run_command("count {before} {each("--help", "-h")} model Go -- now.")
    expect help.exit_code == 0 and help.stdout.starts_with("usage: sermon count MODEL PHRASE...\n")
    expect run_command("count {before} --hence. model Go --help")
      == CommandResult { exit_code: 2, stderr: "sermon: unknown option --hence. (see --help)\n" }
  })
}

test "a blank argument doesn't start the phrase, so the options go on after it" with scenarios {
  with_no_files(() => {
    expect run_command("learn - -o vicar.model", input: "Woe unto you, scribes!\n")
      == CommandResult {}
    expect run_command("count vicar.model ' ' -- Woe") == CommandResult { stdout: "1\n" }
  })
}

const too_few = "too few arguments for MODEL PHRASE...: expected at least 2"

table Mistake  | arguments: Str       | message: Str {
  nothing      | ""                   | too_few
  no_phrase    | "model --"           | too_few
  blank_phrase | "-- model ' '"       | "the phrase has no words"
  all_blank    | "'' ''"              | "the phrase has no words"
  blank_model  | "'' Woe"             | "MODEL: the path is empty"
  option       | "model --hence. Woe" | "unknown option --hence."
}

test "a bad command line for `count` has its own message" with scenarios {
  mistake = each(Mistake.all)
  with_no_files(() => {
    expect run_command("count {mistake.arguments}")
      == CommandResult { exit_code: 2, stderr: "sermon: {mistake.message} (see --help)\n" }
  })
}

test "the program's help lists `count` with its operands" with scenarios {
  with_no_files(() => {
    expect run_command(each("--help", "help count")).stdout.contains(" count MODEL [PHRASE...]")
  })
}
