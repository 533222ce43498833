// Runs the real main on a simulated machine. Most such tests are in command_tests/, by subject.
import server/scenarios { CommandResult, run_command }
import ./kept { first_model, second_model }

pub const woes = "Woe unto you, scribes! Woe unto you, lawyers! Woe unto the world.\n"
const blessings = "Blessed are the meek. Blessed are the merciful. Blessed are the peacemakers."

pub fn with_no_files(scene: fn()) { scenarios.run(main, autostart: false, scene) }

// The disk starts with the files `woes` and `blessings`.
pub fn with_texts(scene: fn()) {
  scenarios.run(main, autostart: false, files: [("woes", woes), ("blessings", blessings)], scene)
}

pub fn expect_refusal(arguments: Str, message: Str) {
  expect run_command(arguments) == CommandResult { exit_code: 1, stderr: "sermon: {message}\n" }
}

test "a model is learned, saved and asked for counts" with scenarios {
  with_texts(() => {
    expect run_command("learn woes -o model") == CommandResult {}
    expect run_command("count model Woe unto") == CommandResult { stdout: "3\n" }
    expect run_command("count model 'unto you,'").stdout == "2\n"
    expect run_command("count model the world.").stdout == "1\n"
    expect run_command("count model Blessed").stdout == "0\n"
  })
}

test "bad files are refused" with scenarios {
  with_texts(() => {
    expect_refusal("learn lost -o model", "lost: no such file or folder")
    expect_refusal("learn - -o model", "the text has no words")
    expect_refusal("count woes Woe", "woes: it isn't a sermon model")
    scenarios.write_file("torn", "sermon model\nand no more")
    expect_refusal("count torn Woe", "torn: the model is damaged")
    expect run_command("learn woes").exit_code == 2
  })
}

test "the sample can be learned from" with scenarios {
  with_texts(() => {
    text = run_command("sample --words 1000 --seed 5").stdout
    expect text.bytes == sample.text(1000, 5)
    expect run_command("learn - -o model", input: text) == CommandResult {}
    expect run_command("count model Amen.").stdout == "{text.count("Amen.")}\n"
  })
}

pub fn expect_sermons(arguments: Str, sermon: Str, count: Int, summary: Str) {
  headed = List.filled_by(count, index => "SERMON {index + 1}\n\n{sermon}\n\nAmen.\n")
  expect run_command("preach {arguments} --sermons {count} --seed 1") == CommandResult {
    stdout: if count == 1 { "{sermon}\n\nAmen.\n" } else { headed.join("\n\n") },
    stderr: "{summary}; seed 1\n",
  }
}

test "inspect lists a model's levels" with scenarios {
  with_texts(() => {
    expect run_command("learn - -o model", input: "woe woe woe") == CommandResult {}
    expect run_command("inspect model").stdout == """
      3 words, 1 different
      length  contexts  bytes  mean probes  most probes
           1         1     24         1.00            1
           2         1      0            -            0

      """
  })
}

fn refused_as_model(name: Str) -> CommandResult {
  advice = "preach from it with --model"
  CommandResult { exit_code: 1, stderr: "sermon: {name}: it's a model, not a text; {advice}\n" }
}

test "a model that's given as a text is refused" with scenarios {
  with_texts(() => {
    scenarios.write_file("woes.txt", "Woe unto you, scribes! Woe unto you, blind guides!\n")
    scenarios.write_file("more.txt", "Blessed are the meek.\n")
    expect run_command("learn woes.txt -o vicar.model") == CommandResult {}
    expect run_command("preach vicar.model --seed 1") == refused_as_model("vicar.model")
    expect run_command("learn more.txt vicar.model -o both.model")
      == refused_as_model("vicar.model")
    expect scenarios.read_file_bytes("both.model") is none

    torn = "sermon model\n\u{2} and the rest is torn off.\n"
    expect run_command("preach - --seed 1", input: torn) == refused_as_model("standard input")
  })
}

test "but a text's first line can be a model's" with scenarios {
  with_texts(() => {
    scenarios.write_file("draft.txt", "sermon model\nfor Lent.\n")
    result = run_command("preach draft.txt --opening sermon --words 1 --memory 12 --seed 1")
    expect result.exit_code == 0 and result.stdout == "sermon model for Lent.\n\nAmen.\n"
  })
}

// It's nearly all spaces, which are quick to learn.
pub fn large_text() -> Text { "Woe unto{" ".repeat(large_text_bytes)}you, scribes!" }

// A model from either release starts with this line, and then a byte of 0x82 or 2.
const first_line = "sermon model\n"

table Giving  | arguments: Str               | name: Str {
  preached    | "preach given -w 1"          | "given"
  after_text  | "preach woes given -w 1"     | "given"
  piped       | "preach - -w 1"              | "standard input"
  learned     | "learn given -o model"       | "given"
  before_text | "learn given woes -o model"  | "given"
  among_texts | "learn woes - woes -o model" | "standard input"
}

fn expect_only_a_model_to_be_refused(file: [u8], is_model: Bool, giving: Giving) {
  with_texts(() => {
    scenarios.write_file("given", file)
    scenarios.write_file("model", second_model)
    result = run_command(giving.arguments, input: file)
    if is_model {
      expect result == refused_as_model(giving.name)
      expect scenarios.read_file_bytes("model") == second_model.list()
    } else {
      expect result.exit_code == 0
    }

    expect run_command("learn woes -o given").exit_code == if is_model { 0 } else { 1 }
  })
}

table Start      | before: Str | version: u8 | is_model: Bool {
  first_release  | ""          | 0x82        | true
  second_release | ""          | 2           | true
  no_release     | ""          | 3           | false
  after_a_space  | " "         | 2           | false
  after_a_mark   | "\u{feff}"  | 0x82        | false
}

test "a file's start decides both that it's refused as a text and that it may be replaced" (
  start: Start,
  rest: List<u8>,
  giving: Giving,
) with scenarios {
  file = concat([start.before, first_line, [start.version], rest])
  expect_only_a_model_to_be_refused(file, start.is_model, giving)
}

test "a model from either release is refused, until it's cut back to its first line"
    with scenarios {
  model = each(first_model, second_model)
  size = each(first_line.size, first_line.size + 1, model.size)
  expect_only_a_model_to_be_refused(model[..size], size > first_line.size, each(Giving.all))
}

test "so is one that's large enough to be read in parts" with scenarios {
  file = concat([each(first_model, second_model), large_text()])
  expect_only_a_model_to_be_refused(file, true, each(Giving.before_text, Giving.piped))
}

test "two texts don't make a model, even if they'd start as one once they're joined"
    with scenarios {
  with_texts(() => {
    scenarios.write_file("title", "sermon model")
    expect run_command("learn title - -o model", input: "\u{2} Amen.") == CommandResult {}
    expect run_command("count model sermon model \u{2} Amen.").stdout == "1\n"
  })
}

fn refused_as_utf16(name: Str) -> CommandResult {
  CommandResult { exit_code: 1, stderr: "sermon: {name}: it's UTF-16; save it as UTF-8\n" }
}

test "a text that Notepad saved as UTF-16 is refused" with scenarios {
  letters = "Woe unto you. Amen. Go home.".bytes.flat_map(byte => [byte, 0].list())
  with_texts(() => {
    scenarios.write_file("notepad.txt", concat([[u8(0xff), 0xfe], letters]))
    expect run_command("learn notepad.txt -o model") == refused_as_utf16("notepad.txt")
    expect scenarios.read_file_bytes("model") is none
    expect run_command("preach notepad.txt -w 3") == refused_as_utf16("notepad.txt")
  })
}

table MarkByte | byte: u8 {
  ff           | 0xff
  fe           | 0xfe
  space        | ' '
}

fn expect_only_utf16_to_be_refused(file: [u8], giving: Giving) {
  with_texts(() => {
    scenarios.write_file("given", file)
    scenarios.write_file("model", second_model)
    result = run_command(giving.arguments, input: file)
    if file.be16(0) is some(0xfffe | 0xfeff) {
      expect result == refused_as_utf16(giving.name)
      expect scenarios.read_file_bytes("model") == second_model.list()
    } else {
      expect result.exit_code == 0
    }
  })
}

test "a text's first two bytes decide whether it's refused as UTF-16, however it's given" (
  first: MarkByte,
  second: MarkByte,
  rest: List<MarkByte>,
  giving: Giving,
) with scenarios {
  file = concat([[first.byte, second.byte], rest.map(each => each.byte), " Amen."])
  expect_only_utf16_to_be_refused(file, giving)
}

test "even if it has no more than those, or is large enough to be read in parts" with scenarios {
  start = each([u8(0xff), 0xfe].list(), [u8(0xfe), 0xff].list(), [u8(0xff)].list())
  rest = if start.size == 2 and each(false, true) { large_text() } else { "" }
  expect_only_utf16_to_be_refused(concat([start, rest]), each(Giving.after_text, Giving.piped))
}

test "a text can start with UTF-8's mark, or with the letters that UTF-16's stands for"
    with scenarios {
  with_texts(() => {
    scenarios.write_file("marked.txt", "\u{feff}Woe unto\n")
    scenarios.write_file("thorn.txt", "ÿþ and þÿ.\n")
    expect_sermons(
      "marked.txt thorn.txt --opening Woe --memory 12 --words 4",
      "Woe unto ÿþ and þÿ.",
      1,
      "5 words, 0 quoted (0%), 0 by backing off",
    )
  })
}
