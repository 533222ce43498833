// A model or a UTF-16 file is refused as a text, and no other file is.
import server/scenarios { CommandResult, run_command }
import /src/kept { first_model, second_model }
import /src/main { expect_sermons, large_text, with_no_files, with_texts }

table Kind | refusal: Str {
  text     | ""
  model    | "it's a model, not a text; preach from it with --model"
  utf16    | "it's UTF-16; save it as UTF-8"
}

fn refused(name: Str, kind: Kind) -> CommandResult {
  CommandResult { exit_code: 1, stderr: "sermon: {name}: {kind.refusal}\n" }
}

table Giving  | arguments: Str               | name: Str {
  preached    | "preach given -w 1"          | "given"
  after_text  | "preach woes given -w 1"     | "given"
  piped       | "preach - -w 1"              | "standard input"
  learned     | "learn given -o model"       | "given"
  before_text | "learn given woes -o model"  | "given"
  among_texts | "learn woes - woes -o model" | "standard input"
}

// Only a text is learned, and only a model may be saved over.
fn expect_taken_for(kind: Kind, file: [u8], giving: Giving) {
  with_texts(() => {
    scenarios.write_file("given", file)
    scenarios.write_file("model", second_model)
    result = run_command(giving.arguments, input: file)
    if kind == :text {
      expect result.exit_code == 0
    } else {
      expect result == refused(giving.name, kind)
      expect scenarios.read_file_bytes("model") == second_model.list()
    }

    expect run_command("learn woes -o given").exit_code == if kind == :model { 0 } else { 1 }
  })
}

test "a model that's given as a text is refused" with scenarios {
  with_no_files(() => {
    scenarios.write_file("woes.txt", "Woe unto you, scribes! Woe unto you, blind guides!\n")
    scenarios.write_file("more.txt", "Blessed are the meek.\n")
    expect run_command("learn woes.txt -o vicar.model") == CommandResult {}
    expect run_command("preach vicar.model --seed 1") == refused("vicar.model", :model)
    expect run_command("learn more.txt vicar.model -o both.model") == refused("vicar.model", :model)
    expect scenarios.read_file_bytes("both.model") is none

    torn = "sermon model\n\u{2} and the rest is torn off.\n"
    expect run_command("preach - --seed 1", input: torn) == refused("standard input", :model)
  })
}

test "a text whose first line is a model's is learned" with scenarios {
  with_no_files(() => {
    scenarios.write_file("draft.txt", "sermon model\nfor Lent.\n")
    result = run_command("preach draft.txt --opening sermon --words 1 --memory 12 --seed 1")
    expect result.exit_code == 0 and result.stdout == "sermon model for Lent.\n\nAmen.\n"
  })
}

// A model from either release starts with this line, and then a byte of 0x82 or 2.
const first_line = "sermon model\n"

table Start      | before: Str | version: u8 | kind: Kind {
  first_release  | ""          | 0x82        | :model
  second_release | ""          | 2           | :model
  no_release     | ""          | 3           | :text
  after_a_space  | " "         | 2           | :text
  after_a_mark   | "\u{feff}"  | 0x82        | :text
}

test "a file's start decides both that it's refused as a text and that it may be replaced" (
  start: Start,
  rest: List<u8>,
  giving: Giving,
) with scenarios {
  file = concat([start.before, first_line, [start.version], rest])
  expect_taken_for(start.kind, file, giving)
}

test "a model from either release is refused, until it's cut back to its first line"
    with scenarios {
  model = each(first_model, second_model)
  size = each(first_line.size, first_line.size + 1, model.size)
  expect_taken_for(
    if size > first_line.size { :model } else { :text },
    model[..size],
    each(Giving.all),
  )
}

test "a model that's large enough to be read in parts is refused as a text" with scenarios {
  file = concat([each(first_model, second_model), large_text()])
  expect_taken_for(:model, file, each(Giving.before_text, Giving.piped))
}

test "two texts don't make a model, even if they'd start as one once they're joined"
    with scenarios {
  with_no_files(() => {
    scenarios.write_file("title", "sermon model")
    expect run_command("learn title - -o model", input: "\u{2} Amen.") == CommandResult {}
    expect run_command("count model sermon model \u{2} Amen.").stdout == "1\n"
  })
}

test "a text that Notepad saved as UTF-16 is refused" with scenarios {
  letters = "Woe unto you. Amen. Go home.".bytes.flat_map(byte => [byte, 0].list())
  with_no_files(() => {
    scenarios.write_file("notepad.txt", concat([[u8(0xff), 0xfe], letters]))
    expect run_command("learn notepad.txt -o model") == refused("notepad.txt", :utf16)
    expect scenarios.read_file_bytes("model") is none
    expect run_command("preach notepad.txt -w 3") == refused("notepad.txt", :utf16)
  })
}

table MarkByte | byte: u8 {
  ff           | 0xff
  fe           | 0xfe
  space        | ' '
}

fn kind_by_mark(file: [u8]) -> Kind {
  if file.be16(0) is some(0xfffe | 0xfeff) { :utf16 } else { :text }
}

test "a text's first two bytes decide whether it's refused as UTF-16, however it's given" (
  first: MarkByte,
  second: MarkByte,
  rest: List<MarkByte>,
  giving: Giving,
) with scenarios {
  file = concat([[first.byte, second.byte], rest.map(each => each.byte), " Amen."])
  expect_taken_for(kind_by_mark(file), file, giving)
}

test "UTF-16 is refused even if it's just its mark, or large enough to be read in parts"
    with scenarios {
  start = each([u8(0xff), 0xfe].list(), [u8(0xfe), 0xff].list(), [u8(0xff)].list())
  rest = if start.size == 2 and each(false, true) { large_text() } else { "" }
  file = concat([start, rest])
  expect_taken_for(kind_by_mark(file), file, each(Giving.after_text, Giving.piped))
}

test "a text can start with UTF-8's mark, or with the letters that UTF-16's stands for"
    with scenarios {
  with_no_files(() => {
    scenarios.write_file("marked.txt", "\u{feff}Woe unto\n")
    scenarios.write_file("thorn.txt", "ÿþ and þÿ.\n")
    expect_sermons(
      "marked.txt thorn.txt --opening Woe --memory 12 --words 4",
      "Woe unto ÿþ and þÿ.",
      1,
      "5 words, 0 quoted (0%), 0 by backing off",
    )
  })
}
