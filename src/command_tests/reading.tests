// How texts are read, even while something else is writing to them.
import sim
import server/scenarios { CommandResult, run_command }
import /src/intake { least_piecewise_bytes }
import /src/kept { second_model }
import /src/main { large_text, with_no_files, with_texts }
import /src/numbering { piece_bytes }

test "texts are joined in order, without their byte-order marks" with scenarios {
  with_texts(() => {
    expect run_command("learn blessings - woes -o model", input: "\u{feff}But") == CommandResult {}
    expect run_command("count model peacemakers. But Woe").stdout == "1\n"
  })
}

test "a text with no line end is kept apart from the next, and each loses its own mark"
    with scenarios {
  with_no_files(() => {
    scenarios.write_file("a.txt", "\u{feff}Woe Woe")
    scenarios.write_file("b.txt", "Woe unto you, scribes!\n")
    expect run_command("learn a.txt - b.txt -o vicar.model", input: "\u{feff}Woe")
      == CommandResult {}
    expect run_command("count vicar.model Woe Woe") == CommandResult { stdout: "3\n" }
  })
}

test "a large text that stays as it is can be learned" with scenarios {
  with_texts(() => {
    scenarios.write_file("large", "\u{feff}" + large_text())
    expect run_command("learn woes large blessings -o model") == CommandResult {}
    expect run_command("count model world. Woe unto you, scribes! Blessed").stdout == "1\n"
  })
}

type Learned = later_text | refused | first_text

// Writes over the text just before one of the command's file operations, if it has that many.
fn learn_while_changing(text: [u8], later: [u8], operation: Int) -> Learned? {
  scenarios.write_file("text", text)
  scenarios.write_file("model", second_model)
  (result, changed) = sim.pause_at_file_operation(
    operation,
    1m,
    () => run_command("learn text -o model"),
    _ => scenarios.write_file("text", later),
  )

  if changed is none { return none }
  if result.exit_code != 0 {
    message = "sermon: text: it has changed since it was read\n"
    expect result == CommandResult { exit_code: 1, stderr: message }
    expect scenarios.read_file_bytes("model") == second_model.list()
    return :refused
  }

  saved = scenarios.read_file_bytes("model")
  expect run_command("learn - -o first", input: "Woe unto you, scribes!") == CommandResult {}
  if saved == scenarios.read_file_bytes("first") { return :first_text }
  expect run_command("learn - -o later", input: later.words().list().join(" ")) == CommandResult {}
  expect saved == scenarios.read_file_bytes("later")
  :later_text
}

test "a large text that changes while it's being learned is refused" with scenarios {
  set_time_limit(120s)

  // It loses its last byte or all but its first words, or it's replaced by as much text or more.
  text = large_text()
  later = each(
    copy text[..text.size - 1],
    copy text[..8],
    text.upper_ascii(),
    text.upper_ascii() + " Amen.",
  )

  with_no_files(() => {
    var outcomes = List<Learned>()
    while learn_while_changing(text, later, outcomes.size + 1) is some(outcome) {
      outcomes.push(outcome)
    }

    // A change only goes unnoticed before the reading starts, or after it ends.
    expect outcomes.count(outcome => outcome == :refused) >= least_piecewise_bytes / piece_bytes
    outcomes.dedup()
    expect outcomes == [:later_text, :refused, :first_text]
  })
}

test "a large text that's rewritten halfway through, at the same size, is refused" with scenarios {
  text = large_text()
  with_no_files(() => {
    scenarios.write_file("large", text)
    (result, _) = sim.pause_at_file_operation(
      least_piecewise_bytes / piece_bytes / 2,
      1m,
      () => run_command("learn large -o model"),
      _ => scenarios.write_file("large", text.upper_ascii()),
    )

    expect run_command("count model Woe unto YOU, SCRIBES!").stdout != "1\n"
    expect result.stderr == "sermon: large: it has changed since it was read\n"
  })
}

test "a smaller text that changes while it's being learned gives one whole version" with scenarios {
  text = "Woe unto{" ".repeat(100_000)}you, scribes!"
  later = each(
    text.upper_ascii(),
    text.upper_ascii() + " Amen.",
    text + " Amen.",
    copy text[..text.size - 1],
    copy text[..8],
  )

  with_no_files(() => {
    var outcomes = List<Learned>()
    while learn_while_changing(text, later, outcomes.size + 1) is some(outcome) {
      outcomes.push(outcome)
    }

    outcomes.dedup()
    expect outcomes == [:later_text, :first_text]
  })
}
