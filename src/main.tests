// These tests run the real main on a simulated machine.
import server/scenarios { CommandResult, check_all_or_nothing, check_concurrent, run_command }

const woes = "Woe unto you, scribes! Woe unto you, lawyers! Woe unto the world.\n"
const blessings = "Blessed are the meek. Blessed are the merciful. Blessed are the peacemakers."

fn with_texts(scene: fn()) {
  scenarios.run(main, autostart: false, files: [("woes", woes), ("blessings", blessings)], scene)
}

fn expect_refusal(arguments: Str, message: Str) {
  expect run_command(arguments) == CommandResult { exit_code: 1, stderr: "sermon: {message}\n" }
}

test "a model is learned, saved and asked for counts" with scenarios {
  with_texts(() => {
    expect run_command("learn woes -o model") == CommandResult {}
    expect run_command("count model Woe unto") == CommandResult { stdout: "3\n" }
    expect run_command("count model 'unto you,'").stdout == "2\n"
    expect run_command("count model the world.").stdout == "1\n"
    expect run_command("count model Blessed").stdout == "0\n"
  })
}

test "texts are joined in order, without their byte-order marks" with scenarios {
  with_texts(() => {
    expect run_command("learn blessings - woes -o model", input: "\u{feff}But") == CommandResult {}
    expect run_command("count model peacemakers. But Woe").stdout == "1\n"
  })
}

test "bad files are refused" with scenarios {
  with_texts(() => {
    expect_refusal("learn lost -o model", "lost: no such file or folder")
    expect_refusal("learn - -o model", "the text has no words")
    expect_refusal("count woes Woe", "woes: it isn't a sermon model")
    scenarios.write_file("torn", "sermon model\nand no more")
    expect_refusal("count torn Woe", "torn: the model is damaged")
    expect run_command("learn woes").exit_code == 2
  })
}

test "a model never overwrites its text" with scenarios {
  with_texts(() => {
    expect_refusal("learn blessings woes -o ./woes", "woes: the model would overwrite this text")
    expect scenarios.read_file("woes") == woes
  })
}

test "whatever fails, the saved model is the old one or the new one" with scenarios {
  with_texts(() => {
    expect run_command("learn woes -o model") == CommandResult {}
    check_all_or_nothing("learn blessings -o model", reads: ["count model the"])
  })
}

table Concurrent  | arguments: Str {
  learn_woes      | "learn woes -o model"
  learn_blessings | "learn blessings -o model"
  count           | "count model the"
}

test "two commands at once act as if one ran after the other" (
  first: Concurrent,
  second: Concurrent,
) with scenarios {
  with_texts(() => {
    expect run_command("learn woes blessings -o model") == CommandResult {}
    check_concurrent(first.arguments, second.arguments)
  })
}

test "the sample can be learned from" with scenarios {
  with_texts(() => {
    text = run_command("sample --words 1000 --seed 5").stdout
    expect text.bytes == sample.text(1000, 5)
    expect run_command("learn - -o model", input: text) == CommandResult {}
    expect run_command("count model Amen.").stdout == "{text.count("Amen.")}\n"
  })
}
