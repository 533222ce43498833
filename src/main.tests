// Runs the real main on a simulated machine. Most such tests are in command_tests/, by subject.
import server/scenarios { CommandResult, run_command }
import ./intake { least_piecewise_bytes }

pub const woes = "Woe unto you, scribes! Woe unto you, lawyers! Woe unto the world.\n"
const blessings = "Blessed are the meek. Blessed are the merciful. Blessed are the peacemakers."

pub fn with_no_files(scene: fn()) { scenarios.run(main, autostart: false, scene) }

// The disk starts with the files `woes` and `blessings`.
pub fn with_texts(scene: fn()) {
  scenarios.run(main, autostart: false, files: [("woes", woes), ("blessings", blessings)], scene)
}

pub fn expect_refusal(arguments: Str, message: Str) {
  expect run_command(arguments) == CommandResult { exit_code: 1, stderr: "sermon: {message}\n" }
}

pub fn expect_sermons(arguments: Str, sermon: Str, count: Int, summary: Str) {
  headed = List.filled_by(count, index => "SERMON {index + 1}\n\n{sermon}\n\nAmen.\n")
  expect run_command("preach {arguments} --sermons {count} --seed 1") == CommandResult {
    stdout: if count == 1 { "{sermon}\n\nAmen.\n" } else { headed.join("\n\n") },
    stderr: "{summary}; seed 1\n",
  }
}

// It's nearly all spaces, which are quick to learn.
pub fn large_text() -> Text { "Woe unto{" ".repeat(least_piecewise_bytes)}you, scribes!" }

test "a model is learned, saved and asked for counts" with scenarios {
  with_texts(() => {
    expect run_command("learn woes -o model") == CommandResult {}
    expect run_command("count model Woe unto") == CommandResult { stdout: "3\n" }
    expect run_command("count model 'unto you,'").stdout == "2\n"
    expect run_command("count model the world.").stdout == "1\n"
    expect run_command("count model Blessed").stdout == "0\n"
  })
}

test "the README's first example runs as shown" with scenarios {
  with_no_files(() => {
    scenarios.write_file("advent.txt", run_command("sample --words 20000 --seed 1").stdout)
    scenarios.write_file("lent.txt", run_command("sample --words 20000 --seed 2").stdout)
    expect run_command("learn advent.txt lent.txt --out vicar.model") == CommandResult {}
    sermon = """
      Shall the yoke is patience, and lastly of the turnip, and told no one
      but the merchant. And the wheelbarrow is in the wilderness, and told no
      one but the centurion.
      """
    summary = "31 words, 20 quoted (64%), 0 by backing off"
    expect_sermons("--model vicar.model --words 30", sermon, 1, summary)
  })
}

test "bad files are refused" with scenarios {
  with_texts(() => {
    expect_refusal("learn lost -o model", "lost: no such file or folder")
    expect_refusal("learn - -o model", "the text has no words")
    expect_refusal("count woes Woe", "woes: it isn't a sermon model")
    scenarios.write_file("torn", "sermon model\nand no more")
    expect_refusal("count torn Woe", "torn: the model is damaged")
    expect run_command("learn woes").exit_code == 2
  })
}

test "the sample can be learned from" with scenarios {
  with_no_files(() => {
    text = run_command("sample --words 1000 --seed 5").stdout
    expect text.bytes == sample.text(1000, 5)
    expect run_command("learn - -o model", input: text) == CommandResult {}
    expect run_command("count model Amen.").stdout == "{text.count("Amen.")}\n"
  })
}

test "inspect lists a model's levels" with scenarios {
  with_no_files(() => {
    expect run_command("learn - -o model", input: "woe woe woe") == CommandResult {}
    expect run_command("inspect model").stdout == """
      3 words, 1 different
      length  contexts  bytes  mean probes  most probes
           1         1     24         1.00            1
           2         1      0            -            0

      """
  })
}
