// What happens to the file at `--out`. test/saving.py tries the links and streams that a shell
// offers.
import server/scenarios { CommandResult, check_all_or_nothing, check_concurrent, run_command }
import /src/kept { first_model, second_model }
import /src/main { expect_refusal, with_texts, woes }

test "a model never overwrites its text" with scenarios {
  with_texts(() => {
    expect_refusal("learn blessings woes -o ./woes", "woes: the model would overwrite this text")
    expect scenarios.read_file("woes") == woes
  })
}

test "a model never overwrites a text that's piped in, or given to --out by mistake"
    with scenarios {
  with_texts(() => {
    // These are `cat woes | sermon learn - -o woes` and `sermon learn -o *`.
    result = run_command(each("learn - -o woes", "learn -o woes blessings"), input: woes)
    expect scenarios.read_file("woes") == woes
    message = "sermon: woes: it isn't a sermon model, so it won't be overwritten\n"
    expect result == CommandResult { exit_code: 1, stderr: message }
  })
}

test "a refused save leaves the text as it was, and a model can then be replaced" with scenarios {
  with_texts(() => {
    expect run_command("learn woes blessings -o model") == CommandResult {}
    expect_refusal(
      "learn blessings -o woes",
      "woes: it isn't a sermon model, so it won't be overwritten",
    )
    expect scenarios.read_file("woes") == woes
    expect run_command("learn woes -o model") == CommandResult {}
    expect run_command("count model Blessed").stdout == "0\n"
  })
}

table Learning | arguments: Str {
  from_a_pipe  | "learn - -o kept"
  from_another | "learn woes -o kept"
  from_itself  | "learn woes kept -o ./kept"
}

test "however a model is learned, saving it leaves any text as it was" (
  learning: Learning,
  words: Text,
) with scenarios {
  // A text may even start as a model does.
  text = "{each("", "sermon model\n")} {words}"
  with_texts(() => {
    scenarios.write_file("kept", text)
    result = run_command(learning.arguments, input: "{text} Amen.")
    expect scenarios.read_file("kept") == text and result.exit_code == 1
  })
}

test "saving replaces an empty file, or a model of any release, even a torn one" with scenarios {
  with_texts(() => {
    model = each(first_model, second_model)
    scenarios.write_file("model", model[..each(0, 20, model.size)])
    expect run_command("learn woes -o model") == CommandResult {}
    expect run_command("count model Woe unto").stdout == "3\n"
  })
}

test "whatever fails, the saved model is the old one or the new one" with scenarios {
  with_texts(() => {
    expect run_command("learn woes -o model") == CommandResult {}
    check_all_or_nothing("learn blessings -o model", reads: ["count model the"])
  })
}

table Concurrent  | arguments: Str {
  learn_woes      | "learn woes -o model"
  learn_blessings | "learn blessings -o model"
  count           | "count model the"
}

test "two commands at once act as if one ran after the other" (
  first: Concurrent,
  second: Concurrent,
) with scenarios {
  with_texts(() => {
    expect run_command("learn woes blessings -o model") == CommandResult {}
    check_concurrent(first.arguments, second.arguments)
  })
}
