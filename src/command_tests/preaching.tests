// What `preach` prints, and the options that don't have a file of their own.
import server/scenarios { CommandResult, run_command }
import /src/main { expect_sermons, with_no_files, with_texts }
import /src/sample

test "a sermon is followed by its summary, and a book's sermons have headings" with scenarios {
  with_no_files(() => {
    expect run_command("preach - --words 4 --seed 9", input: "Be good now.") == CommandResult {
      stdout: "Be good now. good now.\n\nAmen.\n",
      stderr: "5 words, 0 quoted (0%), 2 by backing off; seed 9\n",
    }

    expect run_command("preach - -n 2 -w 1 -q", input: "Be good now.") == CommandResult {
      stdout: "SERMON 1\n\nBe good now.\n\nAmen.\n\n\nSERMON 2\n\nBe good now.\n\nAmen.\n",
    }
  })
}

test "a saved model preaches the sermons that its text does" (seed: u64) with scenarios {
  with_texts(() => {
    expect run_command("learn woes blessings -o model") == CommandResult {}
    options = "--memory 1.5 --words 40 --sermons 2 --seed {seed}"
    direct = run_command("preach woes blessings {options}")
    expect direct.exit_code == 0
    expect run_command("preach --model model {options}") == direct
  })
}

test "the summary gives a seed that repeats the sermon" with scenarios {
  with_texts(() => {
    first = run_command("preach woes")
    seed = first.stderr.words().last() else panic("there's a summary")
    expect run_command("preach woes --seed {seed}") == first
    expect run_command("preach woes").stdout != first.stdout
  })
}

test "options that are out of range or at odds are refused" with scenarios {
  with_texts(() => {
    for options in ["-m 12.5", "-m -1", "-m nan", "-w 0", "-n 0", "-s -1", "--model woes"] {
      result = run_command("preach woes {options}")
      expect result.exit_code == 2 and result.stdout == ""
    }
  })
}

test "quoted passages are counted, and marked on request" with scenarios {
  with_no_files(() => {
    verse = "Man is born unto trouble as sparks fly upward."
    expect run_command("preach - --words 9 --seed 1 --mark", input: verse) == CommandResult {
      stdout: "«{verse}»\n\nAmen.\n",
      stderr: "9 words, 9 quoted (100%), 0 by backing off; seed 1\n",
    }

    expect run_command("preach - --words 9", input: verse).stdout == "{verse}\n\nAmen.\n"
  })
}

test "a drifting sermon starts as gibberish and ends in quotation" with scenarios {
  with_no_files(() => {
    result =
      run_command("preach - --drift --words 600 --mark --seed 1", input: sample.text(3000, 1))
    words = result.stdout.words().list()
    expect not words[..100].any(word => word.contains("«"))
    expect result.stdout.ends_with("»\n\nAmen.\n")
  })
}

test "a sermon carries on from its opening, backing off past words that the text lacks"
    with scenarios {
  with_texts(() => {
    expect run_command("preach woes -m 3 -w 1 -s 1 --opening 'Cheesemakers unto the'")
      == CommandResult {
        stdout: "Cheesemakers unto the world.\n\nAmen.\n",
        stderr: "4 words, 0 quoted (0%), 1 by backing off; seed 1\n",
      }

    expect run_command("preach woes --opening 'Good grief.'").stdout.starts_with("Good grief. ")
    expect run_command("preach woes -s 1 --opening ' '") == run_command("preach woes -s 1")
  })
}

test "a context that's shorter than the memory counts as backing off only once" with scenarios {
  with_no_files(() => {
    scenarios.write_file("b.txt", "Woe unto you, scribes!\n")
    expect run_command("learn b.txt -o vicar.model") == CommandResult {}
    expect_sermons(
      "--model vicar.model --opening 'Alas, Woe' --memory 2 --words 1",
      "Alas, Woe unto you, scribes!",
      1,
      "5 words, 0 quoted (0%), 1 by backing off",
    )
  })
}

test "a sermon runs on past a stop that has two curly quotes, or a bracket after one"
    with scenarios {
  with_no_files(() => {
    sentence = "Lo, he said, “Cry ‘Repent.’” (And “Weep.”) Then [_'sit.'_]"
    scenarios.write_file("stops.txt", "{sentence} down.\n")
    result = run_command("preach stops.txt --opening Lo, --words 1 --memory 12 --seed 1")
    expect result.exit_code == 0 and result.stdout == "{sentence}\n\nAmen.\n"
  })
}
