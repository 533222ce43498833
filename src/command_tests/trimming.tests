// Preaching with `--trim-amens`.
import server/scenarios { CommandResult, run_command }
import /src/main { expect_sermons, with_no_files }

test "a stray Amen is trimmed on request, and still counts toward --words" with scenarios {
  with_no_files(() => {
    scenarios.write_file("newt.txt", "Repent. Amen. Feed thy newt. Go home.\n")
    options = "newt.txt --opening Repent. --words 4 --memory 12"
    counts = "0 quoted (0%), 0 by backing off"
    expect_sermons("{options} --trim-amens", "Repent. Feed thy newt.", 1, "4 words, {counts}")
    expect_sermons(options, "Repent. Amen. Feed thy newt.", 1, "5 words, {counts}")
    expect run_command("preach --help").stdout.contains("--trim-amens")
  })
}

test "an Amen that finishes a longer sentence isn't stray, but the last word drawn can be"
    with scenarios {
  with_no_files(() => {
    scenarios.write_file("say.txt", "Say, Amen. Amen. (Sit.) Amen. Amen. Rise.\n")
    expect_sermons(
      "say.txt --opening Say, --words 5 --memory 12 --trim-amens",
      "Say, Amen. (Sit.)",
      1,
      "3 words, 0 quoted (0%), 0 by backing off",
    )
  })
}

test "only one spelling of Amen is trimmed" with scenarios {
  with_no_files(() => {
    scenarios.write_file("kinds.txt", "Lo. Amen! amen. AMEN. Amen.” Amen. Weep.\n")
    expect_sermons(
      "kinds.txt --opening Lo. --words 6 --memory 12 --trim-amens --mark",
      "Lo. Amen! amen. AMEN. Amen.” Weep.",
      1,
      "6 words, 0 quoted (0%), 0 by backing off",
    )
  })
}

test "an opening's Amens stay, and a trimmed one still counts as backing off" with scenarios {
  with_no_files(() => {
    scenarios.write_file("hear.txt", "Hear. Amen. Amen. Weep.\n")
    expect_sermons(
      "hear.txt --opening 'Amen. Hear. Amen.' --words 2 --memory 12 --trim-amens",
      "Amen. Hear. Amen. Weep.",
      1,
      "4 words, 0 quoted (0%), 2 by backing off",
    )
  })
}

test "a sermon with no words left has its heading and its closing Amen" with scenarios {
  with_no_files(() => {
    scenarios.write_file("amen.txt", "Amen.\n")
    expect run_command("preach amen.txt --words 3 --memory 0 --sermons 2 --seed 1 --trim-amens")
      == CommandResult {
        stdout: "SERMON 1\n\nAmen.\n\n\nSERMON 2\n\nAmen.\n",
        stderr: "0 words, 0 quoted (0%), 0 by backing off; seed 1\n",
      }

    expect run_command("preach amen.txt --max-quote 1 --seed 1 --trim-amens") == CommandResult {
      stdout: "Amen.\n",
      stderr: "0 words, 0 quoted (0%), 1 by backing off, 1 cut short; seed 1\n",
    }
  })
}

test "lines and paragraphs are laid out from the words that trimming leaves" with scenarios {
  set_time_limit(120s)

  with_no_files(() => {
    result = run_command("preach --memory 1 --words 80 --seed 72 --trim-amens")
    expect result.stderr == "80 words, 0 quoted (0%), 0 by backing off; seed 72\n"
    expect result.exit_code == 0 and result.stdout == """
      Are you merely lost? Truly, archdeacons have smelt it under twelve
      cedars, and lastly of gratitude. Shall the rain. Hear what Zebiphob
      spake unto the heart. I chewed upon Swindon, full of sloth? You will not
      hollow, for he went away whistling. But lo, there is one but it ends in
      all through Lent, yet fruitful. There was once in Barnwick, full of
      backsliding? Novel-reading is like the teapot. And what, little flock,
      shall it is for the second-hand fishes.

      Amen.

      """
  })
}

test "quotations are found among the words that trimming leaves" with scenarios {
  (start, end) = ("Lo, the end cometh.", "Feed thy poor newt.")
  with_no_files(() => {
    // Without its Amen, this is in the text only if the text has it a second time.
    options = "newt.txt --opening 'Hark! {start}' --words 5 --memory 12 --mark --trim-amens"
    sermon = "Hark! {start} Amen. {end}"
    scenarios.write_file("newt.txt", sermon)
    expect_sermons(options, "Hark! {start} {end}", 1, "9 words, 0 quoted (0%), 0 by backing off")

    scenarios.write_file("newt.txt", "{sermon} {start} {end}")
    expect_sermons(options, "Hark! «{start} {end}»", 1, "9 words, 8 quoted (88%), 0 by backing off")
  })
}

test "trimming an Amen can break up a quotation" with scenarios {
  with_no_files(() => {
    passage = "Lo, the hen is wise. Amen. Go and feed thy newt."
    scenarios.write_file("hen.txt", "{passage}\n")
    options = "hen.txt --opening Lo, --memory 12 --words 10 --mark"
    expect_sermons(options, "«{passage}»", 1, "11 words, 11 quoted (100%), 0 by backing off")
    expect_sermons(
      "{options} --trim-amens",
      "Lo, the hen is wise. Go and feed thy newt.",
      1,
      "10 words, 0 quoted (0%), 0 by backing off",
    )
  })
}

test "a stray Amen stays if trimming it would break the limit" with scenarios {
  with_no_files(() => {
    // Only "Amen." can follow "Sit.", and only "Rise." can follow that.
    scenarios.write_file("rise.txt", "Amen. Amen. Sit. Sit. Rise.\n")
    options = "rise.txt --opening Sit. --max-quote 1 --trim-amens"
    expect_sermons("{options} -w 1", "Sit.", 1, "1 word, 0 quoted (0%), 1 by backing off")
    expect_sermons(
      "{options} -w 2",
      "Sit. Amen. Rise.",
      1,
      "3 words, 0 quoted (0%), 2 by backing off, 1 stray Amen kept",
    )
  })
}

test "the summary counts the stray Amens that stay, if any do" with scenarios {
  with_no_files(() => {
    scenarios.write_file("newt.txt", "Feed thy newt. Weep. Lo, a newt. Amen. Weep.\n")
    options = "newt.txt --opening 'Feed thy newt.' --memory 1 --max-quote 3 --trim-amens"
    counts = "0 quoted (0%), 0 by backing off"
    expect_sermons("{options} --words 1", "Feed thy newt.", 1, "3 words, {counts}")
    expect_sermons(
      "{options} --words 2",
      "Feed thy newt. Amen. Weep.",
      1,
      "5 words, {counts}, 1 stray Amen kept",
    )
  })
}

test "the summary counts a whole book's kept Amens, after the sermons that were cut short"
    with scenarios {
  with_no_files(() => {
    scenarios.write_file("lo.txt", "Lo. Amen.\n")
    expect_sermons(
      "lo.txt --opening Lo. --memory 1 --max-quote 2 --words 20 --trim-amens",
      "Lo. Amen. Lo. Lo. Lo.",
      2,
      "10 words, 0 quoted (0%), 9 by backing off, 2 cut short, 2 stray Amens kept",
    )
  })
}
