// Preaching with `--max-quote`.
import server/scenarios { run_command }
import /src/main { expect_sermons, with_no_files }

test "a limit turns the preacher aside, which counts once as backing off" with scenarios {
  with_no_files(() => {
    scenarios.write_file("mount.txt", "Blessed are the meek. Woe unto the cheesemakers.\n")
    expect_sermons(
      "mount.txt --opening Blessed --memory 12 --max-quote 3 --words 1",
      "Blessed are the cheesemakers.",
      1,
      "4 words, 0 quoted (0%), 1 by backing off",
    )
  })
}

test "turning aside from a barred word isn't backing off if the context has another"
    with scenarios {
  with_no_files(() => {
    scenarios.write_file(
      "woes.txt",
      "Woe unto you, scribes! ".repeat(2)
        + "I say unto you, repent. Bless you, child. Thank you, child.\n",
    )
    expect_sermons(
      "woes.txt --opening Woe --memory 2 --max-quote 3 --words 1",
      "Woe unto you, repent.",
      3,
      "12 words, 0 quoted (0%), 0 by backing off",
    )
  })
}

test "an opening may quote more than the limit" with scenarios {
  with_no_files(() => {
    opening = "Consider the lilies of the field, how they"
    scenarios.write_file("lilies.txt", "{opening} grow. Lo, they boil.\n")
    expect_sermons(
      "lilies.txt --opening '{opening}' --memory 12 --max-quote 7 --words 1 --mark",
      "«{opening}» boil.",
      1,
      "9 words, 8 quoted (88%), 1 by backing off",
    )
  })
}

test "a sermon can't repeat its opening, but can repeat another sermon" with scenarios {
  with_no_files(() => {
    scenarios.write_file(
      "newt.txt",
      "Feed thy newt, wash thy newt, fear thy newt, and sell thy ox.\n",
    )
    expect_sermons(
      "newt.txt --opening 'O love thy newt, and love thy' --memory 1 --max-quote 2 --words 1",
      "O love thy newt, and love thy ox.",
      3,
      "24 words, 0 quoted (0%), 0 by backing off",
    )
  })
}

test "a word is barred by the very end of the joined texts" with scenarios {
  with_no_files(() => {
    scenarios.write_file("first.txt", "Repent. Lo,\n")
    scenarios.write_file("second.txt", "Lo,\n")
    expect_sermons(
      "first.txt second.txt --opening Lo, --memory 1 --max-quote 1 --words 1",
      "Lo, Repent.",
      1,
      "2 words, 0 quoted (0%), 1 by backing off",
    )
  })
}

test "a sermon with no way on is cut short, even if it's only finishing its sentence"
    with scenarios {
  with_no_files(() => {
    scenarios.write_file("woe.txt", "Woe Woe Woe Woe\n")
    expect_sermons(
      "woe.txt --memory 2 --max-quote 2 {each("--words 10", "--words 1", "--opening 'Woe Woe'")}",
      "Woe Woe",
      2,
      "4 words, 0 quoted (0%), 0 by backing off, 2 cut short",
    )
  })
}

test "a sermon with no way on isn't cut short if it needs no more words" with scenarios {
  with_no_files(() => {
    scenarios.write_file("woe.txt", "Woe! Woe! Woe!\n")
    expect_sermons(
      "woe.txt --max-quote 2 --words 2",
      "Woe! Woe!",
      1,
      "2 words, 0 quoted (0%), 0 by backing off",
    )
  })
}

test "a sermon with no barred word is as it was without the limit" with scenarios {
  set_time_limit(120s)

  with_no_files(() => {
    result = run_command("preach --memory 1.5 --words 40 --seed 4 --max-quote 7")
    expect result == run_command("preach --memory 1.5 --words 40 --seed 4")
    expect result.exit_code == 0 and result.stdout == """
      Beware of the yoke by night? There is no temperance boil you, both this
      day, my sandal? And in the beginning of the camel bears with a great
      zeal fell upon Habbury, and told no names, but my own mother-in-law.

      Amen.

      """
  })
}

test "a limit has to be a whole number from 1 to 12" with scenarios {
  with_no_files(() => {
    result =
      run_command("preach --max-quote {each("0", "13", "-1", "2.5", "seven", "''")} --seed 1")
    expect result.exit_code == 2 and result.stdout == "" and result.stderr.contains("--max-quote")
  })
}
