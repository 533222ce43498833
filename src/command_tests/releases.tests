// A user's models and seeds give the same sermons in every release.
import server/scenarios { CommandResult, run_command }
import /src/kept { first_model, kept_sermons, kept_text, second_model, utf16_model, utf16_sermon }
import /src/main { with_no_files }

test "a model from an earlier release preaches what it did then" with scenarios {
  with_no_files(() => {
    scenarios.write_file("model", each(first_model, second_model))
    result = run_command("preach --model model -n 3 -w 200 --drift -m 12 --mark -s 7")
    expect result.stdout.bytes == kept_sermons
    expect result.stderr == "606 words, 534 quoted (88%), 0 by backing off; seed 7\n"
    expect run_command("count model of the Lord is upon you.").stdout == "48\n"
    expect run_command("count model {"Woe, ".repeat(13)}").stdout == "38\n"
    expect run_command("count model café, and unto Mahershalalhashbaz").stdout == "1\n"
  })
}

test "with a limit, a model from an earlier release preaches what its text does" with scenarios {
  with_no_files(() => {
    scenarios.write_file("model", each(first_model, second_model))
    options = "-n 3 -w 200 --drift -m 12 --mark -s 7 --max-quote 7"
    result = run_command("preach --model model {options}")
    expect result == run_command("preach - {options}", input: kept_text)
    expect result.stderr.contains(" 0 quoted") and not result.stdout.contains("«")
  })
}

test "a model that was saved from a UTF-16 text preaches what it did then" with scenarios {
  with_no_files(() => {
    scenarios.write_file("model", utf16_model)
    expect run_command("preach --model model -w 3 -s 1") == CommandResult {
      stdout: utf16_sermon.utf8_lossy(),
      stderr: "103 words, 0 quoted (0%), 51 by backing off; seed 1\n",
    }
  })
}

test "a text is still saved in the second format, byte for byte" with scenarios {
  with_no_files(() => {
    expect run_command("learn - -o model", input: kept_text) == CommandResult {}
    expect scenarios.read_file_bytes("model") == second_model.list()
  })
}

// Users keep a sermon by noting its seed and their command, so the defaults can't change either.
test "a seed with the default options preaches what it always has" with scenarios {
  set_time_limit(120s)

  with_no_files(() => {
    steady = run_command("preach --seed 1")
    expect steady.exit_code == 0 and steady.stdout == """
      For there is laid up for you behind the tabernacle of folly. Many
      latecomers have pondered these words, and have found only wineskins.
      There is no fortitude without pride, nor any hassock without its lid.
      Wrath is not idle, neither is it mighty; it abideth in high places. It
      came to pass on the third chapter of Eziel: No beggar can gather
      threescore wineskins, even behind the cupboard, and no teapot to be had
      in all Upper Ogith.

      Amen. It is better to boil twelve burdens, and I name no names, but it
      is yet unleavened. Then shall the pelican is the fruit of hope, and
      lastly of the teapot. We are all threadbare tares in the pantry, and
      told no one but the prophet Ogiel. Lastly, observe that meekness waiteth
      behind the marketplace, and told no one but the grocer. I knew a certain
      king in Ezbury, much given to backsliding.

      He despised the kettle, and told no one but the organist. O perishable
      generation! O stones of avarice! There is no meekness without
      novel-reading, nor any fig tree is grace, and put away vanity. Go home
      this Sabbath, little flock, or are you merely threadbare? Let us cast
      out their loaves in the wilderness. I knew a certain shepherd in
      Nineveh, much given to doubt. For there is laid up for you at the gates
      of Swindon.

      Amen. It is better to borrow the threadbare newt. I shall treat of it
      under nine heads, and be done at harvest.

      Amen.

      """

    drifting = run_command("preach --drift --words 20 --seed 1")
    expect drifting.exit_code == 0 and drifting.stdout == """
      For damp? Therefore inherit their crumbs with trembling. For the secret
      leviathan feareth not the kettle; and archdeacons shall lift up their
      garments in the rain.

      Amen.

      """
  })
}

// One sermon can hide a small change, such as one more word in a sentence that had to be finished.
test "the defaults are a memory of 2, a drift to 5 and 250 words" with scenarios {
  (short, full) = each(("", "-m 2 -w 250"), ("--drift", "--drift -m 5 -w 250"))
  with_no_files(() => {
    book = run_command("preach - -n 50 -s 1 {short}", input: kept_text)
    expect book.exit_code == 0
    expect book == run_command("preach - -n 50 -s 1 {full}", input: kept_text)
  })
}
