pub fn text(word_count: Int, seed: u64) -> List<u8> {
  var whole = List<u8>()
  write(word_count, seed, sermon => whole.extend(sermon))
  whole
}

test "a grammar's notation" {
  parsed = parse("# greetings\nhail: <Who>, hail¶ | hail <=who>\n  <who>!\n\nwho:\n  all")
  expect parsed.names == ["hail", "who"]
  expect parsed.rules[0] == [
    [:capitalized(1), :literal(", hail\n\n")],
    [:literal("hail "), :theme(1)],
    [:fresh(1), :literal("!")],
  ]
  expect parsed.rules[1] == [[:literal("all")]]
}

test "the sample is whole sermons, with no notation left in them" (seed: u64) {
  sample = text(600, seed).utf8_lossy()
  expect 600 <= sample.words().count() < 1200
  expect sample.ends_with(" Amen.\n\n")
  expect not ["<", ">", "|", "=", "¶", "  "].any(mark => sample.contains(mark))
  expect sample.lines().all(line => line.is_empty() or line[0] is 'A'..='Z')
}

test "a seed always gives the same sample, and another seed a different one" {
  expect text(100, 1) == text(100, 1)
  expect text(100, 1) != text(100, 2)
}

test "a theme stays the same once it's chosen" {
  var writer = Writer { rng: random.new(1) }
  writer.themes[find_rule(grammar.names, "beast")] = copy "axolotl".bytes
  for _ in 0..20 { writer.expand(find_rule(grammar.names, "moral")) }
  expect writer.text.contains("we are that axolotl.")
}
