// Makes up a body of preaching, from the grammar in sample.grammar.
//
// A rule there is `name: choice | choice`, and indented lines add more choices. In a choice:
//
//   <name>   stands for any choice of that rule, and <Name> capitalizes it
//   <=name>  is chosen once in each sermon, which gives the sermon a theme
//   ¶        ends a paragraph
import random

type Grammar { names: List<Text>, rules: List<List<Choice>> }
type Choice = List<Part>
type Part = literal(Text) | fresh(Int) | capitalized(Int) | theme(Int)

const grammar_file: [u8] = embed "sample.grammar"
const grammar = parse(grammar_file.utf8_lossy())

// This runs during the build, so a mistake in the grammar can't reach a user.
fn parse(text: Str) -> Grammar {
  var names = List<Text>(), bodies = List<Text>()
  for line in text.lines() {
    if line.is_blank() or line.starts_with("#") { continue }
    if line.starts_with(" ") {
      bodies[bodies.size - 1].add("|{line}")
    } else {
      (name, some(body)) = line.cut(':') else panic("a rule needs a colon")
      names.push(name)
      bodies.push(body)
    }
  }

  rules = bodies.map(body => {
    choices = body.split('|').filter(choice => not choice.is_blank())
    choices.map(choice => parse_choice(choice.trim(), names))
  })

  Grammar { names, rules }
}

fn parse_choice(choice: Str, names: [Text]) -> Choice {
  var parts = Choice()
  for piece in choice.split('>') {
    (literal, reference) = piece.cut('<')
    if not literal.is_empty() { parts.push(:literal(literal.replace("¶", "\n\n"))) }
    name = reference else continue
    rule = find_rule(names, name.trim_prefix("=").lower_ascii())
    parts.push(match name[0] {
      '=' => :theme(rule)
      'A'..='Z' => :capitalized(rule)
      else => :fresh(rule)
    })
  }

  parts
}

fn find_rule(names: [Text], name: Str) -> Int {
  names.find_where(each => each == name) else panic("the grammar has no rule {name}")
}

type Writer { rng: random.Rng, themes: Map<Int, List<u8>> = Map(), text: List<u8> = [] }

fn Writer.expand(edit self, rule: Int) {
  choices = grammar.rules[rule]
  for part in choices[@rng.below(choices.size)] {
    start = @text.size
    match part {
      :literal(words) => @text.extend(words)
      :fresh(inner) => @expand(inner)
      :capitalized(inner) => {
        @expand(inner)
        @text[start] = @text[start].upper_ascii()
      }
      :theme(inner) => if @themes.get(inner) is some(chosen) {
        @text.extend(chosen)
      } else {
        @expand(inner)
        @themes[inner] = copy @text[start..]
      }
    }
  }
}

// Passes `add` whole sermons, until they come to at least `word_count` words.
pub fn write<E>(word_count: Int, seed: u64, add: fn([u8]) fails E) {
  sermon = find_rule(grammar.names, "sermon")
  var writer = Writer { rng: random.new(seed) }, written = 0
  while written < word_count {
    writer.themes.clear()
    writer.text.clear()
    writer.expand(sermon)
    writer.text.extend("\n\n")
    written += writer.text.words().count()
    add(writer.text)
  }
}
