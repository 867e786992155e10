import random
import ./helpers { Pick, Scraps, jumble }
import ./layout { read }

test "a stage direction lies within one pair of brackets, and if round, doesn't end like a sentence" {
  direction =
    each("(pause)", " [Look up] ", "(wait (briefly))", "[Stop. Smile]", "[3]", "[—]", "[Why? ]")
  expect read(direction).directions.map(it => it.text) == [direction.trim()]
  other = each("(I mean it.)", "(“No!”)", "(a) or (b)", "[Up] [Down]", "(pause]", "So (pause)", "(")
  expect read(other).directions == []
}

// Every time and stamp follows from the sentences and the sections.
test "a draft is read just the same without its stage directions" (picks: List<Pick>) {
  directed = read(jumble(picks))
  plain = read(jumble(picks.filter(it => not it.is_direction)))
  expect directed.sections == plain.sections and directed.opening_size == plain.opening_size
  expect directed.sentences == plain.sentences
  expect directed.directions.size == picks.count(it => it.is_direction)
}

const emphases: List<(Text, Text)> = [
  ("", ""), ("*", "*"), ("**", "**"), ("***", "***"), ("_", "_"), ("__", "__"), ("___", "___"),
  ("**_", "_**"), ("_*", "*_"), ("**", " **"),
]

test "a draft is read just the same whatever its holds and directions are wrapped in" (
  picks: List<Pick>,
  drawn: Scraps,
  seed: u32,
) {
  var rng = random.new(Int(seed)), wrapped = List<Text>()
  plain = "{jumble(drawn)}\n{jumble(picks)}"
  for line in plain.lines() {
    is_bracketed = line.trim().first_bytes(1) is "[" | "(" and line != "(It is so.)"
    (open, close) = emphases[if is_bracketed { rng.below(emphases.size) } else { 0 }]
    wrapped.push("{open}{line.trim()}{close}")
  }

  expect read(wrapped.join("\n")) == read(plain)
}

test "emphasis makes no direction of a line that isn't one, or that it doesn't wrap" {
  line =
    each("*(I mean it.)*", "**[Pause]*", "*[Pause]_", "****[Pause]****", "* [Pause]", "*[Up]* now")
  expect read(line).directions == []
}
