import random
import ../draft/layout { read }
import ../picking { pick }
import ../promises/finding

// A source could be cited at each ^, and a footnote's raised number could stand at each ~.
const citable_lines: List<Text> = [
  "",
  "Cost",
  "# Law",
  "First^,~ cost^.~ Second,~ law^.~",
  "I have two points:~ cost^ and law^.~",
  "Rebuttal: It is not^.~",
  "Fares^ rose^.~",
  "She said “No.”~ Why^?~",
  "In 2019^,~ 67%^ paid £2 million^.~",
  "- Tax rose^.~",
  "We asked^ the head of",
]

const source_marks: List<Text> = ["", "", "[3]", " [3]", "[1][12]", " [1, 2]", "[4–6]", "¹²"]

test "a draft is read and timed just the same without its sources' marks" (
  picks: List<u8>,
  seed: u32,
) {
  var rng = random.new(Int(seed)), cited = "", plain = ""
  for c in picks.map(drawn => pick(citable_lines, drawn)).join("\n").chars {
    if c is '^' | '~' {
      cited.add(source_marks[rng.below(source_marks.size - if c == '^' { 1 } else { 0 })])
    } else {
      cited.push_char(c)
      plain.push_char(c)
    }
  }

  (found, expected) = (read(cited), read(plain))
  expect found.sections == expected.sections
  expect found.sentences.map(it => it.beats()) == expected.sentences.map(it => it.beats())
  expect finding.promises(found) == finding.promises(expected)
}
