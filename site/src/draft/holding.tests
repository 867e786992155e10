import ../promises/finding
import ./helpers { Scraps, jumble }
import ./holds { Hold }

test "a new hold goes below its section's own text, and above any subheading" {
  draft = Draft { text: "Hi.\n\nCost\nIt is\ndear.\n(pause)\n\n## Proof\n## Fares\nYes.\n" }
  expect [0, 1, 2, 3].map(at => added(draft, at, :poi).text.lines().find("[POI 0:30]"))
    == [1, 6, 8, 10]
  expect added(draft, 1, :live).text.replace("[Live 1:00]\n", "") == draft.text
}

test "a new length changes only the time in the line" {
  (before, after) = each(
    ("[LIVE: their model, 2 minutes]", "[LIVE: their model, 1:05]"),
    ("\t[poi] \r", "\t[poi 1:05] \r"),
    ("[POI [if any] ]", "[POI [if any] 1:05]"),
    ("**[Live 5s]**", "**[Live 1:05]**"),
    ("[POI 65s]", "[POI 65s]"),
  )
  draft = Draft { text: "Hi. We\n{before}\npay.\n{before}" }
  expect retimed(draft, 1, 65).text == "Hi. We\n{after}\npay.\n{before}"
}

// Every other sentence or hold is struck, so that twins differ.
fn marked(drawn: Scraps) -> Draft {
  var draft = Draft { text: jumble(drawn) }
  speech = layout.read(draft.text)
  for at in 0..speech.sentences.size by 2 { draft.cuts.positions.push(at) }
  draft.rulings["Cost"] = :section(speech.sections.size - 1)
  draft
}

// Each section's title and depth, and each of its lines with whether it's struck.
fn outline(draft: Draft) -> List<(Text, Size, List<(Text, Bool)>)> {
  speech = layout.read(draft.text)
  speech.sections.map(section => {
    lines = List.filled_by(section.to - section.from, at => {
      (speech.sentences[section.from + at].text(), draft.cuts.has(section.from + at))
    })

    (section.title(), section.depth, lines)
  })
}

fn links(draft: Draft) -> List<(Text, Int?)> {
  speech = layout.read(draft.text)
  promises = finding.promises(speech)
  found = draft.links(speech, promises)
  List.filled_by(promises.size, at => (promises[at].wording, found[at]?.section))
}

test "adding a hold to any section keeps every other line, cut and link" (drawn: Scraps, pick: u8) {
  (before, kind) = (marked(drawn), each(Kind.live, Kind.poi))
  var expected = outline(before)
  section = Int(pick) % expected.size
  expected[section].2.push((kind.new_line, false))
  after = added(before, section, kind)
  expect outline(after) == expected and links(after) == links(before)
}

// README.md gives this as a limit. It's the one known exception to the test above.
test "a hold has unwritten headings looked for again, which can lift a subheading" {
  before = Draft { text: "First, cost. Second, health.\nCost\n## Health\nHealth" }
  expect outline(before).map(it => it.1) == [0, 0, 1]
  expect outline(added(before, 0, :live)).map(it => it.1) == [0, 0, 0]
}

test "changing any hold's length keeps every other line, cut and link" (
  drawn: Scraps,
  seconds: Length,
) {
  before = marked(drawn)
  was = layout.read(before.text)
  for position, sentence in was.sentences {
    hold = sentence.hold else continue
    after = retimed(before, position, seconds)
    now = layout.read(after.text)
    expect now.sentences[position].hold == Hold { ..hold, seconds }
    expect now.sentences[..position] == was.sentences[..position]
    expect now.sentences[position + 1..] == was.sentences[position + 1..]
    expect now.sections == was.sections and after.cuts == before.cuts
    expect links(after) == links(before)
  }
}
