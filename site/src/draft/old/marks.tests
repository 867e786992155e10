// The positions here are the ones that version 1, or else the one that's named, gave these drafts.
import ../../picking { pick }
import ../../promises/finding
import ../helpers { Pick, Scraps, jumble }
import ../layout
import ../speech { Section, Speech }

fn cuts_now(text: Str, struck: List<Int>, edition: Edition = :first) -> List<Int> {
  up_to_date(Draft { text, cuts: Cuts { positions: struck }, old_edition: edition }).cuts.positions
}

fn link_now(text: Str, section: Int, wording: Str = "Money", edition: Edition = :first) -> Text {
  var saved = Draft { text, old_edition: edition }
  saved.rulings[wording] = :section(section)
  speech = layout.read(text)
  link = up_to_date(saved).links(speech, finding.promises(speech))[0] else return "-"
  speech.sections[link.section].title()
}

test "a cut stays on its sentence, and not on a twin" {
  // This was "No.", "(pause)", "No.", "(pause) No." and "No.".
  text = "No.\n(pause)\n\nNo.\n(pause)\nNo. No."
  expect [0, 1, 2, 3, 4].map(at => cuts_now(text, [at])) == [[0], [], [1], [2], [3]]
}

test "a cut doesn't pass to words that were a heading" {
  expect cuts_now("No.\n\nI beg to propose\n[Sit down]", [1]) == []
}

// With this line, the "2. Law" of a jumble is a list's item in every edition.
const last_item = "\n1. No."

test "a draft with no directions keeps its cuts as they are" (picks: List<Pick>, chosen: u8) {
  text = jumble(picks.filter(it => not it.is_direction)) + last_item
  struck = Int(chosen) % layout.read(text).sentences.size
  expect cuts_now(text, [struck], edition: each(Edition.first, Edition.second)) == [struck]
}

test "a link stays on its heading, and goes if that was a direction" {
  text = "First, money.\nCost\n[Frown]\nNo.\n[Look up]\nNo.\nLaw\n(pause)\nNo.\nJobs\nNo."
  expect [1, 2, 3].map(at => link_now(text, at)) == ["Cost", "-", "Jobs"]
}

test "a link to a run of headings goes to the one that heads the argument" {
  text = "First, money.\n# Arguments\n## Cost\nNo.\n# Point 2\nSubpoint A\nNo.\nSubpoint B\nNo."
  expect [1, 2, 3].map(at => link_now(text, at)) == ["Cost", "Point 2", "Subpoint B"]
}

test "a link stays with a promise that had a direction in its wording" {
  expect link_now("First,\n(pause)\nmoney.\nCost\nNo.", 1, wording: "(pause) money") == "Cost"
}

test "a cut stays on its words, where a source's mark had joined, parted or hidden sentences" {
  // This was "No.", "[1] Yes [2]. So.", "[3]", a heading and "Well."
  text = "No. [1] Yes [2]. So. [3]\n\nIt is [4].\nWell."
  expect [0, 1, 2, 3].map(at => cuts_now(text, [at], edition: :second)) == [[0], [1, 2], [], [4]]
}

test "a link stays with a promise that had a source's mark in its wording" {
  text = "First, money.[1]\nCost\nNo.\nIt is [2].\nNo.\nLaw\nNo."
  expect [1, 2, 3].map(at => link_now(text, at, wording: "Money.[1]", edition: :second))
    == ["Cost", "-", "Law"]
}

test "a link to an unwritten heading and the next, which were joined, goes to the one with the text" {
  text = "First, money.\n# Law\n# Cost\nNo.\n# Jobs\nNo."
  edition = each(Edition.first, Edition.second)
  expect [1, 2].map(at => link_now(text, at, edition: edition)) == ["Cost", "Jobs"]
}

test "a link that version 2 saved keeps the brackets that are part of its promise" {
  text = "First, money (pause) lost.\nCost\n(pause)\nNo."
  expect link_now(text, 1, wording: "Money (pause) lost", edition: :second) == "Cost"
}

test "a link that version 3 saved stays on its heading, or goes to the section with its text" {
  text = "First, money.\nCost\nNo.\n— Adam Smith\nNo.\nEvidence:\nNo.\n○ Fares\nNo.\n-tax\nLaw\nNo."
  expect [1, 2, 3, 4, 5].map(at => link_now(text, at, edition: :third))
    == ["Cost", "Cost", "Evidence", "Evidence", "Law"]
  expect link_now(
    "First, money.\n— Adam Smith\nNo.",
    1,
    edition: each(Edition.first, Edition.third),
  ) == "Opening"
}

test "a link to a heading that was joined to its Sub point stays on the heading" {
  expect link_now("First, money.\nCost\nSub point A\nNo.", 1, edition: :third) == "Cost"
}

test "marks stay where a named source had hidden a heading, or been taken for one" {
  // This was two sentences under a heading, and the second ran on to the end.
  text = "Fares rose (Smith, 2020)\nIt is so. (Li, 2021)\nLaw\nYes."
  expect [0, 1].map(at => cuts_now(text, [at], edition: :third)) == [[1], [2, 3]]
  hidden = "Hello. First, money (Smith, 2020)\nCost\nNo.\nLaw\nYes."
  expect link_now(hidden, 1, wording: "Money (Smith, 2020) Cost No", edition: :third) == "Law"
}

test "marks stay where a direction in square brackets was spoken" {
  // This was "No.", "[Pause.]", "[Stop.", "Smile.]" and "No.".
  text = "No.\n[Pause.]\n[Stop. Smile.]\nNo."
  expect [0, 1, 2, 3, 4].map(at => cuts_now(text, [at], edition: :third)) == [[0], [], [], [], [1]]
  directed = "Hello. First, money\n[Pause.]\n\nCost\nNo."
  expect link_now(directed, 1, wording: "Money [Pause.]", edition: :third) == "Cost"
}

test "a link stays with a promise that has a non-breaking space in a number" {
  text = "First, 25\u{a0}000 jobs.\nCost\nNo."
  expect link_now(text, 1, wording: "25 000 jobs", edition: :third) == "Cost"
}

test "a link to two promised headings that version 3 joined goes to the one with the text" {
  text = "First, money. Second, cost. Third, law.\nCost\nLaw\nNo.\nJobs\nNo."
  expect [1, 2].map(at => link_now(text, at, edition: :third)) == ["Law", "Jobs"]
}

// Most of these lines were read differently by version 3 or version 5.
const reread_lines: List<Text> = [
  "",
  "Cost",
  "Law",
  "Evidence:",
  "**Claim:** It is so.",
  "Sub point A",
  "Cost (continued)",
  "cost cont'd.",
  "— Adam Smith",
  "○ Fares rose.",
  "-fares",
  "-5 degrees",
  "It rose (Smith, 2020)",
  "It rose. (Smith, 2020)",
  "[Pause.]",
  "We need 1\u{a0}000  000.",
  "No.",
  "Closing statement",
  "Conclusions: It is so.",
  "Point taken: it is so.",
  "**Remember:** It is. It is.",
  "**[Live 5s]**",
  "_(We sigh)_",
  "[POI]",
  "It is the age of",
  "16. They pay.",
  "Example:",
]

type Lines = List<u8> where it.size <= 8

fn reread(picks: Lines) -> Text { picks.map(drawn => pick(reread_lines, drawn)).join("\n") }

test "whatever is around them, a cut and a link that version 3 or 5 saved stay put" (
  above: Lines,
  below: Lines,
) {
  text = "First, money. Second, cost. Third, law.\n{reread(above)}\n\nWell. Strike this.\n# Jobs\nYes.\n{reread(below)}"
  edition = each(Edition.third, Edition.fifth)
  before = Reading(text, edition).speech
  struck = before.sentences.find_where(it => it.text() == "Strike this.") else panic("no sentence")
  linked = before.sections.find_where(it => it.title() == "Jobs") else panic("no heading")
  now = layout.read(text)
  expect cuts_now(text, [struck], edition: edition).map(at => now.sentences[at].text())
    == ["Strike this."]
  expect link_now(text, linked, edition: edition) == "Jobs"
}

test "a link to headings that a hold now parts goes to the one with the same sentences" {
  (written, expected) = each(
    ("Rebuttal|Cost\nNo.", "Cost"),
    ("Rebuttal|Cost\n## Fares\nNo.", "Cost"),
    ("Cost|Evidence\nNo.\nImpact\nYes.", "Cost"),
    ("Rebuttal|Cost\nConclusion\nNo.", "Cost"),
    ("Cost\nRebuttal:It is not.|", "Cost"),
  )
  text = "First, money.\n{written.replace("|", "\n[Live 5s]\n")}"
  expect link_now(text, 1, edition: :fourth) == expected
}

test "an older draft's marks are moved past its holds too" {
  text = "First, money.\nRebuttal\n[Live 5s]\nCost\n[POI]\nNo.\nLaw\nYes."
  edition = each(Edition.second, Edition.third)
  expect cuts_now(text, [1], edition: edition) == [3]
    and link_now(text, 2, edition: edition) == "Law"
}

// This tells the commonest twins apart.
fn numbered(draft: Str) -> Text {
  lines = draft.lines()
  List.filled_by(lines.size, at => lines[at].replace("Fares rose.", "Fares rose {at}.")).join("\n")
}

fn texts(speech: Speech, section: Section) -> List<Text> {
  speech.sentences[section.from..section.to].filter(it => not it.is_hold()).map(it => it.text())
}

test "wherever its holds are, version 4's cuts and links keep their sentences" (drawn: Scraps) {
  text = numbered(jumble(drawn))
  step = step_from(:fourth) else panic("no step")
  (before, after) = (Reading(text, :fourth), Reading(text, step.to))
  (was, now) = (before.speech, after.speech)
  var moved = Draft { text }
  for at in 0..was.sentences.size { moved.cuts.positions.push(at) }
  for at in 0..was.sections.size { moved.rulings["{at}"] = :section(at) }
  step.move(edit moved, before, after)
  expect moved.cuts.positions.map(at => now.sentences[at]) == was.sentences
  for from, section in was.sections {
    :section(to) = moved.ruling_on("{from}") else panic("a link was lost")

    // A heading that now stands alone can gain or lose subheadings, and then keeps its own text.
    expect texts(now, now.whole(to)) == texts(was, was.whole(from))
      or texts(now, now.sections[to]) == texts(was, section)
  }
}

test "a draft that's read as version 5 read it keeps each cut and link where it is" (
  drawn: Scraps,
  chosen: u8,
) {
  var saved = Draft { text: jumble(drawn) + last_item }
  speech = layout.read(saved.text)
  saved.cuts.positions.push(Int(chosen) % speech.sentences.size)
  saved.rulings["Cost"] = :section(Int(chosen) % speech.sections.size)
  expect up_to_date(Draft { ..saved, old_edition: Edition.fifth }) == saved
}

test "a hold and the sentence that it interrupts keep their own cuts" {
  text = "No. We paid\n[Live rebuttal 5s]\ntwice."
  expect [0, 1, 2].map(at => cuts_now(text, [at], edition: :fifth)) == [[0].list(), [1], [2]]
}

test "a link that version 5 saved stays put where a first step now parts two headings" {
  text = "I will first discuss money. I will then cover law and jobs.\nMoney\nLaw\nNo.\nJobs\nNo."
  expect [1, 2].map(at => link_now(text, at, edition: :fifth)) == ["Law", "Jobs"]
}

test "a link that version 5 saved stays with a promise that repeats a first step" {
  text = "I will first discuss money. First, the lost money. Second, law.\nCost\nNo."
  expect link_now(text, 1, wording: "The lost money", edition: :fifth) == "Cost"
}

test "marks that version 5 saved stay put where a conclusion is now found" {
  text = "First, money.\nCost\nClosing statement\nNo.\nConclusions: It is so. Vote.\nLaw\nYes."
  expect [1, 2].map(at => link_now(text, at, edition: :fifth)) == ["Closing statement", "Law"]
  expect cuts_now(text, [2, 4], edition: :fifth) == [2, 4]
}

test "marks that version 5 saved stay put where a run-in heading is now speech" {
  text = "First, money.\nCost\nNo.\nPoint taken: no. No.\nLaw\n**Note:** No.\nJobs\nNo."
  expect [1, 2, 3, 4].map(at => link_now(text, at, edition: :fifth))
    == ["Cost", "Cost", "Law", "Jobs"]
  expect cuts_now(text, [2, 4], edition: :fifth) == [2, 4]
}

test "marks that version 5 saved stay put where a wrapped hold or direction is now found" {
  // The first hold was a heading, and the second a sentence. The direction was part of the next.
  text = "First, money.\nCost\nNo.\n**[Live 5s]**\nNo.\n*[POI, if any.]*\n\nLaw\nWe paid all of\n_(sigh)_\nit. No."
  expect [1, 2, 3].map(at => link_now(text, at, edition: :fifth)) == ["Cost", "Cost", "Law"]
  expect [1, 2, 3, 4, 5].map(at => cuts_now(text, [at], edition: :fifth))
    == [[1].list(), [3], [4], [5], [6]]
}

test "cuts that version 5 saved stay on their words where a figure is now spoken" {
  // This was "It is the age of", "They pay." and "That is all."
  text = "It is the age of\n16. They pay.\n47. That is all."
  expect [0, 1, 2].map(at => cuts_now(text, [at], edition: :fifth)) == [[0].list(), [1], [3]]
}

test "marks that version 5 saved stay put where Example is now a label" {
  text = "First, money.\nCost\nNo.\nExample:\nNo.\nExample\nNo.\nLaw\nNo."
  expect [2, 3, 4, 5].map(at => cuts_now(text, [at], edition: :fifth)) == [[], [2].list(), [3], [4]]
  expect link_now(text, 2, edition: :fifth) == "Law"
}

test "neither way of moving a cut could stand in for the other" {
  for (text, from, to, struck, by_last, by_any) in [
    ("No. [1] Yes.", Edition.second, Edition.third, 1, [1].list(), [0, 1].list()),
    ("We paid\n[POI]\ntwice.", :fourth, :fifth, 0, [1], [0, 1]),
    ("No.\n*[POI, if any.]*", :fifth, :sixth, 1, [], [1]),
  ] {
    (cuts, before, after) = (Cuts { positions: [struck] }, Reading(text, from), Reading(text, to))
    expect by_last_word(cuts, before, after).positions == by_last
    expect by_any_word(cuts, before, after).positions == by_any
  }
}
