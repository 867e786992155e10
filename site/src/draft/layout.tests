import ../picking { pick }
import ../promises/finding
import ./helpers { Scraps, jumble, nesting, outline }

expect outline("") == ["Opening: "]

test "lines that a PDF wrapped are joined again" {
  expect outline(
    "We asked the head of\nHighfield School whether\nMonday suited.\nShe told us\nit did."
  )
    == [
      "Opening: We asked the head of Highfield School whether Monday suited. | She told us it did.",
    ]
}

const fragments: List<Text> = [
  "Zed", "zed", " ", " ", "\n", "\n\n", ".", ":", "# ", "**", "1. ", "2. ", "- ", "”", "?",
]

test "every word of a draft ends up in a sentence or a heading" (picks: List<u8>) {
  draft = picks.map(drawn => pick(fragments, drawn)).join("")
  expect outline(draft).join("").lower_ascii().count("zed") == draft.lower_ascii().count("zed")
}

test "any text at all can be read" (draft: Text) {
  expect read(draft).sentences.all(sentence => sentence.beats() > 0 or sentence.is_hold())
}

test "a hold stays in its section, and comes before a sentence that it's in" {
  expect outline("Hi. We paid\n[POI]\ntwice. We will\n[Live rebuttal 20s]\npay.\n[POI]\nLaw\nNo.")
    == [
      "Opening: Hi. | [POI] | We paid twice. | [Live rebuttal 20s] | We will pay. | [POI]",
      "Law: No.",
    ]
}

test "a heading with a hold under it isn't joined to the next, and is otherwise read as it was" {
  (written, expected) = each(
    ("Rebuttal|Cost\nYes.", "Rebuttal, Cost"),
    ("Point two|Cost\nWho pays\nYes.", "Point two, Cost · Who pays"),
    ("Cost|Evidence\nYes.", "Cost, -Evidence"),
    ("Cost|## Health\nYes.", "Cost, Health"),
    ("Cost|Health", "Cost, Health"),
    ("Rebuttal|Evidence\nHealth\nYes.", "Rebuttal, -Evidence, Health"),
  )
  hold = each("[Live 10s]", "[POI]")
  expect nesting("First, cost. Second, health.\n{written.replace("|", "\n{hold}\n")}") == expected
}

test "a hold above the opening doesn't hide the promises, and makes none" {
  above = each("[POI]\n# Ban cars\n# My case", "# Ban cars\n[Live: first, law, 10s]\n# My case")
  speech = read("{above}\nFirst, cost.\n[Live: I will cover jobs, 10s]\n# Point 1\nYes.")
  expect finding.promises(speech).map(promise => promise.wording) == ["Cost"]
  expect speech.sections.size == 3 and speech.opening_size == 2
}

test "holds change no sentence, and take no heading away" (drawn: Scraps) {
  held = read(jumble(drawn))
  plain = read(jumble(drawn.filter(scrap => scrap is not :hold(_))))
  expect held.sentences.filter(it => not it.is_hold()) == plain.sentences
  expect held.sentences.count(it => it.is_hold()) == drawn.count(scrap => scrap is :hold(_))
  expect held.sections.filter_map(it => it.heading?.title).join(" · ")
    == plain.sections.filter_map(it => it.heading?.title).join(" · ")
}
