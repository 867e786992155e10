// Each title, with a dash for each heading that it comes under, and each sentence.
fn outline(draft: Str, edition: Edition) -> Text {
  speech = Reading(draft, edition).speech
  speech.sections
    .map(section => {
      texts = speech.sentences[section.from..section.to].map(sentence => sentence.text())
      "{"-".repeat(section.depth)}{section.title()}<{texts.join("|")}>"
    })
    .join(" ")
    .trim_prefix("Opening")
}

// The old editions share most of today's code, so this notices if a change to that reaches them.
test "each change to the reading comes in with its edition, and lasts" {
  (draft, since, before, after) = each<(Str, Edition, Str, Str)>(
    ("Hi.\n(Pause)\nYes.", :second, "<Hi.> (Pause)<Yes.>", "<Hi.|Yes.>"),
    ("Hi.\nCost\n## Fares\nYes.", :second, "<Hi.> Cost · Fares<Yes.>", "<Hi.> Cost<> -Fares<Yes.>"),
    ("Hi.\nIt rose [3].\nYes.", :third, "<Hi.> It rose [3].<Yes.>", "<Hi.|It rose [3].|Yes.>"),
    (
      "Hi.\nPoint 1\nPoint 2\nYes.",
      :third,
      "<Hi.> Point 1 · Point 2<Yes.>",
      "<Hi.> Point 1<> Point 2<Yes.>",
    ),
    (
      "Hi.\nCost\nNo.\nImpact\nYes.",
      :fourth,
      "<Hi.> Cost<No.> Impact<Yes.>",
      "<Hi.> Cost<No.> -Impact<Yes.>",
    ),
    ("Hi.\n○ Fares\nYes.", :fourth, "<Hi.> ○ Fares<Yes.>", "<Hi.|Fares|Yes.>"),
    (
      "Hi.\nIt rose (Li, 2020)\nYes.",
      :fourth,
      "<Hi.> It rose (Li, 2020)<Yes.>",
      "<Hi.|It rose (Li, 2020)|Yes.>",
    ),
    ("Hi.\n[Pause.]\nYes.", :fourth, "<Hi.|[Pause.]|Yes.>", "<Hi.|Yes.>"),
    (
      "First, cost. Second, law.\nCost\nLaw\nYes.",
      :fourth,
      "<First, cost.|Second, law.> Cost · Law<Yes.>",
      "<First, cost.|Second, law.> Cost<> Law<Yes.>",
    ),
    (
      "Hi.\nCost\nNo.\nCost cont'd.\nYes.",
      :fourth,
      "<Hi.> Cost<No.|Cost cont'd.|Yes.>",
      "<Hi.> Cost<No.> -Cost cont'd.<Yes.>",
    ),
    ("Hi.\n[POI]\nYes.", :fifth, "<Hi.|Yes.>", "<Hi.|[POI]|Yes.>"),
    ("Hi.\nConclusions: Yes.", :sixth, "<Hi.|Conclusions: Yes.>", "<Hi.> Conclusions<Yes.>"),
    ("Hi.\nPoint taken: yes.", :sixth, "<Hi.> Point taken<yes.>", "<Hi.|Point taken: yes.>"),
    (
      "Hi.\nCost\nNo.\n**Note:** Yes.",
      :sixth,
      "<Hi.> Cost<No.> Note<Yes.>",
      "<Hi.> Cost<No.|**Note:** Yes.>",
    ),
    ("Hi.\n*(Pause)*\nYes.", :sixth, "<Hi.> (Pause)<Yes.>", "<Hi.|Yes.>"),
    ("Hi.\n16. Yes.", :sixth, "<Hi.|Yes.>", "<Hi.|16.|Yes.>"),
    (
      "Hi.\nCost\nNo.\nExample:\nYes.",
      :sixth,
      "<Hi.> Cost<No.|Example:|Yes.>",
      "<Hi.> Cost<No.> -Example<Yes.>",
    ),
  )
  expect outline(draft, Edition.all[Int(since) - 1]) == before
  for edition in Edition.all[Int(since)..] { expect outline(draft, edition) == after }
}
