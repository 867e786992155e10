import ./helpers { Pick, jumble, outline }
import ./layout { read }

test "a list is spoken, and the headings that repeat it aren't" {
  list = each("1. Cost\n2. Safety", "1) Cost\n\n2) Safety", "- Cost\n•\tSafety", "Cost\nSafety")
  draft = "I have two points:\n{list}\n\n1. Cost\nIt is dear.\n\n2. Safety\nIt is risky."
  expect outline(draft) == [
    "Opening: I have two points: | Cost | Safety",
    "1. Cost: It is dear.",
    "2. Safety: It is risky.",
  ]
  expect read(draft).sentences.map(sentence => sentence.setting)
    == [:paragraph, :item, :item, :paragraph, :paragraph]
}

test "every bullet is read as • is, whatever is around it" (above: List<Pick>, below: List<Pick>) {
  bullet = each("-", "–", "—", "○", "◦", "▪", "■") + each("", " ")
  draft = "{jumble(above)}\n• Adam Smith\n{jumble(below)}\n• fares"
  expect read(draft.replace("• ", bullet)) == read(draft)
}

test "a minus or a double dash isn't a bullet" {
  line = each("-5 degrees", "–£2m is lost.", "-.5 is less.", "--so it is.")
  expect outline("Hello.\n\n{line}\nYes.") == ["Opening: Hello. | {line} | Yes."]
}

expect outline("It fell to\n-5 degrees.") == ["Opening: It fell to -5 degrees."]
expect outline("- 5 cars\n—6 buses") == ["Opening: 5 cars | 6 buses"]

test "a number and a stop mark an item only if it's 1, or has a neighbor that isn't a heading's" {
  (written, expected) = each(
    ("1. Yes.", "Yes."),
    ("2. Yes.", "2. | Yes."),
    ("2) Yes.", "Yes."),
    ("3. Yes.\n\nSo.\n\n2. No.", "Yes. | So. | No."),
    ("2. Yes.\n2. No.", "2. | Yes. | 2. | No."),
    ("1) Yes.\n2. No.", "Yes. | 2. | No."),
    ("3. Yes.\n\n2. Cost\nNo.", "3. | Yes."),
    ("10. Yes.\n\n11. Cost\nNo.", "10. | Yes."),
    ("2. Yes.\n3. No", "Yes. | No"),
    ("2. Yes\n\n3. No", "Yes | No"),
  )
  expect outline("Hello.\n{written}")[0] == "Opening: Hello. | {expected}"
}
