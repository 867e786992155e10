import ../picking { pick }
import ./helpers { nesting, outline }
import ./layout { read }

test "a heading is known however it's written" {
  heading = each("# Cost", "### Cost", "**Cost**", "Cost", "Cost:", "  Cost\t")
  gap = each("\n", "\n\n", "\r\n", "\n---\n")
  expect outline("Hello.{gap}{heading}{gap}It is dear. We are poor.")
    == ["Opening: Hello.", "Cost: It is dear. | We are poor."]
}

test "a heading can be long if it names a point" {
  heading = "Argument 2: the ban will cost far more than our schools can pay"
  expect outline("Hello.\n{heading}\nIt is dear.") == ["Opening: Hello.", "{heading}: It is dear."]
}

test "short lines that are spoken aren't headings" {
  line = each("Who pays?", "Good evening everyone", "Consider this:", "**We pay.**", "#MeToo won.")
  expect outline("Hello.\n\n{line}\n\nI beg to propose")
    == ["Opening: Hello. | {line} | I beg to propose"]
}

test "a short line that leads into a list isn't a heading" {
  expect outline("Hello. I have:\n- One.") == ["Opening: Hello. | I have: | One."]
  expect outline("I will cover:\n- One.") == ["Opening: I will cover: | One."]
}

// A full stop or a named source could stand at each ^.
const endable_lines: List<Text> = [
  "",
  "Cost",
  "## Law",
  "Fares rose^",
  "It is so. Fares rose^",
  "**Fares rose^**",
  "**Impact:** Fares rose^",
  "Rebuttal: It is not^",
  "- Tax rose^",
  "1. Tax rose^",
  "We asked the head of",
]

const named_sources: List<Text> = [
  "(Smith, 2020)",
  "(WHO 1999a)",
  "(van Dijk et al., 2020, p. 4)",
  "(Li & Fox, 2020)[3]",
]

test "a named source ends a line just as a full stop does" (picks: List<u8>, cited: u8) {
  source = pick(named_sources, cited)
  draft = picks.map(drawn => pick(endable_lines, drawn)).join("\n")
  expect read(draft.replace("^", " {source}")).sections == read(draft.replace("^", ".")).sections
}

test "a heading can end in brackets that aren't a source" {
  note =
    each("2020", "March 2020", "Since 2020", "2019, 2020", "Smith", "Smith, 20", "The 2020 rise")
  expect nesting("Hello.\nCost ({note})\nYes.") == "Cost ({note})"
}

expect nesting("Hello.\n# Cost (Smith, 2020)\nYes.") == "Cost (Smith, 2020)"
expect read("It is so.\n(Smith, 2020)").directions.map(it => it.text) == ["(Smith, 2020)"]

expect outline("Fares rose (Smith, 2020)\nand fell.")
  == ["Opening: Fares rose (Smith, 2020) and fell."]

// README.md gives this as a limit.
expect outline("Fares rose.\nhealth\nLungs heal.") == ["Opening: Fares rose. | health Lungs heal."]
