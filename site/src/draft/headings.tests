import ../picking { pick }
import ./helpers { Scraps, jumble, nesting, outline }

test "two headings together head one section" {
  expect outline("Hello.\n\nPOINT TWO\nCost\nIt is dear.")
    == ["Opening: Hello.", "POINT TWO · Cost: It is dear."]
}

test "a heading keeps its text past a tagline, or a label that runs into the paragraph" {
  (written, title) = each(
    ("Point 1: Cost\nCars are dear\n", "Point 1: Cost · Cars are dear"),
    ("# Point two\n# Cost\n", "Point two · Cost"),
    ("# Cost\n**Claim:** ", "Cost · Claim"),
  )
  expect outline("Hello.\n{written}It is dear.") == ["Opening: Hello.", "{title}: It is dear."]
}

test "a subheading is known by its first word or its marks" {
  (written, expected) = each(
    ("Law|Subpoint A|**sub-POINT B**|Jobs", "Law, -Subpoint A, -sub-POINT B, Jobs"),
    ("Law|## Fines|# Jobs|Pay", "Law, -Fines, Jobs, Pay"),
    ("## Law|#### Fines|### Jail|## Jobs", "Law, -Fines, -Jail, Jobs"),
    ("## Law|Subpoint A|## Jobs", "Law, -Subpoint A, Jobs"),
    ("Law|Subpoint A|## Fines|Subpoint B", "Law, -Subpoint A, --Fines, -Subpoint B"),
    ("# Case|## Law|## Subpoint A|## Jobs", "Case, -Law, --Subpoint A, -Jobs"),
    ("Law|My subpoint", "Law, My subpoint"),
  )
  expect nesting("Hello.\n{written.replace("|", "\nYes.\n")}\nYes.") == expected
}

test "a subheading stays one with no text between it and the next heading or the last" {
  (written, expected) = each(
    ("Law\nSubpoint A: Fines", "Law, -Subpoint A: Fines"),
    ("## Law\n### Fines", "Law, -Fines"),
    ("Law\nSubpoint A\nFines", "Law, -Subpoint A · Fines"),
    ("Law\nSubpoint A: Fines\nJobs", "Law, -Subpoint A: Fines, Jobs"),
    ("Law\n## Fines\nJobs", "Law, -Fines, Jobs"),
    ("Law\nSub point A\nFines", "Law, -Sub point A · Fines"),
    ("## Law\nClaim:", "Law, -Claim"),
    ("Law\nNo.\nImpact:\nPoint 2", "Law, -Impact, Point 2"),
    ("Law\nNo.\nImpact:\n# Jobs", "Law, -Impact, Jobs"),
  )
  expect nesting("Hello.\n{written}\nYes.") == expected
}

test "the opening takes in no subheadings" {
  expect nesting("# Ban cars\nHello.\nClaim:\nYes.\nImpact:\nYes.") == "Claim, Impact"
  expect nesting("# Ban cars\nHello.\nSubpoint A\nYes.\nSubpoint B\nYes.")
    == "Subpoint A, Subpoint B"
  expect nesting("Hello.\n# Roadmap\nYes.\n## Law\nYes.\n### Fines\nYes.") == "Roadmap, Law, -Fines"
  expect outline("# Ban cars\n## My case\nHello.") == ["Ban cars · My case: Hello."]
}

test "a label comes under the nearest heading that isn't one" {
  (written, expected) = each(
    ("Law|Claim|Links:|**IMPACT**|Jobs", "Law, -Claim, -Links, -IMPACT, Jobs"),
    ("## Law|### Fines|Claim|### Jail|## Jobs", "Law, -Fines, --Claim, -Jail, Jobs"),
    ("Law|Sub point A|Claim|Subpoint B", "Law, -Sub point A, --Claim, -Subpoint B"),
    ("Law|Claim|## Fines|Impact", "Law, -Claim, --Fines, ---Impact"),
    ("Law|# Claim|Impact", "Law, Claim, -Impact"),
    ("Law|The impact|Impact on jobs", "Law, The impact, Impact on jobs"),
  )
  expect nesting("Hello.\n{written.replace("|", "\nYes.\n")}\nYes.") == expected
}

const labels: List<Text> = [
  "Claim", "Warrant", "Evidence", "Example", "Explanation", "Analysis", "Mechanism", "Link",
  "Impact",
]

test "every label is read as any other is, however it's written and whatever is around it" (
  above: Scraps,
  below: Scraps,
  form: u8,
) {
  written = pick(["_", "_:", "_s", "_s:", "**_**", "_ :", "\n_\n"], form)
  draft = "{jumble(above)}\n{written}\n{jumble(below)}".replace("Evidence", "_")
  expected = outline(draft.replace("_", "Warrant"))
  for label in labels {
    for word in [label, label.upper_ascii()] {
      expect outline(draft.replace("_", word)).map(it => it.replace(word, "Warrant")) == expected
    }
  }
}

test "a continuation repeats a title and adds one word" {
  (written, expected) = each(
    ("## Law|Claim|# Law cont'd|## Jobs", "Law, -Claim, -Law cont'd, Jobs"),
    ("Law|law (cont’d.)|LAW, CONTINUED.", "Law, -law (cont’d.), -LAW, CONTINUED."),
    ("Law|## Fines|Fines continued", "Law, -Fines, --Fines continued"),
    ("Law|Jobs|Law (continued)", "Law, Jobs, Law (continued)"),
    (
      "Law|Law continued again|The law (continued)",
      "Law, Law continued again, The law (continued)",
    ),
    ("Bullying|Bullying continued.", "Bullying"),
  )
  expect nesting("Hello.\n{written.replace("|", "\nYes.\n")}\nYes.") == expected
}
