import ./helpers { nesting }
import ./layout { read }

test "under a heading with its own line, only some bold words still make a heading" {
  (bold, expected) = each(
    ("Impact", "Cost, -Impact"),
    ("Subpoint A", "Cost, -Subpoint A"),
    ("Point 2", "Cost, Point 2"),
    ("Argument B – health", "Cost, Argument B – health"),
    ("My second point", "Cost, My second point"),
    ("2. Health", "Cost, 2. Health"),
    ("Rebuttal", "Cost, Rebuttal"),
    ("Closing remarks", "Cost, Closing remarks"),
    ("Health", "Cost"),
    ("Cost (continued)", "Cost"),
  )
  expect nesting(
    "{each("Hello.", "First, cost. Second, health.")}\nCost\nYes.\n**{bold}:** It is so."
  ) == expected
}

test "run-in arguments keep their headings under any heading that isn't an argument's" {
  above = each("", "Introduction\nHi.", "Rebuttal\nNo.", "# My case\nHi.", "Our model\nIt is free.")
  below = each("", "Evidence:\nYes.", "## Detail\nYes.")
  title = each("", "# Ban cars\n")
  arguments = "**Cost:** Up. Up.\n{below}\n**Health:** Bad. Bad.\nConclusion\nVote."
  speech = read("{title}First, cost. Second, health.\n{above}\n{arguments}")
  expect speech.sections.filter(it => it.depth == 0).map(it => it.title()).last_items(3)
    == ["Cost", "Health", "Conclusion"]
}

test "bold words in a draft of mixed headings go by the heading above them" {
  (written, expected) = each(
    ("Rebuttal|**Note:** No.|Cost|Health|", "Rebuttal, Cost, Health"),
    ("Rebuttal|**Cost:** Up.|Health|**Note:** No.", "Rebuttal, Cost, Health"),
    ("Money|**Note:** No.|Lungs|**Health is key:** So.", "Money, Lungs"),
    ("# Case\n## Cost|**Note:** No.|## Health|**Note:** No.", "Case, -Cost, -Health"),
    ("Cost|**Point 2:** So.|**Law:** So.", "Cost, Point 2, Law"),
    ("**Cost:** Up.|Conclusion|**Health:** Bad.", "Cost, Conclusion"),
    ("Cost|Health|**Cost (continued):** Up.", "Cost, Health, Cost (continued)"),
    ("Cost\n**Health:** Bad.|Health|", "Cost, Health"),
    ("Cost\n**Health:** Bad.", "Cost, Health"),
    ("Rebuttal|**Note:** No.", "Rebuttal, Note"),
  )
  expect nesting("First, cost. Second, health.\n{written.replace("|", "\nYes.\n")}") == expected
}
