import ./helpers { nesting, outline }

test "of two headings together, the upper is unwritten just if they name different promises" {
  (written, expected) = each(
    ("Cost\nWho pays\nHealth|", "Cost · Who pays, Health"),
    ("**Cost**\n[Pause.]\n**Health:** It is so.", "Cost, Health"),
    ("Cost\nHealth", "Cost, Health"),
    ("Cost\nI beg to propose", "Cost"),
    ("Cost\nThe cost of fares|", "Cost · The cost of fares"),
    ("Cost\nWhat schools pay|", "Cost · What schools pay"),
    ("Safety\nHealth|", "Safety · Health"),
    ("Cost\n## Health|", "Cost, Health"),
    ("Cost\nImpact|", "Cost, Impact"),
    ("Cost and health\n## Cost|## Health|", "Cost and health, -Cost, -Health"),
    ("Health\n## Cost to hospitals|Cost|", "Health, -Cost to hospitals, Cost"),
    ("Cost|Evidence:\nThe cost of fares|", "Cost, -Evidence · The cost of fares"),
    ("Cost|Evidence:\nHealth|", "Cost, -Evidence, Health"),
  )
  opening = "First, school cost. Second, school health. Third, impact."
  expect nesting("{opening}\n{written.replace("|", "\nYes.\n")}") == expected
}

test "a roadmap that's the last line isn't taken for a promised heading" {
  expect outline("Cost\nI will cover cost and health") == ["Cost: I will cover cost and health"]
}
