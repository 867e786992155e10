import ./helpers { nesting, outline }

test "a title that runs into its paragraph is a heading" {
  (written, title) =
    each(("Contention 2:", "Contention 2"), ("Rebuttal:", "Rebuttal"), ("**Cost:**", "Cost"))
  expect outline("Hello.\n{written} Is it dear? Yes.")
    == ["Opening: Hello.", "{title}: Is it dear? | Yes."]
}

test "a colon in a sentence, or in a roadmap, doesn't make a heading" {
  expect outline("Remember: we pay.\nPoint one: cost.\nPoint two: law.")
    == ["Opening: Remember: we pay. | Point one: cost. | Point two: law."]
}

test "Point, Argument or Contention runs into a paragraph only with a number or a letter" {
  noun = each("Point", "ARGUMENT", "Contention")
  for mark in ["2", "#2", "2a", "two", "Six", "second", "IV", "B", "(b)"] {
    expect nesting("Hello.\n{noun} {mark}: It is so.") == "{noun} {mark}"
  }

  for rest in [
    "taken: it is so.",
    "made: pupils who live in the hills must walk to\nLondon.",
    "made: pupils who live in the hills must reach North\nLondon.",
    "over. They must reach North\nLondon.",
  ] {
    expect nesting("Hello.\n{noun} {rest}") == ""
  }
}

expect nesting("Hello.\nPoint taken:\nPupils walk.") == ""

expect nesting("Hello.\nArgument from cost\nYes.\nArgument summary:\nYes.")
  == "Argument from cost, Argument summary"
