import ./layout

const draft = "Hello. I have:\n- One.\n- Two.\n\n# Cost\n\nDear. Very dear.\n\nSad. Very sad."

fn without(struck: List<Int>) -> Text { write(layout.read(draft), Cuts { positions: struck }) }

expect without([]) == draft
expect without([0, 2, 6]) == "I have:\n- Two.\n\n# Cost\n\nDear. Very dear.\n\nVery sad."
expect without([4, 5, 6, 7]) == "Hello. I have:\n- One.\n- Two."

test "a heading stays for as long as anything under it does" {
  speech = layout.read("Hi.\nLaw\nBad.\nSubpoint A\nSad.\nSubpoint B\nMad.")
  (struck, expected) = each(
    ([1, 2].list(), "Hi.\n\n# Law\n\n## Subpoint B\n\nMad."),
    ([2, 3].list(), "Hi.\n\n# Law\n\nBad."),
    ([1, 2, 3].list(), "Hi."),
  )
  expect write(speech, Cuts { positions: struck }) == expected
}
