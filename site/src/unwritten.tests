// An argument that's only a heading, as the coach sees it on the page.
import test_tabs
import ./helpers { fates, open_speech, section_rows, stamps }

with test_tabs

test "an empty plain heading isn't heard on the text of the next point" {
  gap = each("\n", "\n\n")
  tab = open_speech("0:18", text: "First, cost. Second, health.\n\nCost{gap}Health\nLungs heal.")
  expect stamps(tab) == ["Nothing said", "Heard"]
  expect section_rows(tab)[1..]
    == ["Cost | Nothing said | 0:11 | 0:11 | 0:00", "Health | Heard | 0:11 | 0:15 | 0:04"]
}

test "a tagline doesn't leave its heading unwritten" {
  text =
    "First, cost. Second, health.\n\nCost\nWho pays the bill\nFares rose.\n\nHealth\nLungs heal."
  tab = open_speech("0:18", text: text)
  expect stamps(tab)[0] == "Heard"
  expect fates(tab)[0].starts_with("Cost · Who pays the bill ends at 0:15.")
}
