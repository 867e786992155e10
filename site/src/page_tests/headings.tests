// Run-in headings and unwritten sections, as the coach sees them on the page.
import test_tabs
import ./helpers { fates, open_speech, section_rows, section_titles, stamps, with_cost }

with test_tabs

test "a sentence with a colon doesn't end its argument" {
  sentence = each("Point taken: pupils walk.", "**Remember:** pupils walk.")
  tab = open_speech("0:18", text: with_cost("Fares rose.\n{sentence}"))
  expect stamps(tab)[0] == "Cut short" and fates(tab)[0].starts_with("Cost would end at 0:24.")
  expect section_titles(tab) == ["Opening", "Cost", "Health"]
}

test "a bold label is still a subheading" {
  tab = open_speech("0:18", text: with_cost("Fares rose.\n**Evidence:** Pupils walk."))
  expect section_titles(tab) == ["Opening", "Cost", "Evidence", "Health"]
  expect fates(tab)[0].starts_with("Cost would end at 0:20.")
}

test "a draft whose arguments all have run-in headings keeps them" {
  arguments = "**Cost:** Fares rose. Fees rose.\n**Health:** Lungs heal. Hearts heal."
  tab = open_speech("0:18", text: "First, cost. Second, health.\n{arguments}")
  expect fates(tab)[0].starts_with("Cost would end at 0:19.")
  expect section_rows(tab)[2] == "Health | Never reached | 0:19 | 0:27 | 0:08"
}

test "an empty plain heading isn't heard on the text of the next point" {
  gap = each("\n", "\n\n")
  tab = open_speech("0:18", text: "First, cost. Second, health.\n\nCost{gap}Health\nLungs heal.")
  expect stamps(tab) == ["Nothing said", "Heard"]
  expect section_rows(tab)[1..]
    == ["Cost | Nothing said | 0:11 | 0:11 | 0:00", "Health | Heard | 0:11 | 0:15 | 0:04"]
}

test "a tagline doesn't leave its heading unwritten" {
  text =
    "First, cost. Second, health.\n\nCost\nWho pays the bill\nFares rose.\n\nHealth\nLungs heal."
  tab = open_speech("0:18", text: text)
  expect stamps(tab)[0] == "Heard"
  expect fates(tab)[0].starts_with("Cost · Who pays the bill ends at 0:15.")
}

test "Summary and Reason don't run into a paragraph as headings" {
  line = each("Summary: Fees rose.", "Reason 1: Fees rose.")
  tab = open_speech("0:18", text: with_cost("Fares rose.\n{line}"))
  expect section_titles(tab) == ["Opening", "Cost", "Health"]
  expect section_rows(tab)[1] == "Cost | Cut short | 0:11 | 0:23 | 0:12"
  expect stamps(tab)[0] == "Cut short"
}

test "Conclusion, a counted point and a bold Reason do" {
  (written, title) = each(
    ("Conclusion:", "Conclusion"),
    ("Third point:", "Third point"),
    ("**Reason 2:**", "Reason 2"),
  )
  tab = open_speech("0:18", text: with_cost("Fares rose.\n{written} Fees rose."))
  expect section_rows(tab)[2] == "{title} | Cut short | 0:15 | 0:19 | 0:04"
  expect stamps(tab)[0] == "Heard"
}

test "a Reason with a line of its own goes by its number" {
  tab = open_speech("1:00", text: "First, cost. Second, health.\nReason 1\nReason 2\nLungs heal.")
  expect stamps(tab) == ["Nothing said", "Heard"]
  expect fates(tab)[0].starts_with("Reason 1 has no sentence left to say.")
  expect fates(tab)[1].starts_with("Reason 2 ends at 0:15.")
}
