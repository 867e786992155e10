// Lines that begin with a number and a stop, as the coach sees them on the page.
import test_tabs { css }
import ./helpers { fates, open_speech, stamps, with_cost }

with test_tabs

test "a figure that a line wraps before is spoken, shown and copied" {
  lines = "The fare is paid by every pupil who is over the age of\n16. They pay the most."
  tab = open_speech("0:36", text: with_cost(lines))
  expect stamps(tab)[0] == "Cut short" and fates(tab)[0].starts_with("Cost would end at 0:37.")
  expect tab.texts(css(".sentence .figure")) == ["16."]
  expect tab.texts(css(".figures td:not(:empty)")) == ["16", "sixteen", "2.0s"]
  tab.click("Copy as cut")
  expect tab.copied()?.contains("over the age of 16. They pay the most.") == true
}

test "a lone figure isn't a list" {
  tab = open_speech("0:36", text: with_cost("Fares rose.\n47. That is how many now walk."))
  expect fates(tab)[0].starts_with("Cost ends at 0:30.")
  expect tab.texts(css(".sentence .figure")) == ["47."]
}

test "numbers in a run still mark a list" {
  first = each(1, 2)
  list = "{first}. Pupils walk.\n{first + 1}. Fees rose."
  tab = open_speech("0:36", text: with_cost("Fares rose.\n{list}"))
  expect fates(tab)[0].starts_with("Cost ends at 0:24.") and tab.count(css(".line.item")) == 2
}
