// Bullets and numbered lines, as the coach sees them on the page.
import test_tabs { css }
import ./helpers { copy_as_cut, fates, figure_cells, open_speech, stamps, with_cost }

with test_tabs

test "a figure that a line wraps before is spoken, shown and copied" {
  lines = "The fare is paid by every pupil who is over the age of\n16. They pay the most."
  tab = open_speech("0:36", text: with_cost(lines))
  expect stamps(tab)[0] == "Cut short" and fates(tab)[0].starts_with("Cost would end at 0:37.")
  expect tab.texts(css(".sentence .figure")) == ["16."]
  expect figure_cells(tab) == ["16", "sixteen", "2.0s"]
  expect copy_as_cut(tab).contains("over the age of 16. They pay the most.")
}

test "a lone figure isn't a list" {
  tab = open_speech("0:36", text: with_cost("Fares rose.\n47. That is how many now walk."))
  expect fates(tab)[0].starts_with("Cost ends at 0:30.")
  expect tab.texts(css(".sentence .figure")) == ["47."]
}

test "numbers in a run still mark a list" {
  first = each(1, 2)
  list = "{first}. Pupils walk.\n{first + 1}. Fees rose."
  tab = open_speech("0:36", text: with_cost("Fares rose.\n{list}"))
  expect fates(tab)[0].starts_with("Cost ends at 0:24.") and tab.count(css(".line.item")) == 2
}

test "an attribution or a bullet is timed, and doesn't end its argument" {
  (lines, end) =
    each(("— Adam Smith", "0:25"), ("○ Fares\n○ Books", "0:26"), ("-fares\n-books", "0:26"))
  tab = open_speech("0:18", text: with_cost("Fares rose.\n{lines}\nPupils walk."))
  expect stamps(tab) == ["Cut short", "Never reached"]
  expect fates(tab)[0].starts_with("Cost would end at {end}.")
}

test "a line that begins with a minus keeps it" {
  tab = open_speech("0:18", text: with_cost("Fares rose.\n-5 degrees is cold.\nPupils walk."))
  expect fates(tab)[0].starts_with("Cost would end at 0:29.")
  expect figure_cells(tab) == ["-5", "minus five", "3.0s"]
}
