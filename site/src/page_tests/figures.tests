// Sources and spaced numbers, as the coach sees them on the page.
import test_tabs
import ./helpers { fates, figure_cells, open_speech, paste_copy, section_rows, stamps, with_cost }

with test_tabs

test "a sentence that cites a source doesn't end its argument" {
  cited = each("Fares rose [3].", "Fares rose.³", "Fares rose.\u{200b}", "(Look up.)")
  tab = open_speech("0:15", text: "First, cost.\nCost\nIt is dear.\n{cited}\nWe are poor.")
  expect stamps(tab) == ["Cut short"]
  expect fates(tab)[0].starts_with("Cost would end at 0:19.")
}

test "a paragraph that cites two sources doesn't swallow the next heading" {
  tab = open_speech("2", text: "First, law.\nCost\nFares rose.[1] Tax rose.[2]\nLaw\nIt is wrong.")
  expect fates(tab) == ["Law ends at 0:18. Linked by “law”."]
}

test "a figure that follows a source's mark is timed" {
  tab = open_speech("2", text: "In 2019,[3] 67% slept.")
  expect figure_cells(tab)
    == ["2019", "twenty nineteen", "4.0s", "67%", "sixty-seven per cent", "6.0s"]
}

test "a source at the end of a line is timed, and doesn't hide the next heading" {
  (line, cost, health) = each(
    ("Fares rose (Smith, 2020)", "0:11 | 0:21 | 0:10", "0:21 | 0:25 | 0:04"),
    ("Fares rose. (Smith, 2020)", "0:11 | 0:23 | 0:12", "0:23 | 0:27 | 0:04"),
  )
  tab = open_speech(
    "0:18",
    text: "First, cost. Second, health.\n\nCost\n{line}\nHealth\nLungs heal.",
  )
  expect stamps(tab) == ["Cut short", "Never reached"]
  expect section_rows(tab)[1..]
    == ["Cost | Cut short | {cost}", "Health | Never reached | {health}"]
}

test "a number with spaces in it is one figure, and the copy keeps them" {
  line = "We need 1 000 000 books and £25 000."
  tab = open_speech("0:18", text: with_cost("Fares rose.\n{line}\nPupils walk."))
  expect figure_cells(tab)
    == ["1 000 000", "one million", "3.0s", "£25 000", "twenty-five thousand pounds", "6.0s"]
  expect fates(tab)[0].starts_with("Cost would end at 0:35.")
  expect paste_copy(tab).contains(line)
}
