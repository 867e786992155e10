import test_tabs { css }
import ../page_tests/helpers { figure_cells, open_speech, section_rows, whole }

with test_tabs

test "the table has each section's times, and follows a cut" {
  tab = open_speech("0:40")
  tab.click("It is wrong.")
  expect section_rows(tab) == [
    "Opening | Heard | 0:00 | 0:21 | 0:21",
    "Law | Heard | 0:21 | 0:31 | 0:10",
    "Cost | Cut short | 0:31 | 0:46 | 0:15",
    "Jobs | Never reached | 0:46 | 0:52 | 0:06",
  ]
  expect whole(tab) == "0:52"
}

test "the printed times add up when the true ones are 10.5, 7.5, 7.5 and 3" {
  tab = open_speech("0:40")
  tab.type("Sample passage read in", "75")
  expect tab.texts(css(".section-times td:nth-child(5)")) == ["0:10", "0:08", "0:07", "0:03"]
  expect whole(tab) == "0:28"
}

test "each figure is listed once, with its words and their time" {
  tab = open_speech("1", text: "It cost £2.5m, on 3 May 1999. Yes, £2.5m!")
  expect figure_cells(tab) == [
    "£2.5m", "two point five million pounds", "6.0s",
    "3 May 1999", "the third of May nineteen ninety-nine", "9.0s",
  ]
  expect tab.attribute(css(".figure", text: "£2.5m!"), "data-tip")
    == "two point five million pounds"
}

test "a speech with no figures says so" {
  expect open_speech("1", text: "It is wrong.").is_visible("This speech has no figures or dates.")
}

test "a long table leaves out no row" {
  set_time_limit(120s)
  tab = open_speech("1", text: List.filled_by(120, at => "# Part\nIt is {at}.").join("\n"))
  expect tab.count(css(".section-times tbody tr")) == 120
    and tab.count(css(".figures tbody tr")) == 120
}
