import test_tabs { css }
import ../page_tests/helpers { copy_as_cut, open_speech, paste_speech, reading }

with test_tabs

test "the copy leaves out the struck sentences, and takes as long as the form said" {
  tab = open_speech("0:50")
  tab.click("No court in the land would back it.")
  expect reading(tab) == "0:47 0:03 to spare"
  copied = copy_as_cut(tab)
  expect not copied.contains("No court")
  paste_speech(tab, copied)
  expect reading(tab) == "0:47 0:03 to spare" and tab.count(css(".struck")) == 0
}

test "a printout is the form alone" {
  tab = open_speech("0:40")
  expect tab.is_visible("Print") and tab.is_visible("Relink point 1") and tab.is_visible("Undo")
  tab.set_printing(true)
  expect tab.is_visible("Bell 0:40") and tab.is_visible("We are poor.")
  expect not (tab.is_visible("Print") or tab.is_visible("Relink point 1") or tab.is_visible("Undo"))
}
