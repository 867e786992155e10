import test_tabs { css, open_tab }
import ../page_tests/helpers { margin, open_speech, speech, struck }

with test_tabs

test "the margin shows when each sentence starts, with the figure timed as it's said" {
  expect margin(open_speech("0:40")) == "0:00 0:05 0:11 0:16 0:21 0:26 0:36 0:46 0:51"
}

test "the rule falls after the last word that's finished before the bell" {
  tab = open_speech("0:30")
  expect tab.texts(css(".sentence:has(.bell) > :is(.words, .bell)"))
    == ["No court in", "Bell 0:30", "the land would back it."]
  expect tab.texts(css(".unheard time")) == ["0:36", "0:46", "0:51"]
}

test "a speech that fits has the rule below its end" {
  tab = open_speech("1")
  expect tab.texts(css(".finish :is(time, .bell)")) == ["0:57", "Bell 1:00"]
  expect tab.count(css(".bell")) == 1 and tab.count(css(".unheard")) == 0
}

test "striking a sentence moves the rest up, and the rule down" {
  tab = open_speech("0:30")
  tab.click(css(".sentence:has(.bell)"))
  expect margin(tab) == "0:00 0:05 0:11 0:16 0:21 cut 0:26 0:36 0:41"
  expect tab.texts(css(".sentence:has(.bell) > .words")) == ["It costs", "£2.5m."]
  expect tab.texts(css(".struck small")) == ["10.0s"]
}

test "restoring sentences, in any order, brings back the very same form" {
  tab = open_speech("0:40")
  tab.type("Sample passage read in", "133.3")
  before = tab.screen()
  for sentence in ["It is wrong.", "First, cost.", "We are poor."] { tab.click(sentence) }
  expect tab.screen() != before
  for sentence in ["First, cost.", "It is wrong.", "We are poor."] { tab.click(sentence) }
  expect tab.screen() == before
}

test "a cut outlasts an edit above it, and a reload" {
  tab = open_speech("0:40")
  tab.press_in("We are poor.", "space")
  tab.click("Edit")
  expect tab.value("Speech") == speech
  tab.type("Speech", "Hello. {speech}")
  tab.click("Adjudicate")
  tab.reload()
  expect tab.texts(css(".sentence[aria-pressed=true]")) == ["We are poor."]
}

test "two tabs share their cuts, and neither can undo the other's" {
  (first, second) = (open_speech("0:40"), open_tab("/"))
  first.click("It is wrong.")
  second.click("We are poor.")
  expect struck(first) == ["It is wrong.", "We are poor."]
  expect margin(first) == margin(second) and first.is_disabled("Undo")
}
