import test_tabs { css }
import ../helpers { margin, open_speech }

with test_tabs

test "the margin shows when each sentence starts, with the figure timed as it's said" {
  expect margin(open_speech("0:40")) == "0:00 0:05 0:11 0:16 0:21 0:26 0:36 0:46 0:51"
}

test "the rule falls after the last word that's finished before the bell" {
  tab = open_speech("0:30")
  expect tab.texts(css(".sentence:has(.bell) > :is(.words, .bell)"))
    == ["No court in", "Bell 0:30", "the land would back it."]
  expect tab.texts(css(".unheard time")) == ["0:36", "0:46", "0:51"]
}

test "a speech that fits has the rule below its end" {
  tab = open_speech("1")
  expect tab.texts(css(".finish :is(time, .bell)")) == ["0:57", "Bell 1:00"]
  expect tab.count(css(".bell")) == 1 and tab.count(css(".unheard")) == 0
}
