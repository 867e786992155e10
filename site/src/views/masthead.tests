import test_tabs { role }
import ../page_tests/helpers { margin, open_speech }

with test_tabs

test "a student who reads twice as fast takes half the time" {
  tab = open_speech("0:20")
  tab.type("Sample passage read in", "1:15")
  expect margin(tab) == "0:00 0:02 0:05 0:08 0:10 0:13 0:18 0:23 0:25"
  expect tab.is_visible("seconds, or 67 words a minute")
}

test "a limit that goes wrong halfway through is put back, with advice" {
  tab = open_speech("0:40")
  tab.type("Time limit", "2")
  expect tab.is_visible("Bell 2:00")
  tab.type("Time limit", "2:75")
  tab.press("enter")
  expect tab.value("Time limit") == "0:40" and tab.is_visible("Bell 0:40")
  expect tab.texts(role(:alert)) == ["Kept at 0:40. Write it as 3 or 3:30, up to an hour."]
  tab.type("Time limit", "3")
  expect tab.count(role(:alert)) == 0
}

test "a reading time that's left blank is put back" {
  tab = open_speech("0:40")
  tab.type("Sample passage read in", "")
  tab.focus("Speaker")
  expect tab.value("Sample passage read in") == "150"
}

test "the form is still filled in after a reload" {
  tab = open_speech("0:40")
  tab.type("Speaker", "Amara")
  before = margin(tab)
  tab.reload()
  expect tab.value("Speaker") == "Amara" and tab.value("Time limit") == "0:40"
  expect margin(tab) == before
}
