// Holds, as the coach sees them on the page.
import test_tabs { css }
import ./helpers { fates, held, margin, open_speech, section_rows, stamps }

with test_tabs

test "a hold takes its time in the section that it stands in" {
  tab = open_speech("1:00", text: held)
  expect section_rows(tab) == [
    "Opening | Heard | 0:00 | 0:11 | 0:11",
    "Rebuttal | Heard | 0:11 | 0:31 | 0:20",
    "Cost | Heard | 0:31 | 0:50 | 0:19",
    "Health | Heard | 0:50 | 0:54 | 0:04",
  ]
  expect margin(tab) == "0:00 0:05 0:11 0:31 0:35 0:45 0:50 0:54"
  expect tab.texts(css(".total time")) == ["0:54"] and stamps(tab) == ["Heard", "Heard"]
  expect tab.is_visible("This speech has no figures or dates.")
}

test "a hold takes the same time at any pace" {
  tab = open_speech("1:00", text: held)
  tab.type("Sample passage read in", "75")
  expect tab.texts(css(".section-times td:nth-child(4)")) == ["0:05", "0:25", "0:40", "0:42"]
}

test "a hold counts toward a cut, and is struck and restored like a sentence" {
  tab = open_speech("0:40", text: held)
  before = tab.screen()
  expect stamps(tab) == ["Cut short", "Never reached"]
  expect fates(tab)[0].contains("Cut 0:11 to save it.")
  expect fates(tab)[1].contains("Cut 0:15 to save it.")

  tab.click("[POI 10s]")
  expect section_rows(tab)[2] == "Cost | Cut short | 0:31 | 0:40 | 0:09"
  tab.click("Copy as cut")
  copied = tab.copied() else panic("nothing was copied")
  expect copied.lines().has("[Live rebuttal 0:20]") and not copied.contains("POI")
  tab.click("Dismiss")
  tab.click("[POI 10s]")
  expect tab.screen() == before
}

test "a live hold can deliver a point" {
  text = held.replace("Fares rose.\n[POI 10s]\nPupils walk.", "[Live 10s]")
  tab = open_speech("1:00", text: text)
  expect section_rows(tab)[2] == "Cost | Heard | 0:31 | 0:41 | 0:10" and stamps(tab)[0] == "Heard"
  tab.click("[Live 10s]")
  expect stamps(tab) == ["Nothing said", "Heard"]
}

test "a section with only a POI takes its time, and says nothing" {
  tab = open_speech("1:00", text: held.replace("Fares rose.\n", "").replace("Pupils walk.\n", ""))
  expect stamps(tab) == ["Nothing said", "Heard"]
  expect section_rows(tab)[2..]
    == ["Cost | Nothing said | 0:31 | 0:41 | 0:10", "Health | Heard | 0:41 | 0:45 | 0:04"]
}
