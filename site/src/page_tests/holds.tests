// Holds, as the coach sees them on the page.
import test_tabs { css }
import ./helpers {
  copy_as_cut, fates, held, margin, open_speech, rooms, section_rows, stamps, whole,
}

with test_tabs

test "a hold takes its time in the section that it stands in" {
  tab = open_speech("1:00", text: held)
  expect section_rows(tab) == [
    "Opening | Heard | 0:00 | 0:11 | 0:11",
    "Rebuttal | Heard | 0:11 | 0:31 | 0:20",
    "Cost | Heard | 0:31 | 0:50 | 0:19",
    "Health | Heard | 0:50 | 0:54 | 0:04",
  ]
  expect margin(tab) == "0:00 0:05 0:11 0:31 0:35 0:45 0:50 0:54"
  expect whole(tab) == "0:54" and stamps(tab) == ["Heard", "Heard"]
  expect tab.is_visible("This speech has no figures or dates.")
  expect rooms(tab) == ["Room for 0:25", "Room for 0:15"]
}

test "a hold takes the same time at any pace" {
  tab = open_speech("1:00", text: held)
  tab.type("Sample passage read in", "75")
  expect tab.texts(css(".section-times td:nth-child(4)")) == ["0:05", "0:25", "0:40", "0:42"]
  expect rooms(tab) == ["Room for 0:37", "Room for 0:27"]
}

test "a hold counts toward a cut, and is struck and restored like a sentence" {
  tab = open_speech("0:40", text: held)
  before = tab.screen()
  expect stamps(tab) == ["Cut short", "Never reached"]
  expect fates(tab)[0].contains("Cut 0:11 to save it.")
  expect fates(tab)[1].contains("Cut 0:15 to save it.")
  expect rooms(tab) == ["Room for 0:05", "No room"]

  tab.click("[POI 10s]")
  expect section_rows(tab)[2] == "Cost | Cut short | 0:31 | 0:40 | 0:09"
  expect rooms(tab) == ["Room for 0:15"]
  copied = copy_as_cut(tab)
  expect copied.lines().has("[Live rebuttal 0:20]") and not copied.contains("POI")
  tab.click("Dismiss")
  tab.click("[POI 10s]")
  expect tab.screen() == before
}

test "a live hold can deliver a point" {
  text = held.replace("Fares rose.\n[POI 10s]\nPupils walk.", "[Live 10s]")
  tab = open_speech("1:00", text: text)
  expect section_rows(tab)[2] == "Cost | Heard | 0:31 | 0:41 | 0:10" and stamps(tab)[0] == "Heard"
  tab.click("[Live 10s]")
  expect stamps(tab) == ["Nothing said", "Heard"]
}

test "a section with only a POI takes its time, and says nothing" {
  tab = open_speech("1:00", text: held.replace("Fares rose.\n", "").replace("Pupils walk.\n", ""))
  expect stamps(tab) == ["Nothing said", "Heard"]
  expect section_rows(tab)[2..]
    == ["Cost | Nothing said | 0:31 | 0:41 | 0:10", "Health | Heard | 0:41 | 0:45 | 0:04"]
}

test "Part B shows each hold's start and length, and the rule runs through the one it falls in" {
  tab = open_speech("0:40", text: held)
  expect tab.texts(css(".line:has(.hold) > :is(time, small)")) == ["0:11", "0:20", "0:35", "0:10"]
  expect tab.texts(css(".hold:has(.bell) :is(.words:not(:empty), .bell, .notes > span.caption)"))
    == ["[POI 10s]", "Bell 0:40", "POI until 0:45"]
}

test "the timekeeper counts struck holds apart from sentences" {
  tab = open_speech("0:40", text: held)
  tab.click("[POI 10s]")
  expect tab.is_visible("1 hold struck, saving 0:10.")
  tab.click("[Live rebuttal 0:20]")
  tab.click("Fares rose.")
  expect tab.is_visible("1 sentence and 2 holds struck, saving 0:34.")
}

test "the form says when a line that begins like a hold takes no time" {
  (line, end, notices) = each(
    ("[poi]", "1:10", 0),
    ("[LIVE: their model, 2 minutes]", "2:40", 0),
    ("[Live rebuttal]", "0:40", 1),
    ("[Live 1.5 minutes]", "0:40", 1),
    ("[Live 1 min 30s]", "0:40", 1),
    ("[POI 0:00]", "0:40", 1),
    ("[Pause 10s]", "0:40", 0),
    ("[Lively 10s]", "0:40", 0),
    ("(POI 10s)", "0:40", 0),
  )
  tab = open_speech("1:00", text: held.replace("[POI 10s]", line))
  expect tab.texts(css(".section-times td:nth-child(4)"))[2] == end
  expect tab.texts(css(".direction + .unread")).count(it => it.contains("takes no time")) == notices
}

test "Part E explains holds, room and protected time" {
  titles = open_speech("1:00").texts(css("dt"))
  expect ["Holds", "Room", "Protected time"].all(title => titles.has(title))
}
