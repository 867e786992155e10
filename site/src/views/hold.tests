import test_tabs { BrowserTab, css, role }
import ../page_tests/helpers { held, open_speech, reading, section_rows, stamps, struck }

with test_tabs

const live_length = "[aria-label^='Length of [Live rebuttal']"

// The box hears each keystroke, and "0" and "0:0" come before "0:05".
fn set_live_length(tab: BrowserTab, length: Str) {
  for size in 1..=length.size { tab.type(css(live_length), length[..size]) }
  tab.press("enter")
}

test "a hold's length is changed on the form, in one step that keeps the cuts" {
  tab = open_speech("0:35", text: held)
  tab.click("Pupils walk.")
  set_live_length(tab, "0:05")
  expect reading(tab) == "0:34 0:01 to spare" and stamps(tab) == ["Heard", "Heard"]
  expect struck(tab) == ["Pupils walk."]
  tab.click("Edit")
  expect tab.value("Speech") == held.replace("0:20", "0:05")
  tab.click("Cancel")

  set_live_length(tab, "0:06")
  expect stamps(tab) == ["Heard", "Cut short"] and tab.is_focused(css(live_length))
  tab.click("Undo")
  expect tab.value(css(live_length)) == "0:05" and stamps(tab) == ["Heard", "Heard"]

  // The "1" of this is a length too.
  set_live_length(tab, "1:06")
  expect reading(tab) == "1:35 1:00 over"
  tab.click("Undo")
  expect tab.value(css(live_length)) == "0:05"
}

test "a bad length is refused, and leaves nothing to undo" {
  tab = open_speech("1:00", text: held)
  tab.reload()
  set_live_length(tab, each("0:75", "2:75", "0:00"))
  expect tab.value(css(live_length)) == "0:20" and tab.is_disabled("Undo")
  expect tab.texts(role(:alert))
    == ["Kept at 0:20. Write it as 0:30 or 1:30, from a second to an hour."]
  tab.type(css(live_length), "0:10")
  tab.focus("Speaker")
  expect tab.count(role(:alert)) == 0 and reading(tab) == "0:44 0:16 to spare"
}

test "a struck hold stays struck when its length is changed" {
  tab = open_speech("1:00", text: held)
  tab.click("[Live rebuttal 0:20]")
  set_live_length(tab, "0:05")
  expect struck(tab) == ["[Live rebuttal 0:05]"]
}

test "a hold is added at the end of a section, in one step that keeps the cuts" {
  tab = open_speech("0:35", text: held.replace("0:20", "0:05"))
  tab.click("Pupils walk.")
  tab.click("Add POI to Health")
  expect tab.texts(
    css(".line:has([aria-label='[POI 0:30]']) :is(time, .notes > span.caption, .room)")
  ) == ["0:34", "POI until 1:04", "No room"]
  expect stamps(tab) == ["Heard", "Cut short"]

  before = tab.stored(:local, "draft")
  tab.click("Add Live hold to Opening")
  expect section_rows(tab)[0] == "Opening | Cut short | 0:00 | 1:11 | 1:11"
  expect struck(tab) == ["Pupils walk."]
  tab.click("Undo")
  expect tab.stored(:local, "draft") == before
}
