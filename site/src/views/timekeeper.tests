import test_tabs { css }
import ../page_tests/helpers {
  edit_speech, open_speech, paste_speech, reading, relink, speech, struck,
}

with test_tabs

test "the timekeeper compares the whole speech with the limit" {
  (limit, expected) = each(
    ("0:40", "0:57 0:17 over"),
    ("0:57", "0:57 caught by the bell"),
    ("0:58", "0:57 0:01 to spare"),
  )
  expect reading(open_speech(limit)) == expected
}

test "cuts are added up, and can all be restored, and that can be undone" {
  tab = open_speech("0:50")
  expect tab.is_disabled("Restore all")
  tab.click("It is wrong.")
  tab.click("The mill will shut.")
  expect reading(tab) == "0:46 0:04 to spare" and tab.is_visible("2 sentences struck, saving 0:11.")
  tab.click("Restore all")
  expect reading(tab) == "0:57 0:07 over" and tab.is_visible("Nothing is struck out yet.")
  tab.click("Undo")
  expect struck(tab) == ["It is wrong.", "The mill will shut."]
}

test "a new speech starts with no cuts, and Undo brings back the old one with its own" {
  tab = open_speech("0:50")
  tab.click("It is wrong.")
  paste_speech(tab, "{speech} So vote no.")
  expect reading(tab) == "1:02 0:12 over"
  tab.click("Undo")
  expect reading(tab) == "0:52 0:02 over"
}

test "a speech that ends on the bell is shown in the color of one that's over" {
  tab = open_speech("0:57")
  expect tab.count(css(".reading.over")) == 1
  tab.type("Time limit", "0:58")
  expect tab.count(css(".reading.over")) == 0
}

test "an edit that's undone by mistake can be had back" {
  tab = open_speech("0:50")
  edit_speech(tab, "{speech} So vote no.")
  tab.click("Undo")
  tab.click("Redo")
  expect tab.is_visible("So vote no.")
}

test "every state of the draft can be reached again, backward and then forward" {
  tab = open_speech("0:50")
  var states: List<Text?> = [tab.stored(:local, "draft")]
  for step in 0..5 {
    match step {
      0 => tab.click("It is wrong.")
      1 => relink(tab, 2, "No section delivers it")
      2 => edit_speech(tab, "{speech} So vote no.")
      3 => tab.click("We are poor.")
      else => paste_speech(tab, "{speech} Thank you.")
    }

    states.push(tab.stored(:local, "draft"))
  }

  for state in states.reversed()[1..] {
    tab.click("Undo")
    expect tab.stored(:local, "draft") == state
  }

  for state in states[1..] {
    tab.click("Redo")
    expect tab.stored(:local, "draft") == state
  }

  expect tab.is_disabled("Redo")
}

test "the speech before can still be had back after a long run of trial cuts" {
  set_time_limit(120s)
  tab = open_speech("0:50", text: "Old.")
  paste_speech(tab, "New.")
  for _ in 0..110 { tab.click("New.") }
  for _ in 0..111 { tab.click("Undo") }
  expect tab.texts(css(".sentence")) == ["Old."]
}
