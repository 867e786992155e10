import test_tabs { css, open_tab }

with test_tabs

test "a blank speech can't replace the one on the form" {
  tab = open_tab("/")
  tab.click("Paste a speech")
  tab.type("Speech", " \n")
  expect tab.is_disabled("Adjudicate")
  tab.press("escape")
  expect tab.count(css("dialog")) == 0
}

test "Escape asks before it discards what was typed" {
  tab = open_tab("/")
  tab.click("Paste a speech")
  tab.type("Speech", "Half a thought")
  tab.press("escape")
  tab.click("Keep editing")
  expect tab.value("Speech") == "Half a thought"
  tab.click("Cancel")
  tab.click("Discard")
  expect tab.count(css("dialog")) == 0 and tab.is_visible("Good evening.")
}

test "the browser asks before a reload, if that would lose what was typed" {
  tab = open_tab("/")
  tab.click(each("Paste a speech", "Edit"))
  (has_typed, has_saved) = each((false, false), (true, false), (true, true))
  if has_typed { tab.type("Speech", "Half a thought") }
  if has_saved { tab.click("Adjudicate") }
  tab.reload()
  expect tab.browser_messages().has("Leave site?") == (has_typed and not has_saved)
}
