import test_tabs { BrowserTab, css, open_tab, role, wait }

with test_tabs

fn start_timing() -> BrowserTab {
  tab = open_tab("/")
  tab.click("Time a reading")
  tab.click("Start")
  tab
}

test "a timed reading sets the pace" {
  tab = start_timing()
  expect tab.texts(css("blockquote")) == [sample_passage]
  wait(31.5s)
  expect tab.texts(css(".dial")) == ["31.5"]
  tab.click("Stop")
  wait(5s)
  tab.click("Use 31.5 seconds")
  expect tab.value("Sample passage read in") == "31.5" and tab.count(css("dialog")) == 0
  expect tab.is_visible("seconds, or 160 words a minute")
}

test "a false start can't be used, and the next try starts from nothing" {
  tab = start_timing()
  wait(2s)
  tab.click("Stop")
  expect tab.count(role(:alert)) == 1 and not tab.is_visible("Use 2 seconds")
  tab.click("Start again")
  wait(12s)
  tab.click("Stop")
  expect tab.count(role(:alert)) == 0 and tab.is_visible("Use 12 seconds")
}

test "closing the stopwatch while it runs changes nothing" {
  tab = start_timing()
  wait(15s)
  tab.press("escape")
  expect tab.value("Sample passage read in") == "40"
  tab.click("Time a reading")
  expect tab.texts(css(".dial")) == ["0.0"] and tab.is_visible("Start")
}
