import test_tabs { css, open_tab, wait }

with test_tabs

test "the first visit shows an example that runs past the bell" {
  tab = open_tab("/")
  expect tab.texts(css(".script h3"))
    == ["Opening", "Sleep", "Rebuttal", "Better grades", "Road safety"]
  expect tab.count(css(".sentence .bell")) == 1
}

test "the page fits a phone, and keeps the timekeeper in view" {
  tab = open_tab("/")
  tab.resize(360, 740)
  wait(1s)
  expect not tab.overflows_horizontally(css("html"))
  bar = tab.bounding_box(css("aside"))
  expect (bar.y + bar.height).round() == 740.0
}

test "clicking and typing at random breaks nothing" {
  set_time_limit(120s)
  open_tab("/").run_random_steps(80)
}
