import test_tabs { css, open_tab, wait }

with test_tabs

test "the first visit shows an example that runs past the bell" {
  tab = open_tab("/")
  expect tab.texts(css(".script h3"))
    == ["Opening", "Sleep", "Rebuttal", "Better grades", "Road safety"]
  expect tab.count(css(".sentence .bell")) == 1
}

test "the page fits a phone, and keeps the timekeeper in view" {
  tab = open_tab("/")
  tab.resize(360, 740)
  wait(1s)
  expect not tab.overflows_horizontally(css("html"))
  bar = tab.bounding_box(css("aside"))
  expect (bar.y + bar.height).round() == 740.0
}

test "clicking and typing at random breaks nothing" {
  set_time_limit(120s)
  open_tab("/").run_random_steps(80)
}

test "a speech of twenty minutes can be pasted and cut" {
  set_time_limit(120s)
  tab = open_tab("/")
  tab.click("Edit")
  example = tab.value("Speech")
  tab.type("Speech", "")
  tab.paste("Speech", example.repeat(10))
  tab.click("Adjudicate")
  tab.click(css(".line:nth-child(2) .sentence"))
  tab.click(css(".line:nth-child(3) .sentence"))
  expect tab.count(css(".sentence")) == 240 and tab.count(css(".struck")) == 2
}

test "Part E gives the rules for first steps, conclusions, bold words, wrapping and figures" {
  notes = open_tab("/").texts(css("dl > div")).join(" ")
  for words in [
    "“I will first”",
    "Closing remarks",
    "“Point taken:”",
    "asterisks or underscores",
    "A number and a stop",
    "“For example:”",
  ] {
    expect notes.contains(words)
  }
}
