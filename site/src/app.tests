import test_tabs { css, open_tab, wait }
import ./page_tests/helpers { fates, whole }

with test_tabs

test "the first visit shows an example that runs past the bell" {
  tab = open_tab("/")
  expect tab.texts(css(".script h3"))
    == ["Opening", "Sleep", "Rebuttal", "Better grades", "Road safety"]
  expect tab.count(css(".sentence .bell")) == 1
}

test "three cuts bring the example within its limit, as README.md shows" {
  tab = open_tab("/")
  expect whole(tab) == "1:57" and tab.value("Time limit") == "1:30"
  expect tab.is_visible("The judge hears 1 of 4 in full.")
  tab.click("Strike section: Rebuttal")
  expect whole(tab) == "1:39" and tab.is_visible("The judge hears 2 of 4 in full.")
  tab.click(
    "I was one of them, as anyone who sits near me in double chemistry will be only too happy to confirm."
  )
  expect whole(tab) == "1:31"
  expect fates(tab)[2].starts_with("Road safety would end at 1:31. Cut 0:02 to save it.")
  tab.click("Finally, the change will save money.")
  expect whole(tab) == "1:28" and tab.is_visible("The judge hears 3 of 3 in full.")
  expect tab.is_visible("5 sentences struck, saving 0:29.")
}

test "the page fits a phone, and keeps the timekeeper in view" {
  tab = open_tab("/")
  tab.resize(360, 740)
  wait(1s)
  expect not tab.overflows_horizontally(css("html"))
  bar = tab.bounding_box(css("aside"))
  expect (bar.y + bar.height).round() == 740.0
}

test "clicking and typing at random breaks nothing" {
  set_time_limit(120s)
  open_tab("/").run_random_steps(80)
}

test "a speech of twenty minutes can be pasted and cut" {
  set_time_limit(120s)
  tab = open_tab("/")
  tab.click("Edit")
  example = tab.value("Speech")
  tab.type("Speech", "")
  tab.paste("Speech", example.repeat(10))
  tab.click("Adjudicate")
  tab.click(css(".line:nth-child(2) .sentence"))
  tab.click(css(".line:nth-child(3) .sentence"))
  expect tab.count(css(".sentence")) == 240 and tab.count(css(".struck")) == 2
}

test "Part E gives the rules for first steps, conclusions, bold words, wrapping and figures" {
  notes = open_tab("/").texts(css("dl > div")).join(" ")
  for words in [
    "“I will first”",
    "Closing remarks",
    "“Point taken:”",
    "asterisks or underscores",
    "A number and a stop",
    "“For example:”",
  ] {
    expect notes.contains(words)
  }
}
