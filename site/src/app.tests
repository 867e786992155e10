import test_tabs { css, open_tab, wait }
import ./page_tests/helpers { struck, whole }

with test_tabs

const saved_by_version_1: Str = embed "draft/saved_by_version_1.json"
const saved_by_version_2: Str = embed "draft/saved_by_version_2.json"
const saved_by_version_3: Str = embed "draft/saved_by_version_3.json"
const saved_by_version_4: Str = embed "draft/saved_by_version_4.json"
const saved_by_version_5: Str = embed "draft/saved_by_version_5.json"
const round_saved_by_version_4 = `{"speaker":"","limit":60,"pace":{"tenths":1500}}`

test "the first visit shows an example that runs past the bell" {
  tab = open_tab("/")
  expect tab.texts(css(".script h3"))
    == ["Opening", "Sleep", "Rebuttal", "Better grades", "Road safety"]
  expect tab.count(css(".sentence .bell")) == 1
}

test "the page fits a phone, and keeps the timekeeper in view" {
  tab = open_tab("/")
  tab.resize(360, 740)
  wait(1s)
  expect not tab.overflows_horizontally(css("html"))
  bar = tab.bounding_box(css("aside"))
  expect (bar.y + bar.height).round() == 740.0
}

test "clicking and typing at random breaks nothing" {
  set_time_limit(120s)
  open_tab("/").run_random_steps(80)
}

test "a speech of twenty minutes can be pasted and cut" {
  set_time_limit(120s)
  tab = open_tab("/")
  tab.click("Edit")
  example = tab.value("Speech")
  tab.type("Speech", "")
  tab.paste("Speech", example.repeat(10))
  tab.click("Adjudicate")
  tab.click(css(".line:nth-child(2) .sentence"))
  tab.click(css(".line:nth-child(3) .sentence"))
  expect tab.count(css(".sentence")) == 240 and tab.count(css(".struck")) == 2
}

test "a draft that version 1 saved keeps its marks, and they're moved only once" {
  tab = open_tab("/")
  tab.store(:local, "draft", saved_by_version_1)
  tab.reload()
  tab.click("It hurts.")
  tab.reload()
  expect struck(tab) == ["It costs too much.", "It hurts.", "The stress wears us down."]
  expect tab.texts(css(".fate :is(a, i)"))[2..] == ["Health", "Linked by you."]
}

test "a draft that version 2 saved keeps its marks, and they're moved only once" {
  tab = open_tab("/")
  tab.store(:local, "draft", saved_by_version_2)
  tab.reload()
  tab.click("It is dear.")
  tab.reload()
  expect struck(tab) == ["It is dear.", "We are poor."]
  expect tab.texts(css(".fate :is(a, i)")) == ["Health", "Linked by you."]
}

test "a draft that version 3 saved keeps its marks, and they're moved only once" {
  tab = open_tab("/")
  tab.store(:local, "draft", saved_by_version_3)
  tab.reload()
  expect struck(tab) == ["Pupils walk."]
  tab.click("Lungs heal.")
  tab.reload()
  expect struck(tab) == ["Pupils walk.", "Lungs heal."]
  expect tab.texts(css(".fate :is(a, i)"))[..2] == ["Health", "Linked by you."]
}

test "a draft that version 4 saved keeps its marks, and they're moved only once" {
  tab = open_tab("/")
  tab.store(:local, "draft", saved_by_version_4)
  tab.store(:local, "round", round_saved_by_version_4)
  tab.reload()
  expect struck(tab) == ["Pupils walk."]
  expect whole(tab) == "0:49" and tab.value("Protected time") == "0:00"
  tab.click("Lungs heal.")
  tab.reload()
  expect struck(tab) == ["Pupils walk.", "Lungs heal."]
  expect tab.texts(css(".fate :is(a, i)"))[2..] == ["Cost", "Linked by you."]
}

test "a draft that version 5 saved keeps its marks, and its cuts count as made by hand" {
  tab = open_tab("/")
  tab.store(:local, "draft", saved_by_version_5)
  tab.reload()
  saved: List<Text> = ["Point taken: pupils walk.", "Lungs heal."]
  expect struck(tab) == saved
  tab.click(css("#section-1 button"))
  tab.reload()
  tab.click(css("#section-1 button"))
  expect struck(tab) == saved
  expect tab.texts(css(".fate :is(a, i)"))[..2] == ["Health", "Linked by you."]
  tab.click("Restore section: Health")
  expect struck(tab) == [saved[0]]
}

test "Part E gives the rules for first steps, conclusions, bold words, wrapping and figures" {
  notes = open_tab("/").texts(css("dl > div")).join(" ")
  for words in [
    "“I will first”",
    "Closing remarks",
    "“Point taken:”",
    "asterisks or underscores",
    "A number and a stop",
    "“For example:”",
  ] {
    expect notes.contains(words)
  }
}
