// Protected time, as the coach sees it on the page.
import test_tabs { BrowserTab, css, role }
import ./helpers { held, open_speech, section_rows, whole }

with test_tabs

fn open_protected(limit: Str, protected: Str, text: Str = held) -> BrowserTab {
  tab = open_speech(limit, text: text)
  tab.type("Protected time", protected)
  tab.press("enter")
  tab
}

fn flagged(tab: BrowserTab) -> List<Text> { tab.texts(css(".hold:has(.flag) .words:not(:empty)")) }

test "a POI is flagged if it begins outside the light rules, which changes no time or stamp" {
  (limit, protected, rules, is_flagged) = each<(Str, Str, List<Text>, Bool)>(
    ("1:00", "0:00", [], false),
    ("1:00", "0:20", ["ends 0:20", "begins 0:40"], false),
    ("1:00", "0:25", ["ends 0:25", "begins 0:35"], true),
    ("1:00", "0:30", [], true),
    ("1:30", "0:35", ["ends 0:35", "begins 0:55"], false),
    ("1:30", "0:36", ["ends 0:36", "begins 0:54"], true),
  )
  tab = open_speech(limit, text: held)
  before = section_rows(tab)
  tab.type("Protected time", protected)
  tab.reload()
  expect tab.value("Protected time") == protected and section_rows(tab) == before
  expect whole(tab) == "0:54"
  expect tab.texts(css(".script .light-rule")) == rules.map(rule => "Protected time {rule}")
  expect tab.count(css(".chart .light-rule")) == rules.size
  expect flagged(tab).join("") == if is_flagged { "[POI 10s]" } else { "" }
}

test "a flag goes by the unrounded time, and a struck POI has none" {
  // The POI begins at 27.5 seconds.
  tab = open_protected("1:30", "0:28")
  tab.type("Sample passage read in", "75")
  expect tab.texts(css(".flag")) == ["In protected time"]
  tab.type("Protected time", "0:27")
  expect flagged(tab) == []
  tab.type("Protected time", "5")
  expect flagged(tab) == ["[POI 10s]"]
  tab.click("[POI 10s]")
  expect flagged(tab) == []
}

test "each rule falls after the last word that's finished before it, even in one sentence" {
  tab = open_protected("0:08", "0:03", text: "No court in the land would back it.")
  expect tab.texts(css(".sentence > *")) == [
    "No court",
    "Protected time ends 0:03",
    "in the",
    "Protected time begins 0:05",
    "land would back",
    "Bell 0:08",
    "it.",
  ]
}

test "a light rule that the speech doesn't reach lies below its end" {
  tab = open_protected("1:30", "0:20")
  expect tab.texts(css(".hold .light-rule")) == ["Protected time ends 0:20"]
  expect tab.texts(css(".finish :is(.light-rule, .bell)"))
    == ["Protected time begins 1:10", "Bell 1:30"]
}

test "a protected time that's too long is put back, with advice" {
  tab = open_protected("1:00", "0:20")
  tab.type("Protected time", "5:01")
  tab.press("enter")
  expect tab.texts(role(:alert)) == ["Kept at 0:20. Write it as 1 or 0:30, up to 5:00."]
}

test "holds, their notes and the light rules print without their controls, and fit a phone" {
  tab = open_protected("1:00", "0:25", text: "{held}\n[Live]")
  tab.resize(320, 740)
  expect not tab.overflows_horizontally(css("html"))
  controls = ["Add POI to Cost", "Length of [POI 10s]"]
  expect controls.all(control => tab.is_visible(control))
  tab.set_printing(true)
  expect not controls.any(control => tab.is_visible(control))
  expect tab.texts(css(".line:has(.flag) :is(time, .room, .flag, small)"))
    == ["0:35", "Room for 0:15", "In protected time", "0:10"]
  expect tab.count(css(".script .light-rule")) == 2 and tab.is_visible(css(".unread"))
  expect tab.is_visible("Protected time")
}
