import test_tabs { BrowserTab, css, role }
import ../page_tests/helpers { held, open_speech }

with test_tabs

// Measures where things start in the drawn chart, in 57ths, since the speech takes 57 seconds.
fn drawn_starts(tab: BrowserTab, selector: Str) -> List<F64> {
  chart = tab.bounding_box(css(".chart"))
  tab.bounding_boxes(css(selector)).map(box => ((box.y - chart.y) / chart.height * 57.0).round())
}

test "a cut lifts the last section above the rule, which stays where it is" {
  tab = open_speech("0:48")
  tab.set_reduced_motion(true)
  tab.reload()
  expect drawn_starts(tab, ".block") == [0.0, 21.0, 36.0, 51.0]
  expect drawn_starts(tab, ".too-late") == [48.0]
  expect tab.name_of(css(".block[href='#section-3']")) == "Jobs, 0:51 to 0:57, Never reached"

  tab.click("No court in the land would back it.")
  expect drawn_starts(tab, ".block") == [0.0, 21.0, 26.0, 41.0]
  expect drawn_starts(tab, ".too-late") == [48.0]
  last = tab.bounding_box("Jobs, 0:41 to 0:47, Heard")
  expect not last.overlaps(tab.bounding_box(css(".too-late")))
}

test "a speech with time to spare leaves a gap above the rule, at the foot of the chart" {
  tab = open_speech("1:54")
  tab.reload()

  // The limit is twice the speech's 57 seconds, so everything is drawn at half the size.
  expect drawn_starts(tab, ".too-late") == [57.0] and drawn_starts(tab, ".block")[2] == 18.0
}

test "each standing hold is drawn over its own stretch of its section" {
  tab = open_speech("0:57", text: held)
  tab.set_reduced_motion(true)
  tab.reload()
  expect drawn_starts(tab, ".held") == [11.0, 35.0]
  expect tab.bounding_box(role(:img, "Live hold, 0:11 to 0:31"))
    == tab.bounding_box(css("[href='#section-1'].block"))
  tab.click("[Live rebuttal 0:20]")
  expect drawn_starts(tab, ".held") == [15.0] and tab.name_of(css(".held")) == "POI, 0:15 to 0:25"
}

test "the light rules are drawn to scale, and stay still through a cut" {
  tab = open_speech("0:48")
  tab.type("Protected time", "0:10")
  tab.set_reduced_motion(true)
  tab.reload()
  tab.click("It is wrong.")
  expect drawn_starts(tab, ".chart .light-rule") == [10.0, 38.0]
}
