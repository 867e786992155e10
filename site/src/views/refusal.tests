import test_tabs { css, role, wait }
import ../page_tests/helpers { held, open_speech, struck }

with test_tabs

test "a refusal doesn't move the form under the click that caused it, and then takes its place" {
  tab = open_speech("1:00", text: held)
  tab.resize(1280, 2000)
  tab.type(each("Protected time", "Length of [POI 10s]"), "")
  before = tab.bounding_box("Lungs heal.")
  tab.click("Lungs heal.")
  expect struck(tab) == ["Lungs heal."] and tab.count(role(:alert)) == 1
  wait(1s)
  expect tab.bounding_box("Lungs heal.").y > before.y
}
