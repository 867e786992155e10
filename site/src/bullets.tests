// Bullets and attributions, as the coach sees them on the page.
import test_tabs { css }
import ./helpers { fates, halfway_through_cost, open_speech, stamps }

with test_tabs

test "an attribution or a bullet is timed, and doesn't end its argument" {
  (lines, end) =
    each(("— Adam Smith", "0:25"), ("○ Fares\n○ Books", "0:26"), ("-fares\n-books", "0:26"))
  tab = open_speech("0:18", text: halfway_through_cost(lines))
  expect stamps(tab) == ["Cut short", "Never reached"]
  expect fates(tab)[0].starts_with("Cost would end at {end}.")
}

test "a line that begins with a minus keeps it" {
  tab = open_speech("0:18", text: halfway_through_cost("-5 degrees is cold."))
  expect fates(tab)[0].starts_with("Cost would end at 0:29.")
  expect tab.texts(css(".figures td:not(:empty)")) == ["-5", "minus five", "3.0s"]
}
