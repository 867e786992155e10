// Numbers whose thousands are marked off by spaces, as the coach sees them on the page.
import test_tabs { css }
import ./helpers { fates, halfway_through_cost, open_speech, paste_copy }

with test_tabs

test "a number with spaces in it is one figure, and the copy keeps them" {
  line = "We need 1 000 000 books and £25 000."
  tab = open_speech("0:18", text: halfway_through_cost(line))
  expect tab.texts(css(".figures td:not(:empty)"))
    == ["1 000 000", "one million", "3.0s", "£25 000", "twenty-five thousand pounds", "6.0s"]
  expect fates(tab)[0].starts_with("Cost would end at 0:35.")
  expect paste_copy(tab).contains(line)
}
