// Promises that come after a title or a hook, as the coach sees them on the page.
import test_tabs { css }
import ./helpers { fates, open_speech, stamps }

with test_tabs

const after_a_title = """
  Motion: This House would ban cars.
  First Proposition

  Introduction
  I have two points: cost and health.

  Cost
  It costs too much.

  Health
  The smoke makes us cough.
  """

test "a title doesn't hide the promises" {
  tab = open_speech("0:30", text: after_a_title)
  expect stamps(tab) == ["Heard", "Cut short"]
  expect fates(tab)[0].starts_with("Cost ends at 0:26.")
  expect fates(tab)[1].starts_with("Health would end at 0:33.")
}

const after_a_hook = """
  Hook
  Think of a street with no cars.

  Model
  We would ban them. I have two points: cost and health.

  Cost
  It costs too much.
  """

test "a hook doesn't hide the promises" {
  tab = open_speech("0:40", text: after_a_hook)
  expect stamps(tab) == ["Heard", "No section"]
  expect fates(tab)[0].starts_with("Cost ends at 0:31.")
}

const counting_in_an_argument = """
  Good evening.

  Cost
  First, fares will rise. Second, tax will rise.

  Health
  The smoke makes us cough.
  """

test "an argument that counts off its reasons isn't the opening" {
  tab = open_speech("0:40", text: counting_in_an_argument)
  expect stamps(tab) == [] and tab.has_text(css("main"), "No promises were found in the opening")
}
