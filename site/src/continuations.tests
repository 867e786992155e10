// An argument that goes on under a second heading, as the coach sees it on the page.
import test_tabs { css }
import ./helpers { fates, halfway_through_cost, open_speech, section_rows, stamps }

with test_tabs

test "a continuation straight after its section is a subheading of it" {
  tab = open_speech("0:18", text: halfway_through_cost("Cost (continued)"))
  expect fates(tab)[0] == "Cost would end at 0:20. Cut 0:03 to save it. Linked by “cost”."
  expect section_rows(tab)[1..] == [
    "Cost | Cut short | 0:11 | 0:20 | 0:09",
    "Cost (continued) | Cut short | 0:15 | 0:20 | included",
    "Health | Never reached | 0:20 | 0:24 | 0:04",
  ]
}

const interrupted = """
  First, cost. Second, health.

  Cost
  Fares rose.

  Health
  Lungs heal.

  Cost (continued)
  Pupils walk.
  """

test "a point goes by its last part, unless the coach links it to another" {
  tab = open_speech("0:20", text: interrupted)
  expect stamps(tab) == ["Cut short", "Heard"]
  expect fates(tab)[0].starts_with("Cost (continued) would end at 0:24.")
  expect section_rows(tab)[2..]
    == ["Health | Heard | 0:15 | 0:19 | 0:04", "Cost (continued) | Cut short | 0:19 | 0:24 | 0:05"]
  tab.click("Relink point 1")
  tab.click(css("[role=menuitemradio]", text: "Cost"))
  expect fates(tab)[0] == "Cost ends at 0:15. Linked by you."
}
