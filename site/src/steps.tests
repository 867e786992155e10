// An opening that announces its points one after another, as the coach sees it on the page.
import test_tabs { css }
import ./helpers { open_speech, stamps }

with test_tabs

const without_cost = "Health\nLungs heal.\nJobs\nMills shut."

test "the first of a run of announcements is a promise" {
  opening = each(
    "I will first discuss cost. I will then cover health and jobs.",
    "I will discuss cost. Then I will cover health and jobs.",
  )
  tab = open_speech("0:30", text: "{opening}\n{without_cost}")
  expect tab.texts(css(".wording")) == ["Cost", "Health", "Jobs"]
  expect stamps(tab) == ["No section", "Heard", "Heard"]
  expect tab.is_visible("The judge hears 2 of 3 in full.")
}

test "a statement of the whole case still isn't one" {
  opening = "I will show that buses should be free. I will cover health and jobs."
  tab = open_speech("0:30", text: "{opening}\n{without_cost}")
  expect tab.is_visible("The judge hears 2 of 2 in full.")
}
