// Which points are promised, and which sections deliver them, as the coach sees it on the page.
import test_tabs { css }
import ./helpers { fates, open_speech, relink, stamps, whole }

with test_tabs

const after_a_title = """
  Motion: This House would ban cars.
  First Proposition

  Introduction
  I have two points: cost and health.

  Cost
  It costs too much.

  Health
  The smoke makes us cough.
  """

test "a title doesn't hide the promises" {
  tab = open_speech("0:30", text: after_a_title)
  expect stamps(tab) == ["Heard", "Cut short"]
  expect fates(tab)[0].starts_with("Cost ends at 0:26.")
  expect fates(tab)[1].starts_with("Health would end at 0:33.")
}

const after_a_hook = """
  Hook
  Think of a street with no cars.

  Model
  We would ban them. I have two points: cost and health.

  Cost
  It costs too much.
  """

test "a hook doesn't hide the promises" {
  tab = open_speech("0:40", text: after_a_hook)
  expect stamps(tab) == ["Heard", "No section"]
  expect fates(tab)[0].starts_with("Cost ends at 0:31.")
}

const counting_in_an_argument = """
  Good evening.

  Cost
  First, fares will rise. Second, tax will rise.

  Health
  The smoke makes us cough.
  """

test "an argument that counts off its reasons isn't the opening" {
  tab = open_speech("0:40", text: counting_in_an_argument)
  expect stamps(tab) == [] and tab.has_text(css("main"), "No promises were found in the opening")
}

const without_cost = "Health\nLungs heal.\nJobs\nMills shut."

test "the first of a run of announcements is a promise" {
  opening = each(
    "I will first discuss cost. I will then cover health and jobs.",
    "I will discuss cost. Then I will cover health and jobs.",
  )
  tab = open_speech("0:30", text: "{opening}\n{without_cost}")
  expect tab.texts(css(".wording")) == ["Cost", "Health", "Jobs"]
  expect stamps(tab) == ["No section", "Heard", "Heard"]
  expect tab.is_visible("The judge hears 2 of 3 in full.")
}

test "a statement of the whole case still isn't one" {
  opening = "I will show that buses should be free. I will cover health and jobs."
  tab = open_speech("0:30", text: "{opening}\n{without_cost}")
  expect tab.is_visible("The judge hears 2 of 2 in full.")
}

test "a conclusion delivers a point only if it's linked by hand" {
  title = each("Closing statement", "Conclusions", "CLOSING REMARKS", "concluding remarks")
  tab = open_speech(
    "1:00",
    text: "First, cost. Second, public health.\nCost\nFares rose.\n\n{title}\nCost and public health both matter.",
  )
  expect stamps(tab) == ["Heard", "No section"]
    and tab.is_visible("The judge hears 1 of 2 in full.")
  relink(tab, 2, title)
  expect stamps(tab) == ["Heard", "Heard"]
}

test "a conclusion's subheadings don't take the links from the arguments" {
  arguments = "# Cost\nFares rose.\n# Health\nLungs heal."
  conclusion = "# Conclusion\nI have shown two things.\n## Cost\nIt is dear.\n## Health\nIt is bad."
  tab = open_speech("0:20", text: "First, cost. Second, health.\n{arguments}\n{conclusion}")
  expect stamps(tab) == ["Heard", "Heard"]
  expect fates(tab)[0].starts_with("Cost ends at 0:15.")
  expect fates(tab)[1].starts_with("Health ends at 0:19.")
}

test "an argument about closing something isn't a conclusion" {
  text = "First, cost. Second, closing schools.\nCost\nFares rose.\nClosing schools\nPupils walk."
  expect stamps(open_speech("1:00", text: text)) == ["Heard", "Heard"]
}

test "a conclusion is also known by one word of its title" {
  title = each("Closing", "Summing up", "To conclude", "Summary")
  tab = open_speech(
    "1:00",
    text: "First, cost. Second, public health.\nCost\nFares rose.\n{title}\nCost and public health both matter.",
  )
  expect stamps(tab) == ["Heard", "No section"] and whole(tab) == "0:27"
  expect fates(tab)[0].starts_with("Cost ends at 0:17.")
}

test "striking one of the opening's sections withdraws just the promises that it makes" {
  opening = "Introduction\nFirst, cost.\nRoadmap\nSecond, health."
  tab = open_speech("0:40", text: "{opening}\nCost\nFares rose.\nHealth\nLungs heal.")
  expect tab.is_visible("The judge hears 2 of 2 in full.")
  tab.click("Strike section: Roadmap")
  expect tab.texts(css(".withdrawn .wording")) == ["Health"] and whole(tab) == "0:13"
  expect tab.is_visible("The judge hears 1 of 1 in full.")
}
