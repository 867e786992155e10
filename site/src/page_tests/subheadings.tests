// Subheadings, labels and continuations, as the coach sees them on the page.
import test_tabs { css }
import ./helpers {
  fates, open_speech, paste_copy, reading, relink, section_rows, stamps, whole, with_cost,
}

with test_tabs

const with_subpoints = """
  I have two points: cost and health.

  Contention 1: Cost
  It costs too much.

  Contention 2: Health
  It harms us in two ways.

  Subpoint A: Lungs
  The smoke makes us cough.

  Subpoint B: Hearts
  The stress wears us down.

  Conclusion
  Vote for us.
  """

test "a point isn't heard until its last subpoint is" {
  tab = open_speech("0:30", text: with_subpoints)
  expect stamps(tab) == ["Heard", "Cut short"]
  expect fates(tab)[1]
    == "Contention 2: Health would end at 0:38. Cut 0:09 to save it. Linked by “health”."
  expect tab.is_visible("The judge hears 1 of 2 in full.") and reading(tab) == "0:43 0:13 over"
  expect tab.texts(css(".script .stamp")) == ["Heard", "Cut short"]
  tab.type("Time limit", "0:38")
  expect stamps(tab) == ["Heard", "Cut short"]
  tab.type("Time limit", "0:39")
  expect stamps(tab) == ["Heard", "Heard"]
}

test "the table and the chart go by the whole argument, and count each second once" {
  tab = open_speech("0:30", text: with_subpoints)
  expect section_rows(tab) == [
    "Opening | Heard | 0:00 | 0:10 | 0:10",
    "Contention 1: Cost | Heard | 0:10 | 0:16 | 0:06",
    "Contention 2: Health | Cut short | 0:16 | 0:38 | 0:22",
    "Subpoint A: Lungs | Cut short | 0:24 | 0:31 | included",
    "Subpoint B: Hearts | Never reached | 0:31 | 0:38 | included",
    "Conclusion | Never reached | 0:38 | 0:43 | 0:05",
  ]
  expect whole(tab) == "0:43"
  expect tab.name_of(css(".block[href='#section-2']"))
    == "Contention 2: Health, 0:16 to 0:38, Cut short"
}

test "a point says something for as long as a subpoint does" {
  tab = open_speech("0:31", text: with_subpoints)
  tab.click("It harms us in two ways.")
  expect stamps(tab)[1] == "Heard" and fates(tab)[1].contains("ends at 0:30.")
  tab.click("The smoke makes us cough.")
  tab.click("The stress wears us down.")
  expect stamps(tab)[1] == "Nothing said"
  tab.click("Restore all")
  expect stamps(tab)[1] == "Cut short" and fates(tab)[1].contains("would end at 0:38.")
}

const under_a_title = """
  # Ban cars
  I have two points: cost and health.
  ## Cost
  It costs too much.
  ### The proof
  We paid for it twice.
  ## Health
  The smoke makes us cough.
  """

test "more marks make a subheading, though not of the title, and the copy keeps it one" {
  tab = open_speech("0:20", text: under_a_title)
  if each(false, true) { _ = paste_copy(tab) }
  expect tab.texts(css(".script h3")) == ["Ban cars", "Cost", "Health"]
  expect tab.texts(css(".script h4")) == ["The proof"]
  expect tab.texts(css(".section-times td:has(.indent)")) == ["The proof"]
  expect stamps(tab) == ["Cut short", "Never reached"]
  expect fates(tab)[0].contains("would end at 0:23.") and reading(tab) == "0:30 0:10 over"
}

const grouped = """
  I have two points: cost and health.
  ## Arguments
  ### Cost
  It costs too much.
  ### Health
  The smoke makes us cough.
  """

test "a point that's linked to a subheading goes by that part alone" {
  tab = open_speech("0:20", text: grouped)
  expect stamps(tab) == ["Heard", "Cut short"]
  expect tab.texts(css(".promised :is(.name, .caption)"))
    == ["Cost", "Heard", "Health", "Cut short"]
  expect fates(tab)[0].contains("Cost ends at 0:16.")
  expect fates(tab)[1].contains("Health would end at 0:23.")
}

test "the coach can link a promise to one subpoint" {
  tab = open_speech("0:32", text: with_subpoints)
  relink(tab, 2, "Subpoint A: Lungs")
  expect fates(tab)[1] == "Subpoint A: Lungs ends at 0:31. Linked by you."
}

test "a label doesn't end its argument" {
  (written, title) = each(
    ("Evidence:\n", "Evidence"),
    ("**Impact:**\n", "Impact"),
    ("**Impact:** ", "Impact"),
    ("EXAMPLES\n", "EXAMPLES"),
    ("Sub point B\n", "Sub point B"),
  )
  tab = open_speech("0:18", text: with_cost("Fares rose.\n{written}Pupils walk."))
  expect stamps(tab) == ["Cut short", "Never reached"]
  expect fates(tab)[0] == "Cost would end at 0:20. Cut 0:03 to save it. Linked by “cost”."
  expect section_rows(tab) == [
    "Opening | Heard | 0:00 | 0:11 | 0:11",
    "Cost | Cut short | 0:11 | 0:20 | 0:09",
    "{title} | Cut short | 0:15 | 0:20 | included",
    "Health | Never reached | 0:20 | 0:24 | 0:04",
  ]
  expect whole(tab) == "0:24"
}

test "a label that's written with # begins a section" {
  tab = open_speech("0:18", text: with_cost("Fares rose.\n# Evidence\nPupils walk."))
  expect stamps(tab)[0] == "Heard" and fates(tab)[0].starts_with("Cost ends at 0:15.")
}

test "an empty outline that ends with Example says nothing" {
  tab = open_speech("0:22", text: with_cost("Claim:\nWarrant:\nExample:"))
  expect stamps(tab) == ["Nothing said", "Heard"]
    and tab.is_visible("The judge hears 1 of 2 in full.")
}

test "Example is a subheading, with or without its colon" {
  label = each("Example:", "Example")
  tab = open_speech("0:22", text: with_cost("Fares rose.\n{label}\nPupils walk."))
  expect tab.texts(css(".script h4")) == ["Example"]
  expect stamps(tab)[0] == "Heard" and fates(tab)[0].starts_with("Cost ends at 0:20.")
}

test "For example is still speech" {
  tab = open_speech("0:22", text: with_cost("Fares rose.\nFor example:\nPupils walk."))
  expect stamps(tab)[0] == "Cut short" and fates(tab)[0].starts_with("Cost would end at 0:26.")
}

test "a continuation straight after its section is a subheading of it" {
  tab = open_speech("0:18", text: with_cost("Fares rose.\nCost (continued)\nPupils walk."))
  expect fates(tab)[0] == "Cost would end at 0:20. Cut 0:03 to save it. Linked by “cost”."
  expect section_rows(tab)[1..] == [
    "Cost | Cut short | 0:11 | 0:20 | 0:09",
    "Cost (continued) | Cut short | 0:15 | 0:20 | included",
    "Health | Never reached | 0:20 | 0:24 | 0:04",
  ]
}

const interrupted = """
  First, cost. Second, health.

  Cost
  Fares rose.

  Health
  Lungs heal.

  Cost (continued)
  Pupils walk.
  """

test "a point goes by its last part, unless the coach links it to another" {
  tab = open_speech("0:20", text: interrupted)
  expect stamps(tab) == ["Cut short", "Heard"]
  expect fates(tab)[0].starts_with("Cost (continued) would end at 0:24.")
  expect section_rows(tab)[2..]
    == ["Health | Heard | 0:15 | 0:19 | 0:04", "Cost (continued) | Cut short | 0:19 | 0:24 | 0:05"]
  relink(tab, 1, "Cost")
  expect fates(tab)[0] == "Cost ends at 0:15. Linked by you."
}
