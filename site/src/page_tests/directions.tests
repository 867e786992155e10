// Stage directions, as the coach sees them on the page.
import test_tabs { css }
import ./helpers {
  copy_as_cut, fates, open_speech, paste_copy, section_rows, section_titles, stamps, with_cost,
}

with test_tabs

const directed = """
  I have two points: cost and health.

  Cost
  It costs too much.
  [Look at the judges]
  We paid for it twice.

  Health
  (pause)
  The smoke makes us cough.
  """

test "a stage direction doesn't end an argument, or take any time" {
  tab = open_speech("0:20", text: directed)
  if each(false, true) { _ = paste_copy(tab) }
  expect stamps(tab) == ["Cut short", "Never reached"]
  expect section_rows(tab) == [
    "Opening | Heard | 0:00 | 0:10 | 0:10",
    "Cost | Cut short | 0:10 | 0:23 | 0:13",
    "Health | Never reached | 0:23 | 0:30 | 0:07",
  ]
  expect tab.texts(css(".script :is(h3, time, .direction)")) == [
    "Opening",
    "0:00",
    "Cost",
    "0:10",
    "[Look at the judges]",
    "0:16",
    "Health",
    "(pause)",
    "0:23",
  ]
}

test "a line in square brackets is a direction however it ends, but one in round brackets isn't" {
  (line, directions, end) =
    each(("[Pause.]", 1, "0:20"), ("[SLOW DOWN!]", 1, "0:20"), ("(I mean it.)", 0, "0:25"))
  tab = open_speech("0:18", text: with_cost("Fares rose.\n{line}\nPupils walk."))
  expect tab.count(css(".direction", text: line)) == directions
  expect fates(tab)[0].starts_with("Cost would end at {end}.")
}

test "a hold in bold takes its time, and can be changed on the form" {
  tab = open_speech("0:30", text: with_cost("Fares rose.\n**[Live rebuttal 1:30]**\nPupils walk."))
  expect stamps(tab) == ["Cut short", "Never reached"]
  expect fates(tab)[0].starts_with("Cost would end at 1:50.")
  tab.type("Length of [Live rebuttal 1:30]", "0:05")
  tab.press("enter")
  expect stamps(tab) == ["Heard", "Heard"]
  expect fates(tab)[0].starts_with("Cost ends at 0:25.")
  expect fates(tab)[1].starts_with("Health ends at 0:29.")
}

test "a direction in italics doesn't end its argument" {
  direction = each("*[Look up]*", "_[Look up]_", "*(Pause)*")
  tab = open_speech("0:30", text: with_cost("Fares rose.\n{direction}\nPupils walk."))
  expect fates(tab)[0].starts_with("Cost ends at 0:20.")
  expect section_titles(tab) == ["Opening", "Cost", "Health"]
}

test "the draft keeps a hold's and a direction's emphasis, and the copy leaves it out" {
  text = with_cost("Fares rose.\n**[Live rebuttal 0:05]**\n_(Pause)_\nPupils walk.")
  tab = open_speech("0:22", text: text)
  tab.type("Length of [Live rebuttal 0:05]", "45s")
  tab.press("enter")
  expect fates(tab)[0].starts_with("Cost would end at 1:05.")
  expect copy_as_cut(tab).contains("Fares rose.\n[Live rebuttal 0:45]\n\n(Pause)\nPupils walk.")
  tab.click("Edit")
  expect tab.value("Speech") == text.replace("0:05", "0:45")
}
