// Conclusions, as the coach sees them on the page.
import test_tabs { css }
import ./helpers { fates, open_speech, stamps }

with test_tabs

test "a conclusion delivers a point only if it's linked by hand" {
  title = each("Closing statement", "Conclusions", "CLOSING REMARKS", "concluding remarks")
  tab = open_speech(
    "1:00",
    text: "First, cost. Second, public health.\nCost\nFares rose.\n\n{title}\nCost and public health both matter.",
  )
  expect stamps(tab) == ["Heard", "No section"]
    and tab.is_visible("The judge hears 1 of 2 in full.")
  tab.click("Relink point 2")
  tab.click(css("[role=menuitemradio]", text: title))
  expect stamps(tab) == ["Heard", "Heard"]
}

test "a conclusion's subheadings don't take the links from the arguments" {
  arguments = "# Cost\nFares rose.\n# Health\nLungs heal."
  conclusion = "# Conclusion\nI have shown two things.\n## Cost\nIt is dear.\n## Health\nIt is bad."
  tab = open_speech("0:20", text: "First, cost. Second, health.\n{arguments}\n{conclusion}")
  expect stamps(tab) == ["Heard", "Heard"]
  expect fates(tab)[0].starts_with("Cost ends at 0:15.")
  expect fates(tab)[1].starts_with("Health ends at 0:19.")
}

test "an argument about closing something isn't a conclusion" {
  text = "First, cost. Second, closing schools.\nCost\nFares rose.\nClosing schools\nPupils walk."
  expect stamps(open_speech("1:00", text: text)) == ["Heard", "Heard"]
}
