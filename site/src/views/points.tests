import test_tabs { css, open_tab }
import ../page_tests/helpers { fates, open_speech, stamps }

with test_tabs

test "the example shows each kind of verdict" {
  expect stamps(open_tab("/")) == ["Heard", "Cut short", "Never reached", "No section"]
}

test "each promise is listed with its section, its fate and its stamp" {
  tab = open_speech("0:40")
  expect tab.texts(css(".wording")) == ["Cost", "Law", "Jobs", "Health"]
  expect stamps(tab) == ["Cut short", "Heard", "Never reached", "No section"]
  expect fates(tab) == [
    "Cost would end at 0:51. Cut 0:12 to save it. Linked by “cost”.",
    "Law ends at 0:36. Linked by “law”.",
    "Jobs would start at 0:51. Cut 0:18 to save it. Linked by “jobs”.",
    "No headed section delivers this. Write one, or strike the promise.",
  ]
  expect tab.is_visible("The judge hears 1 of 4 in full.")
}

test "a promise links to its heading, which has the same number and stamp" {
  tab = open_speech("0:40")
  expect tab.attribute(css(".fate a", text: "Cost"), "href") == "#section-2"
  expect tab.texts(css("#section-2 :is(h3, .ring, .stamp)")) == ["1", "Cost", "Cut short"]
}

test "the cut that the form asks for saves the point, and a second less doesn't" {
  tab = open_speech("0:42")
  expect tab.has_text(css(".points"), "Cost would end at 0:51. Cut 0:10 to save it.")
  tab.click("No court in the land would back it.")
  expect stamps(tab) == ["Heard", "Heard", "Cut short", "No section"]
  tab.type("Time limit", "0:41")
  expect stamps(tab) == ["Cut short", "Heard", "Never reached", "No section"]
}

test "a cut that's a hair too small isn't shown as the size that was asked for" {
  // Cost ends at 55.998 seconds, and the sentence takes 10.98.
  tab = open_speech("0:45")
  tab.type("Sample passage read in", "164.7")
  expect tab.has_text(css(".points"), "Cost would end at 0:55. Cut 0:11 to save it.")
  tab.click("No court in the land would back it.")
  expect stamps(tab)[0] == "Cut short"
  expect tab.texts(css(".struck small, .cutting p")) == ["10.9s", "1 sentence struck, saving 0:10."]
}

test "no cut is asked for if it would have to take the promise or the whole argument" {
  // The promise and the shortest sentence take ten seconds for Cost, and eleven for Jobs.
  tab = open_speech("0:11")
  expect fates(tab)[0] == "Cost would start at 0:36. Cut 0:41 to save it. Linked by “cost”."
  expect fates(tab)[2] == "Jobs would start at 0:51. No further cut can save it. Linked by “jobs”."
}

test "striking out an argument doesn't get it heard, and striking its promise withdraws it" {
  tab = open_speech("2")
  tab.click("The mill will shut.")
  expect stamps(tab)[2] == "Nothing said" and tab.is_visible("The judge hears 2 of 4 in full.")
  tab.click("Third, jobs.")
  expect tab.texts(css(".withdrawn .wording")) == ["Jobs"]
  expect tab.is_visible("The judge hears 2 of 3 in full.")
}

test "a heard point leaves the tally with its promise, and the tally goes with the last" {
  tab = open_speech("2")
  tab.click("Second, law.")
  expect stamps(tab)[1] == "Heard" and tab.is_visible("The judge hears 2 of 3 in full.")
  for promise in ["First, cost.", "Third, jobs.", "Fourth, health."] { tab.click(promise) }
  expect not tab.has_text(css("main"), "The judge hears")
}

test "a speech that promises nothing gets advice" {
  tab = open_speech("2", text: "It is wrong.")
  expect stamps(tab) == [] and tab.has_text(css("main"), "No promises were found")
}

test "an argument that's only a heading isn't heard on the strength of the next one" {
  unwritten = "First, cost. Second, law.\n\nPoint 1: Cost\n\nPoint 2: Law\nIt is wrong."
  expect stamps(open_speech("2", text: unwritten)) == ["Nothing said", "Heard"]
}

test "a point that's promised twice is still counted when one of the two is struck" {
  twice = "I will cover cost and law. First, cost. Second, law.\nCost\nIt is so.\nLaw\nIt is wrong."
  tab = open_speech("0:18", text: twice)
  tab.click("I will cover cost and law.")
  expect tab.count(css(".withdrawn")) == 0 and tab.is_visible("The judge hears 1 of 2 in full.")
  expect fates(tab)[1] == "Law would end at 0:21. Cut 0:04 to save it. Linked by “law”."
}
