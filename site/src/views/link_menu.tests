import test_tabs { css }
import ../page_tests/helpers { edit_speech, fates, open_speech, relink, speech, stamps }

with test_tabs

test "the coach can link a promise by hand, and the link outlasts a new section above it" {
  tab = open_speech("0:45")
  relink(tab, 4, "Law")
  expect fates(tab)[3] == "Law ends at 0:36. Linked by you."
  edit_speech(tab, speech.replace("Law\n", "Aside\nWell.\n\nLaw\n"))
  expect fates(tab)[3] == "Law ends at 0:39. Linked by you."
}

test "the coach can reject a link, and then let the form decide again" {
  tab = open_speech("0:45")
  relink(tab, 2, "No section delivers it")
  expect stamps(tab)[1] == "No section"
  tab.click("Relink point 2")
  expect tab.texts(css("[aria-checked=true]")) == ["No section delivers it"]
  tab.click("Let the form decide")
  expect stamps(tab)[1] == "Heard"
}

test "a saved link to a section that isn't there gives way to the one that's found" {
  tab = open_speech("2")
  relink(tab, 2, "Jobs")
  expect fates(tab)[1] == "Jobs ends at 0:57. Linked by you."
  saved = tab.stored(:local, "draft") else panic("nothing was saved")
  tab.store(:local, "draft", saved.replace(`"section":3`, `"section":` + each("4", "-1")))
  tab.reload()
  expect fates(tab)[1] == "Law ends at 0:36. Linked by “law”."
}
