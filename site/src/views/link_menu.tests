import test_tabs { css }
import ../page_tests/helpers { fates, open_speech, speech }

with test_tabs

test "the coach can link a promise by hand, and the link outlasts a new section above it" {
  tab = open_speech("0:45")
  tab.click("Relink point 4")
  tab.click(css("[role=menuitemradio]", text: "Law"))
  expect tab.texts(css(".fate"))[3] == "Law ends at 0:36. Linked by you."
  tab.click("Edit")
  tab.type("Speech", speech.replace("Law\n", "Aside\nWell.\n\nLaw\n"))
  tab.click("Adjudicate")
  expect tab.texts(css(".fate"))[3] == "Law ends at 0:39. Linked by you."
}

test "the coach can reject a link, and then let the form decide again" {
  tab = open_speech("0:45")
  tab.click("Relink point 2")
  tab.click("No section delivers it")
  expect tab.texts(css(".points .stamp"))[1] == "No section"
  tab.click("Relink point 2")
  expect tab.texts(css("[aria-checked=true]")) == ["No section delivers it"]
  tab.click("Let the form decide")
  expect tab.texts(css(".points .stamp"))[1] == "Heard"
}

test "a saved link to a section that isn't there gives way to the one that's found" {
  tab = open_speech("2")
  tab.click("Relink point 2")
  tab.click(css("[role=menuitemradio]", text: "Jobs"))
  expect fates(tab)[1] == "Jobs ends at 0:57. Linked by you."
  saved = tab.stored(:local, "draft") else panic("nothing was saved")
  tab.store(:local, "draft", saved.replace(`"section":3`, `"section":` + each("4", "-1")))
  tab.reload()
  expect fates(tab)[1] == "Law ends at 0:36. Linked by “law”."
}
