// Drafts that each version of the page saved, as the coach finds them on the page.
import test_tabs { BrowserTab, css, open_tab }
import ./helpers { fates, section_titles, struck, whole }

with test_tabs

const version_1: Str = embed "saved_by_version_1.json"
const version_2: Str = embed "saved_by_version_2.json"
const version_3: Str = embed "saved_by_version_3.json"
const version_3_reread: Str = embed "saved_by_version_3_and_reread.json"
const version_4: Str = embed "saved_by_version_4.json"
const version_5: Str = embed "saved_by_version_5.json"
const version_6: Str = embed "saved_by_version_6.json"

// The round is as version 4 saved it, with a pace of one beat a second.
fn open_saved(draft: Str, limit: Int = 60) -> BrowserTab {
  tab = open_tab("/")
  tab.store(:local, "draft", draft)
  tab.store(:local, "round", `{"speaker":"","limit":` + "{limit}" + `,"pace":{"tenths":1500}}`)
  tab.reload()
  tab
}

// The title of each point's section, and how it was linked.
fn links(tab: BrowserTab) -> Text { tab.texts(css(".fate :is(a, i)")).join(" | ") }

test "a draft that an earlier version saved keeps its marks, and they're moved only once" {
  (draft, cuts, linked, clicked) = each(
    (
      version_1,
      "It costs too much. | It hurts. | The stress wears us down.",
      "Cost | Linked by “cost”. | Health | Linked by you.",
      "It hurts.",
    ),
    (version_2, "It is dear. | We are poor.", "Health | Linked by you.", "It is dear."),
    (
      version_3,
      "Pupils walk. | Lungs heal.",
      "Health | Linked by you. | Health | Linked by “health”.",
      "Lungs heal.",
    ),
    (
      version_4,
      "Pupils walk. | Lungs heal.",
      "Cost | Linked by “cost”. | Cost | Linked by you.",
      "Lungs heal.",
    ),
    (
      version_5,
      "Fares rose. | Point taken: pupils walk. | Lungs heal.",
      "Health | Linked by you. | Health | Linked by “health”.",
      "Fares rose.",
    ),
  )
  tab = open_saved(draft)
  expect struck(tab) == cuts.split_text(" | ").filter(cut => cut != clicked).map(cut => "{cut}")

  // One more cut saves the draft as today's version.
  tab.click(clicked)
  tab.reload()
  expect struck(tab).join(" | ") == cuts and links(tab) == linked
}

test "version 4's holds take their time, and its round has no protected time" {
  tab = open_saved(version_4)
  expect whole(tab) == "0:49" and tab.value("Protected time") == "0:00"
}

test "version 5's cuts count as made by hand" {
  tab = open_saved(version_5)
  (cuts, linked) = (struck(tab), links(tab))
  tab.click("Strike section: Cost")
  tab.reload()
  tab.click("Restore section: Cost")
  expect struck(tab) == cuts and links(tab) == linked
  tab.click("Restore section: Health")
  expect struck(tab) == ["Point taken: pupils walk."]
}

test "version 6's cuts keep their clicks" {
  tab = open_saved(version_6, limit: 40)
  expect whole(tab) == "0:35" and fates(tab)[1] == "Rebuttal ends at 0:31. Linked by you."
  tab.click("Restore section: Cost")
  expect whole(tab) == "0:39"
  tab.click("Restore section: Evidence")
  expect whole(tab) == "0:44" and struck(tab) == ["[POI 10s]"]
}

test "version 3's marks stay put on lines that two later editions read anew" {
  tab = open_saved(version_3_reread)
  expect whole(tab) == "0:29" and struck(tab) == ["Point taken: pupils walk.", "Lungs heal."]
  expect fates(tab)[1] == "Cost ends at 0:29. Linked by you."
  expect section_titles(tab) == ["Opening", "Cost", "Example", "Health"]
  expect tab.texts(css(".script h4")) == ["Example"]
}
