import test_tabs { BrowserTab, css, wait }
import ../page_tests/helpers {
  copy_as_cut, edit_speech, fates, held, open_speech, reading, rooms, section_rows, stamps, struck,
  whole,
}

with test_tabs

// Cost has a stage direction and a subheading here. The times are those of `held`.
const draft = held.replace("Pupils walk.", "[Look up]\nEvidence:\nPupils walk.")

fn open_draft() -> BrowserTab { open_speech("0:40", text: draft) }

fn offered(tab: BrowserTab, section: Int) -> List<Text> {
  tab.texts(css("#section-{section} button"))
}

test "every heading has a button, which is named for its section" {
  tab = open_draft()
  expect reading(tab) == "0:54 0:14 over" and stamps(tab) == ["Cut short", "Never reached"]
  for section, title in ["Opening", "Rebuttal", "Cost", "Evidence", "Health"] {
    expect offered(tab, section) == ["Strike section"]
    expect tab.name_of(css("#section-{section} button")) == "Strike section: {title}"
  }
}

test "a section with only a hold is struck and restored" {
  tab = open_draft()
  before = tab.screen()
  tab.click("Strike section: Rebuttal")
  expect reading(tab) == "0:34 0:06 to spare" and stamps(tab) == ["Heard", "Heard"]
  expect rooms(tab) == ["Room for 0:15"] and tab.is_visible("1 hold struck, saving 0:20.")
  tab.click("Restore section: Rebuttal")
  expect reading(tab) == "0:54 0:14 over" and tab.screen() == before
}

test "a section is struck with its subheading, in one step that keeps its promise and direction" {
  tab = open_draft()
  tab.click("Strike section: Cost")
  expect tab.is_visible("2 sentences and 1 hold struck, saving 0:19.")
  expect stamps(tab) == ["Nothing said", "Heard"] and fates(tab)[1].contains("ends at 0:35.")
  expect tab.is_visible("The judge hears 1 of 2 in full.") and tab.is_visible("[Look up]")
  expect offered(tab, 2) == ["Restore section"] and offered(tab, 3) == ["Restore section"]
  expect copy_as_cut(tab)
    == "First, cost. Second, health.\n\n# Rebuttal\n\n[Live rebuttal 0:20]\n\n[Look up]\n\n# Health\n\nLungs heal."
  tab.click("Undo")
  expect reading(tab) == "0:54 0:14 over"
  tab.click("Redo")
  expect reading(tab) == "0:35 0:05 to spare"
}

test "a subheading is struck without the rest of its section" {
  tab = open_draft()
  tab.click("Strike section: Evidence")
  expect struck(tab) == ["Pupils walk."] and offered(tab, 2) == ["Strike section"]
  expect section_rows(tab)[2] == "Cost | Cut short | 0:31 | 0:45 | 0:14"
  tab.click("Restore section: Evidence")
  expect reading(tab) == "0:54 0:14 over"
}

test "a sentence of a struck section comes back with its own click, and the rest with Restore all" {
  tab = open_draft()
  tab.click("Strike section: Cost")
  tab.click("Fares rose.")
  expect reading(tab) == "0:39 0:01 to spare" and stamps(tab) == ["Heard", "Heard"]
  expect offered(tab, 2) == ["Strike section"] and offered(tab, 3) == ["Restore section"]
  tab.click("Restore all")
  expect reading(tab) == "0:54 0:14 over" and offered(tab, 3) == ["Strike section"]
}

test "a struck section can be restored after a reload" {
  tab = open_draft()
  tab.click("Strike section: Cost")
  tab.reload()
  expect reading(tab) == "0:35 0:05 to spare"
  tab.click("Restore section: Cost")
  expect reading(tab) == "0:54 0:14 over"
}

test "a sentence that's added to a struck section stands" {
  tab = open_draft()
  tab.click("Strike section: Cost")
  edit_speech(tab, draft.replace("Fares rose.", "Fares rose. Fees rose."))
  expect struck(tab) == ["Fares rose.", "[POI 10s]", "Pupils walk."]
    and tab.is_visible("Fees rose.")
  expect reading(tab) == "0:39 0:01 to spare" and offered(tab, 2) == ["Strike section"]
}

test "striking the opening withdraws its promises, until it's restored" {
  tab = open_draft()
  tab.click("Strike section: Opening")
  expect tab.count(css(".withdrawn")) == 2 and reading(tab) == "0:43 0:03 over"
  tab.click("Restore section: Opening")
  expect tab.count(css(".withdrawn")) == 0 and tab.is_visible("The judge hears 0 of 2 in full.")
}

test "a section with only a stage direction has no button" {
  tab = open_speech("0:40", text: draft.replace("Health\nLungs heal.", "# Health\n[Look up]"))
  expect tab.texts(css("#section-4 h3")) == ["Health"] and offered(tab, 4) == []
  expect offered(tab, 3) == ["Strike section"]
}

test "Restore section and Undo each keep an earlier cut in the section" {
  tab = open_draft()
  tab.click("Fares rose.")
  tab.click("Lungs heal.")
  tab.click("Strike section: Cost")
  expect tab.is_visible("3 sentences and 1 hold struck, saving 0:23.")
  tab.click("Restore section: Cost")
  expect struck(tab) == ["Fares rose.", "Lungs heal."]
  tab.click("Undo")
  expect struck(tab) == ["Fares rose.", "[POI 10s]", "Pupils walk.", "Lungs heal."]
  tab.click("Undo")
  expect struck(tab) == ["Fares rose.", "Lungs heal."]
}

test "the button works from the keyboard, and keeps the focus" {
  tab = open_draft()
  tab.press_in("Strike section: Cost", "enter")
  expect reading(tab) == "0:35 0:05 to spare" and tab.is_focused("Restore section: Cost")
  tab.press("space")
  expect reading(tab) == "0:54 0:14 over" and tab.is_focused("Strike section: Cost")
}

test "the button isn't printed" {
  tab = open_draft()
  tab.click("Strike section: Rebuttal")
  expect tab.is_visible("Restore section: Rebuttal") and tab.is_visible("Strike section: Cost")
  tab.set_printing(true)
  expect not (tab.is_visible("Restore section: Rebuttal") or tab.is_visible("Strike section: Cost"))
}

test "the button fits a phone beside a long title, and stays where it is on its heading" {
  set_time_limit(120s)
  title = "Health, and all that it means for antidisestablishmentarianism"
  tab = open_speech("0:40", text: draft.replace("Health", "# {title}"))
  tab.resize(each(320, 390), 740)
  for section in [1, 2, 4] {
    (heading, button) = (css("#section-{section}"), css("#section-{section} button"))
    var places = List<(F64, F64)>()
    for _ in 0..2 {
      tab.click(button)
      wait(1s)
      (row, box) = (tab.bounding_box(heading), tab.bounding_box(button))
      places.push((box.x.round(), (box.y - row.y).round()))
      expect not tab.overflows_horizontally(css("html")) and not tab.overflows_horizontally(button)
      expect tab.bounding_boxes(css("#section-{section} :is(h3, .stamp)"))
        .all(it => not it.overlaps(box))
    }

    expect places[0] == places[1]
  }
}

test "Part E explains the button" {
  note = open_draft().texts(css("dl > div")).first_where(it => it.contains("“Strike section”"))
  expect note?.contains("“Restore section”") == true and note?.contains("earlier cuts stay") == true
}

// The speech is trimmed until it fits, and then Cost is struck.
fn open_trimmed_and_struck() -> BrowserTab {
  tab = open_draft()
  tab.click("[POI 10s]")
  tab.click("Pupils walk.")
  expect whole(tab) == "0:39"
  tab.click("Strike section: Cost")
  expect whole(tab) == "0:35"
  tab
}

test "Restore section keeps the earlier cuts, through a reload, Undo and Redo" {
  tab = open_trimmed_and_struck()
  if each(false, true) { tab.reload() }
  tab.click("Restore section: Cost")
  expect whole(tab) == "0:39" and struck(tab) == ["[POI 10s]", "Pupils walk."]
  expect tab.is_visible("The judge hears 2 of 2 in full.")
  tab.click("Undo")
  expect whole(tab) == "0:35"
  tab.click("Restore section: Cost")
  expect whole(tab) == "0:39"
  tab.click("Strike section: Cost")
  tab.click("Undo")
  tab.click("Redo")
  tab.click("Restore section: Cost")
  expect whole(tab) == "0:39"
}

test "Restore section keeps the earlier cuts through an edit and a new hold" {
  tab = open_trimmed_and_struck()
  edit_speech(tab, draft.replace("Rebuttal\n", "Rebuttal\nThey err.\n"))
  tab.click("Add POI to Health")
  tab.click("Restore section: Cost")
  expect whole(tab) == "1:13" and struck(tab) == ["[POI 10s]", "Pupils walk."]
}

test "Restore section brings back the latest click's cuts, or all if they were made by hand" {
  (clicks, times) = each(
    (
      "Strike section: Evidence|Strike section: Cost|Restore section: Cost|Restore section: Evidence",
      "0:49 0:35 0:49 0:54",
    ),
    (
      "[POI 10s]|Strike section: Cost|Restore section: Evidence|Strike section: Cost|Restore section: Cost",
      "0:44 0:35 0:40 0:35 0:40",
    ),
    ("Fares rose.|Pupils walk.|[POI 10s]|Restore section: Cost", "0:50 0:45 0:35 0:54"),
  )
  tab = open_draft()
  var seen = List<Text>()
  for button in clicks.split('|') {
    tab.click(button)
    seen.push(whole(tab))
  }

  expect seen.join(" ") == times
}
