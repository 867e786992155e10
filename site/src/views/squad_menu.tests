import test_tabs { BrowserTab, open_tab, role }
import ../page_tests/helpers { open_speech, reading }

with test_tabs

fn save(tab: BrowserTab, name: Str, seconds: Str) {
  tab.type("Speaker", name)
  tab.type("Sample passage read in", seconds)
  tab.click("Saved speakers")
  tab.click("Save this pace for {name.trim()}")
}

test "picking a saved student times the speech at their pace" {
  tab = open_speech("0:40")
  save(tab, "Zoë", "75")
  save(tab, "Amara", "150")
  tab.reload()
  tab.click("Saved speakers")
  tab.click("Zoë, 75 seconds")
  expect tab.value("Speaker") == "Zoë" and reading(tab) == "0:28 0:12 to spare"
}

test "saving a student again replaces their pace, and forgetting them removes it" {
  tab = open_tab("/")
  save(tab, "Ben", "30")
  save(tab, "amara", "40")
  save(tab, "Amara ", "35")
  tab.click("Saved speakers")
  expect tab.texts(role(:menuitem))
    == ["Amara, 35 seconds", "Ben, 30 seconds", "Save this pace for Amara", "Forget Amara"]
  tab.click("Forget Amara")
  tab.click("Saved speakers")
  expect tab.texts(role(:menuitem)) == ["Ben, 30 seconds", "Save this pace for Amara"]
}

test "a pace can't be saved without a name" {
  tab = open_tab("/")
  tab.click("Saved speakers")
  expect tab.is_disabled("Enter a name to save this pace")
}
