import test_tabs { BrowserTab, css, open_tab }

// Each sentence's beats are counted by hand here. `open_speech` sets a pace of one beat a second.
//   Opening    5  6  5  5    0:00 to 0:21
//   Law        5 10          0:21 to 0:36
//   Cost      10  5          0:36 to 0:51
//   Jobs       6             0:51 to 0:57
pub const speech = """
  First, cost. Second, law. Third, jobs. Fourth, health.

  Law
  It is wrong. No court in the land would back it.

  Cost
  It costs £2.5m. We are poor.

  Jobs
  The mill will shut.
  """

// The opening ends at 0:11, and Health takes 4 seconds. Of the sentences that tests put under Cost,
// "Fares rose." takes 4 and "Pupils walk." takes 5.
pub fn with_cost(lines: Str) -> Text {
  "First, cost. Second, health.\n\nCost\n{lines}\n\nHealth\nLungs heal."
}

// At a beat a second, the opening ends at 0:11, and the sentences after it take 4, 5 and 4 seconds.
pub const held = """
  First, cost. Second, health.

  Rebuttal
  [Live rebuttal 0:20]

  Cost
  Fares rose.
  [POI 10s]
  Pupils walk.

  Health
  Lungs heal.
  """

pub fn open_speech(limit: Str, text: Str = speech) -> BrowserTab {
  tab = open_tab("/")
  paste_speech(tab, text)
  tab.type("Sample passage read in", "150")
  tab.type("Time limit", limit)
  tab.press("enter")
  tab
}

pub fn paste_speech(tab: BrowserTab, text: Str) {
  tab.click("Paste a speech")
  tab.type("Speech", text)
  tab.click("Adjudicate")
}

pub fn edit_speech(tab: BrowserTab, text: Str) {
  tab.click("Edit")
  tab.type("Speech", text)
  tab.click("Adjudicate")
}

// `choice` is a section's title, or one of the menu's other items.
pub fn relink(tab: BrowserTab, point: Int, choice: Str) {
  tab.click("Relink point {point}")
  tab.click(css("[role=menuitemradio]", text: choice))
}

pub fn copy_as_cut(tab: BrowserTab) -> Text {
  tab.click("Copy as cut")
  tab.copied() else panic("nothing was copied")
}

pub fn struck(tab: BrowserTab) -> List<Text> { tab.texts(css(".struck .sentence")) }

pub fn whole(tab: BrowserTab) -> Text { tab.texts(css(".total time")).join(" ") }

pub fn figure_cells(tab: BrowserTab) -> List<Text> { tab.texts(css(".figures td:not(:empty)")) }

pub fn margin(tab: BrowserTab) -> Text { tab.texts(css(".script time")).join(" ") }

pub fn reading(tab: BrowserTab) -> Text { tab.texts(css(".reading")).join("") }

pub fn stamps(tab: BrowserTab) -> List<Text> { tab.texts(css(".points .stamp")) }

pub fn fates(tab: BrowserTab) -> List<Text> { tab.texts(css(".fate")) }

pub fn rooms(tab: BrowserTab) -> List<Text> { tab.texts(css(".room")) }

pub fn section_rows(tab: BrowserTab) -> List<Text> {
  tab.texts(css(".section-times td:not(:empty)")).chunks(5).list().map(cells => cells.join(" | "))
}

// Pastes the copy as cut as a new speech, and returns its text.
pub fn paste_copy(tab: BrowserTab) -> Text {
  copied = copy_as_cut(tab)
  paste_speech(tab, copied)
  copied
}

pub fn section_titles(tab: BrowserTab) -> List<Text> {
  tab.texts(css(".section-times td:first-child"))
}
