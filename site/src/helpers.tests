// Steps and answers that the page tests share.
import test_tabs { BrowserTab, css, open_tab }
import ./rules/day { Day }
import ./rules/settings { Settings }

// Opens the page, and holds its clock at noon.
pub fn open_paused() -> BrowserTab {
  tab = open_tab("/")
  tab.click("Pause")
  tab
}

pub fn skip(tab: BrowserTab, minutes: Int) {
  for _ in 0..minutes / 15 { tab.click("Skip 15 min") }
}

pub fn clock_of(tab: BrowserTab) -> Text { tab.texts(css(".clock")).join("") }

// The day that the page opens on, for a test to play alongside it.
pub fn noon() -> Day { later(Day(:busy), 120) }

pub fn later(take day: Day, minutes: Int, settings: Settings = Settings {}) -> Day {
  for _ in 0..minutes { day.advance(settings) }
  day
}
