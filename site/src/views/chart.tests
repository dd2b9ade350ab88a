import test_tabs { BrowserTab, role, wait }
import ../helpers { open_paused }

with test_tabs

fn tip_after(tab: BrowserTab, key: Str) -> Text {
  tab.press(key)
  wait(100ms)
  tab.texts(role(:tooltip)).join("")
}

test "the keyboard can read the figures behind both charts" {
  tab = open_paused()
  tab.focus("Take 13:00–13:15")
  expect tip_after(tab, "tab") == "10:00–10:15: 281 walked up, 19 rode single"
  expect tip_after(tab, "end") == "19:45–20:00: 120 kept for walk-ups, 150 free"
  expect tip_after(tab, "left") == "19:30–19:45: 120 kept for walk-ups, 150 free"
  expect tip_after(tab, "tab").starts_with("Joined from 10:00: told ")
  expect tip_after(tab, "right").starts_with("Joined from 10:05: told ")

  // Each chart is one stop for Tab, and keeps its place.
  expect tip_after(tab, "shift+tab").starts_with("19:30–19:45: ")
}
