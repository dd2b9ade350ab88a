import test_tabs { BrowserTab, css }
import ./helpers { clock_of, open_paused, skip }

with test_tabs

test "a reload keeps the day, the settings and your ticket" {
  tab = open_paused()
  tab.type("Walk-up minimum", "11")
  tab.click("Stand in line")
  tab.click("Lift motor, 50 min")
  skip(tab, 30)
  tab.reload()
  expect clock_of(tab) == "12:30" and tab.is_visible("Reopens at 12:50")
  expect tab.value("Walk-up minimum") == "11"
  expect tab.texts(css(".ticket .headline")) == ["317 ahead of you"]
}

table Control | label: Str {
  skip        | "Skip 15 min"
  fault       | "Stuck restraint, 25 min"
  overrun     | "Needs 15 min more"
  restart     | "Restart now"
  merge       | "Take turns"
  method      | "Last rider's wait"
  singles     | "Open the single-rider line"
  stand       | "Stand in line"
  take_slot   | "Take …"
}

fn use(tab: BrowserTab, control: Control) {
  // The button that takes a slot is named after it.
  offer = tab.texts(css(".ways-in button:last-child")).join("")
  label = if control == :take_slot { offer[..] } else { control.label }
  if tab.is_enabled(label) { tab.click(label) }
}

test "whatever the manager has done, a reload shows the same page" (
  is_new_day: Bool,
  controls: List<Control>,
) {
  set_time_limit(120s)
  tab = open_paused()
  if is_new_day {
    tab.type("Walk-up minimum", "5")
    tab.click("New day")
    tab.click("Holiday crush")
    tab.click("Pause")
  }

  for control in controls.first_items(12) { use(tab, control) }
  before = tab.screen()
  tab.reload()
  if tab.is_visible("Pause") { tab.click("Pause") }
  expect tab.screen() == before
}
