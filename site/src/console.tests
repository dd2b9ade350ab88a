import test_tabs { BrowserTab, css, open_blank_tab, open_tab, wait }
import ./helpers { clock_of, open_paused, skip, ticket }

with test_tabs

test "a reload keeps the day, the settings and your ticket" {
  tab = open_paused()
  tab.type("Walk-up minimum", "11")
  tab.click("Stand in line")
  tab.click("Lift motor, 50 min")
  skip(tab, 30)
  tab.reload()
  expect clock_of(tab) == "12:30" and tab.is_visible("Reopens at 12:50")
  expect tab.value("Walk-up minimum") == "11"
  expect ticket(tab)[1] == "317 ahead of you"
}

fn click_and_reload(tab: BrowserTab, label: Str) {
  tab.click(label)
  before = tab.screen()
  tab.reload()
  expect tab.screen() == before
}

test "whichever control was pressed last, a reload shows the same page" {
  set_time_limit(120s)
  tab = open_paused()
  for label in [
    "Take 13:00–13:15",
    "Half an hour later",
    "Stuck restraint, 25 min",
    "Needs 15 min more",
    "Clear the lines",
    "Take turns",
    "Skip 15 min",
    "Restart now",
    "Last rider's wait",
    "Open the single-rider line",
  ] {
    click_and_reload(tab, label)
  }

  tab.click("New day")
  tab.click("Holiday crush")
  click_and_reload(tab, "Pause")
  click_and_reload(tab, "Stand in line")
}

test "a reload doesn't list a finished day again" {
  tab = open_paused()
  tab.click("Run to close")
  tab.reload()
  tab.click("Look back over the day")
  tab.click("Past days")
  expect tab.texts(css("tbody td:first-child")) == ["1"]
}

test "another tab has a day of its own" {
  first = open_paused()
  skip(first, 15)
  second = open_tab("/")
  expect clock_of(second) == "12:00"
  second.click("Lift motor, 50 min")
  first.reload()
  expect clock_of(first) == "12:15" and first.is_visible("Running")
}

test "the day starts at noon and plays on, even if its diary can't be read or saved" {
  tab = open_paused()
  tab.store(:session, "shift", "[oops")
  tab.reload()
  tab.set_storage_full(true)
  skip(tab, 15)
  expect clock_of(tab) == "12:15"
}

test "a day that's paused at 12:00 waits there after a reload, and a new tab still plays" {
  tab = open_paused()
  tab.reload()
  other = open_tab("/")
  wait(3500ms)
  expect clock_of(tab) == "12:00" and tab.is_visible("Play")
  expect clock_of(other) == "12:03"
}

test "however little has been done in a tab, a reload leaves its day waiting where it was" {
  tab = open_tab("/")
  tab.set_frame_rate(4)
  if each(none, "Pause", "12×", "Party of 2", "How it works", "New day", "Take turns")
      is some(label) {
    tab.click(label)
  }

  wait(each(0s, 1500ms))
  time = clock_of(tab)
  tab.reload()
  wait(3s)
  expect clock_of(tab) == time and tab.is_visible("Play")
}

test "once the storage is full, a reload brings back the day as it was last saved" {
  tab = open_paused()
  skip(tab, 15)
  tab.set_storage_full(true)
  tab.click("Take 13:15–13:30")
  skip(tab, 15)
  expect clock_of(tab) == "12:30" and tab.count(css(".ticket")) == 1
  tab.reload()
  expect clock_of(tab) == "12:15" and tab.is_visible("Play") and tab.count(css(".ticket")) == 0
}

// Tabs hold this very text, so don't change it to follow the code.
const saved_shift = `{"crowd":"quiet","moves":[{"choose":{"share":11,"merge":"take_turns","has_single_line":false,"is_issuing":true,"method":"last_rider","padding":5}},{"send_to_line":2},"let_a_minute_pass",{"send_for_slot":4},"postpone",{"stop":"sensor"},"extend_stop","clear_lines","restart"]}`

test "a saved day with every kind of move and setting still opens" {
  tab = open_blank_tab()
  tab.store(:session, "shift", saved_shift)
  tab.visit("/")
  expect clock_of(tab) == "10:01" and tab.is_visible("Play") and tab.is_visible("Running")
  expect tab.is_visible("11 of 20 seats") and tab.is_visible("+5 min")
  expect tab.texts(css(".desk [aria-pressed=true]"))[..2] == ["Take turns", "Last rider's wait"]
  expect tab.is_checked("Hand out return times")
    and not tab.is_checked("Open the single-rider line")
  expect ticket(tab)[1] == "10:45–11:00" and ticket(tab)[3] == "Moved from 10:15–10:30"
  figures = tab.texts(css(".totals .figure"))
  expect figures[0] == "20" and figures[5] == "34"
}
