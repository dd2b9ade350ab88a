import json
import test_tabs { BrowserTab, css, open_blank_tab, role, wait }
import ../helpers {
  clear_for_the_lift, finish_day, guests_of, later, mean, open_paused, play_a_breakdown, skip,
}
import ../rules/settings { Settings }

with test_tabs

test "a finished day is listed with its figures, even after a reload" {
  tab = open_paused()
  day = later(play_a_breakdown(tab), 600, settings: Settings { merge: :take_turns })
  tab.click("Take turns")
  finish_day(tab)
  tab.reload()
  tab.click("Look back over the day")
  tab.click("Past days")
  guests = guests_of(day)
  walk_ups = guests.filter(guest => guest.entry == :walk_up)
  returns = guests.filter(guest => guest.entry is :return_time | :all_day)
  expect tab.texts(css("tbody td")) == [
    "1",
    "Summer Saturday",
    "8 seats · Take turns",
    "25 min",
    guests.size.with_commas(),
    "{mean(walk_ups, guest => guest.waited)} min",
    "{mean(returns, guest => guest.waited)} min",
    "{mean(walk_ups, guest => if guest.told - guest.waited is 0..=10 { 100 } else { 0 })}%",
    "0",
    ((guests.sum(guest => guest.waited) + 30) / 60).with_commas(),
  ]
}

test "a cleared day lists who was sent out, and a day that was saved before clearing has dashes" {
  tab = open_paused()
  tab.store(
    :local,
    "past-days",
    `[{"number":1,"crowd":"quiet","share":8,"merge":"take_turns","stopped":0,"riders":9,"walk_up":3,"returning":2,"fair":90}]`,
  )

  clear_for_the_lift(tab)
  finish_day(tab)
  tab.click("Past days")
  cells = tab.texts(css("tbody td"))
  expect cells[8..10] == ["384 · stood 11 min", "3,312"]
  expect cells[10..] == [
    "1",
    "Quiet Tuesday",
    "8 seats · Take turns",
    "0 min",
    "9",
    "3 min",
    "2 min",
    "90%",
    "–",
    "–",
  ]
}

test "a day that the clock plays out is listed once" {
  tab = open_paused()
  tab.click("Past days")
  expect tab.is_visible("Play a day to its close, and it will be listed here.")
  skip(tab, 495)
  tab.set_frame_rate(4)
  tab.click("12×")
  tab.click("Play")
  wait(3s)
  tab.click("Look back over the day")
  expect tab.texts(css("tbody td:first-child")) == ["1"]
}

test "two tabs add to the same list, and the newest day is on top" {
  (first, second) = (open_paused(), open_paused())
  finish_day(first)
  finish_day(second)
  first.click("Past days")
  expect first.texts(css("tbody td:first-child")) == ["2", "1"]
}

test "the thirteenth day pushes out the first" {
  tab = open_paused()
  twelve = List.filled_by(12, index => logbook.PastDay {
    number: index + 1,
    crowd: :quiet,
    minimum: 8,
    merge: :take_turns,
    stopped: 0,
    riders: 9,
    walk_up: none,
    returning: none,
    fair: none,
  })

  tab.store(:local, "past-days", json.encode(twelve))
  finish_day(tab)
  tab.click("Past days")
  expect tab.texts(css("tbody td:first-child")) == List.filled_by(12, index => "{13 - index}")
}

test "saved text that can't be read doesn't stop a day from being listed" {
  tab = open_paused()
  tab.store(:local, "past-days", "[oops")
  finish_day(tab)
  tab.click("Past days")
  expect tab.texts(css("tbody td:first-child")) == ["1"]
}

test "pressing the Riders heading sorts the days by their riders, up and then down" {
  tab = open_paused()
  for crowd in ["Holiday crush", "Quiet Tuesday"] {
    tab.click("Run to close")
    tab.click(crowd)
  }

  finish_day(tab)
  tab.click("Past days")
  riders = css("tbody td:nth-child(5)")
  expect tab.texts(riders) == ["10,114", "12,655", "12,305"]
  tab.click(role(:button, "Riders"))
  expect tab.texts(riders) == ["10,114", "12,305", "12,655"]
  tab.click(role(:button, "Riders"))
  expect tab.texts(riders) == ["12,655", "12,305", "10,114"]
}

// Browsers hold this very text, so don't change it to follow the code.
const saved_days = `[{"number":1,"crowd":"busy","share":8,"merge":"returns_first","stopped":50,"riders":11315,"walk_up":27,"returning":5,"fair":89,"sent_out":384,"stood":11,"hours_in_line":3312}]`

test "a saved day with every figure is still listed" {
  tab = open_blank_tab()
  tab.store(:local, "past-days", saved_days)
  tab.visit("/")
  tab.click("Past days")
  expect tab.texts(css("tbody td")) == [
    "1",
    "Summer Saturday",
    "8 seats · Returns first",
    "50 min",
    "11,315",
    "27 min",
    "5 min",
    "89%",
    "384 · stood 11 min",
    "3,312",
  ]
}
