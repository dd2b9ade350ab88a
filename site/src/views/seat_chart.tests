import test_tabs { BrowserTab, css }
import ../helpers { clear_for_the_lift, noon, open_paused }
import ../rules/party { headcount }

with test_tabs

fn tip(tab: BrowserTab, slot: Slot) -> Text? {
  tab.attribute(css("#seats .band[x='{slot * 15}']"), "aria-label")
}

fn height(tab: BrowserTab, slot: Slot, tint: Str) -> Int {
  piece = css("g.bar:nth-of-type({slot + 1}) .{tint}")
  if tab.count(piece) == 0 { return 0 }
  tab.attribute(piece, "height")?.to_int() else panic("a piece has a height")
}

test "a past slot shows who rode in it" {
  tab = open_paused()
  visits = noon().departures[60..75].flat_map(departure => departure.train.visits())
  for entry in Entry.all {
    expect height(tab, 4, "entry-{entry.name}")
      == headcount(visits.filter(visit => visit.entry == entry))
  }
}

test "a distant slot is split between the walk-up minimum and free seats" {
  tab = open_paused()
  expect tip(tab, 30) == "17:30–17:45: 120 kept for walk-ups, 150 free"
  tab.type("Walk-up minimum", "12")
  expect tip(tab, 30) == "17:30–17:45: 180 kept for walk-ups, 90 free"
  expect tab.attribute(css("g.bar:nth-of-type(31) .free-seats"), "y") == "180"
}

test "a stop moves its slots' promises into later ones" {
  tab = open_paused()
  tab.click("Lift motor, 50 min")
  expect tab.attribute(css("#seats .stop"), "x") == "120"
    and tab.attribute(css("#seats .stop"), "width") == "50"
  expect tip(tab, 9) == "12:15–12:30: no seats"
  expect tip(tab, 14) == "13:30–13:45: 120 kept for walk-ups, 150 held for the backlog"

  // There are 661 guests with passes, and 44 in the return line.
  var placed = 0
  for slot in 8..40 {
    placed += height(tab, slot, "entry-return_time") + height(tab, slot, "entry-all_day")
  }

  expect placed == 705
}

test "the passes from a clearing are promises like any other" {
  tab = open_paused()
  clear_for_the_lift(tab)
  expect tip(tab, 16) == "14:00–14:15: 120 kept for walk-ups, 145 promised, 5 held for the backlog"
  expect tip(tab, 18) == "14:30–14:45: 120 kept for walk-ups, 45 promised, 105 free"
}

test "planned seats are striped, on the bars and in the legend" {
  tab = open_paused()
  expect tab.count(css("g.bar:nth-of-type(5) .stripes")) == 0
  expect tab.count(css("g.bar:nth-of-type(31) .stripes")) == 2
  expect tab.texts(css("#seats .legend .planned"))
    == ["Kept for walk-ups", "Promised", "Held for backlog", "Free"]
  expect tab.texts(css("#seats .legend li:not(.planned)"))
    == ["Walk-up", "Return time", "Backlog", "Single rider", "Stopped"]
}

test "a time that's put off takes its seats along, and frees the old ones" {
  tab = open_paused()
  tab.click("Take 13:00–13:15")
  expect tip(tab, 12)
    == "13:00–13:15: 120 kept for walk-ups, 103 promised, 6 held for the backlog, 41 free"
  expect tip(tab, 14) == "13:30–13:45: 120 kept for walk-ups, 150 free"
  tab.click("Half an hour later")
  expect tip(tab, 12)
    == "13:00–13:15: 120 kept for walk-ups, 99 promised, 6 held for the backlog, 45 free"
  expect tip(tab, 14) == "13:30–13:45: 120 kept for walk-ups, 4 promised, 146 free"
}
