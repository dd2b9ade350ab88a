import json
import test_tabs { BrowserTab, css }
import ../helpers { clear_for_the_lift, clock_of, finish_day, noon, open_paused, skip, ticket }
import ../rules/day { Day }
import ../rules/shift { Diary, Shift }

with test_tabs

test "a stop adds its repair to the sign, and takes its seats out of the slots on offer" {
  tab = open_paused()
  tab.click("Lift motor, 50 min")
  expect tab.is_visible("Reopens at 12:50") and tab.is_disabled("Sensor trip, 10 min")

  // The sign said 35. From 12:50, the 705 guests with promises need 71 trains of 10 seats.
  expect tab.texts(css(".board strong")) == ["85 min", "14:00–14:15"]
}

test "a repair can run over, and then ends by itself" {
  tab = open_paused()
  expect tab.is_disabled("Needs 15 min more") and tab.is_disabled("Restart now")
  tab.click("Sensor trip, 10 min")
  tab.click("Needs 15 min more")
  skip(tab, 15)
  expect tab.is_visible("Reopens at 12:25")
  skip(tab, 15)
  expect tab.is_visible("Running")
}

test "a stop that's pressed by mistake can be taken back" {
  tab = open_paused()
  before = tab.screen()
  tab.click("Lift motor, 50 min")
  tab.click("Restart now")
  expect tab.screen() == before
}

test "the backlog is everyone whose slot the stop ran into, and they all ride" {
  missed = noon().book.passes.filter(pass => pass.slot is 8 | 9).sum(pass => pass.party.size)
  tab = open_paused()
  tab.click("Lift motor, 50 min")
  skip(tab, 30)
  tab.click("Restart now")
  expect tab.is_visible("Backlog: 0 of {missed} guests have ridden")
  skip(tab, 30)
  expect tab.has_text(css(".backlog"), " of {missed} guests")
  skip(tab, 120)
  expect tab.is_visible("Backlog: {missed} of {missed} guests have ridden")
}

test "a day that ends during a repair is closed, and isn't about to reopen" {
  tab = open_paused()
  tab.click("Hand out return times")
  tab.click("Open the single-rider line")
  tab.click("New day")
  tab.click("Quiet Tuesday")

  // The repair runs until 21:50, so the sign puts everyone off and the lines stay empty.
  tab.click("Lift motor, 50 min")
  for _ in 0..44 { tab.click("Needs 15 min more") }
  expect tab.texts(css(".notice")) == ["Lift motor · 710 min to go"]
  finish_day(tab)
  expect tab.texts(css(".status")) == ["Closed"] and tab.count(css(".notice")) == 0
  expect tab.is_disabled("Needs 15 min more") and tab.is_disabled("Restart now")
}

// The page doesn't list the passes, so they're read from the day that the tab has saved.
fn day_in(tab: BrowserTab) -> Day {
  Shift(json.decode<Diary>(tab.stored(:session, "shift") else panic("the day is saved"))).day
}

// How many of the guests who were sent out hold each kind of pass.
fn passes_in(tab: BrowserTab) -> List<Text> {
  var guests = Map<Text, Int>()
  for pass in day_in(tab).book.passes.filter(pass => pass.is_sent_out) {
    kind = if pass.is_all_day { "all day" } else { time_text(pass.slot * 15) }
    guests.get_or_insert(kind, 0) += pass.party.size
  }

  guests.map((kind, count) => "{kind}: {count}").sorted()
}

fn forewarning(tab: BrowserTab) -> Text { tab.texts(css(".clearing p")).join("") }

fn headcounts(tab: BrowserTab) -> List<Text> { tab.texts(css(".headcount")) }

const nobody: List<Text> = ["0 guests", "0 guests", "0 guests"]

test "clearing at noon gives everyone a pass, and shuts the entrance" {
  tab = open_paused()
  expect headcounts(tab) == ["317 guests", "44 guests", "23 guests"]
  expect tab.is_disabled("Clear the lines")
  tab.click("Lift motor, 50 min")
  expect forewarning(tab) == "384 would get a pass, and none would stay."
  tab.click("Clear the lines")
  expect headcounts(tab) == nobody
  expect passes_in(tab) == ["14:00: 145", "14:15: 150", "14:30: 45", "all day: 44"]
  expect tab.is_visible("Backlog: 0 of 44 guests have ridden")
  expect tab.texts(css(".board strong")) == ["Closed", "14:30–14:45"]
  expect tab.is_disabled("Stand in line") and tab.is_enabled("Take 14:30–14:45")
  expect forewarning(tab) == "None would get a pass, and none would stay."
  expect tab.is_enabled("Clear the lines")
}

test "the entrance stays shut through a reload, and a restart opens it and leaves the passes" {
  tab = open_paused()
  clear_for_the_lift(tab)
  skip(tab, 15)
  tab.reload()
  expect clock_of(tab) == "12:15" and headcounts(tab) == nobody
  expect tab.texts(css(".board strong"))[0] == "Closed"
  expect tab.is_visible("Backlog: 0 of 187 guests have ridden") and tab.is_visible("518")
  book = day_in(tab).book
  tab.click("Restart now")
  expect tab.texts(css(".board strong"))[0].ends_with(" min") and tab.is_enabled("Stand in line")
  expect day_in(tab).book == book
  tab.click("Sensor trip, 10 min")
  expect tab.texts(css(".board strong"))[0].ends_with(" min") and tab.is_enabled("Stand in line")
}

test "with return times paused only the return line is cleared, until they're back on" {
  tab = open_paused()
  tab.click("Lift motor, 50 min")
  skip(tab, 15)
  tab.click("Hand out return times")
  expect forewarning(tab) == "44 would get a pass, and 388 would stay."
  lines = day_in(tab).lines
  tab.click("Clear the lines")
  expect headcounts(tab) == ["364 guests", "0 guests", "24 guests"]
  expect day_in(tab).lines.walk_up == lines.walk_up and day_in(tab).lines.singles == lines.singles
  tab.click("Hand out return times")
  tab.click("Clear the lines")
  expect passes_in(tab) == ["14:00: 39", "14:15: 150", "14:30: 150", "14:45: 49", "all day: 44"]
}

test "those for whom there's no return time stay, until a lower minimum makes room" {
  tab = open_paused()
  skip(tab, 345)
  tab.click("Lift motor, 50 min")
  expect forewarning(tab) == "181 would get a pass, and 127 would stay."
  tab.click("Clear the lines")
  expect passes_in(tab) == ["19:30: 17", "19:45: 150", "all day: 14"]
  expect headcounts(tab) == ["124 guests", "0 guests", "3 guests"] and tab.is_visible("All gone")
  tab.type("Walk-up minimum", "4")
  expect forewarning(tab) == "127 would get a pass, and none would stay."
  tab.click("Clear the lines")
  expect passes_in(tab) == ["19:15: 87", "19:30: 57", "19:45: 150", "all day: 14"]
}

test "those who are sent out late are back by closing, when clearing stops, and they all ride" {
  tab = open_paused()
  skip(tab, 450)
  tab.click("Lift motor, 50 min")
  expect forewarning(tab) == "29 would get a pass, and 245 would stay."
  tab.click("Clear the lines")
  expect passes_in(tab) == ["all day: 29"]
  skip(tab, 30)
  day = day_in(tab)
  expect day.sent_out.all(sent => day.lines.returning.any(visit => visit.party == sent.visit.party))
  expect headcounts(tab)[1] == "299 guests"
  expect tab.is_disabled("Clear the lines") and tab.is_visible("Reopens at 20:20")
  tab.click("Run to close")
  expect headcounts(tab) == nobody and tab.texts(css("dialog .figure"))[0] == "11,944"
}

test "a guest who's sent out while using an all-day pass isn't added to the backlog again" {
  tab = open_paused()
  clear_for_the_lift(tab)
  skip(tab, 75)
  tab.click("Sensor trip, 10 min")
  returning = day_in(tab).lines.returning
  on_time = headcount(returning.filter(visit => visit.entry == :return_time))
  expect 0 < on_time < headcount(returning)
  before = tab.attribute(css(".backlog progress"), "max")?.to_int() else panic("there's a backlog")
  tab.click("Clear the lines")
  expect tab.attribute(css(".backlog progress"), "max") == "{before + on_time}"
}

test "when return times run short, a party near the front keeps its place" {
  tab = open_paused()
  skip(tab, 360)
  tab.click("Stand in line")
  skip(tab, 30)
  tab.click("Sensor trip, 10 min")
  expect forewarning(tab) == "206 would get a pass, and 70 would stay."
  tab.click("Clear the lines")
  expect ticket(tab)[1] == "15 ahead of you"
  finish_day(tab)
  expect ticket(tab)[1] == "Rode at 18:40"
}

test "when return times run short, the last party in is sent out" {
  tab = open_paused()
  skip(tab, 390)
  tab.click("Stand in line")
  expect ticket(tab)[1] == "233 ahead of you"
  tab.click("Sensor trip, 10 min")
  expect forewarning(tab) == "205 would get a pass, and 71 would stay."
  tab.click("Clear the lines")
  expect ticket(tab)[1] == "19:45–20:00"
  expect forewarning(tab) == "None would get a pass, and 71 would stay."
  finish_day(tab)
  expect ticket(tab)[1] == "Rode at 19:57"
}

test "if there's no return time for the last party, only the return line is sent out" {
  tab = open_paused()
  tab.click("New day")
  tab.click("Holiday crush")
  tab.click("Pause")
  skip(tab, 435)
  tab.click("Party of 6")
  tab.click("Stand in line")
  tab.click("Stuck restraint, 25 min")
  for _ in 0..3 { tab.click("Needs 15 min more") }
  expect tab.is_visible("No return times")
  tab.click("Party of 2")
  expect tab.is_visible("Take 19:45–20:00")
  expect forewarning(tab) == "31 would get a pass, and 571 would stay."
  tab.click("Clear the lines")
  expect passes_in(tab) == ["all day: 31"]
}

test "with room for everyone, the last party in gets the last of the return times" {
  tab = open_paused()
  tab.click("Party of 6")
  tab.click("Stand in line")
  tab.click("Lift motor, 50 min")
  expect forewarning(tab) == "390 would get a pass, and none would stay."
  tab.click("Clear the lines")
  expect headcounts(tab) == nobody and ticket(tab)[1] == "14:30–14:45"
}

// Shuts the closing report, and reads the minutes stopped and the riders from Past days.
fn stopped_and_riders(tab: BrowserTab) -> List<Text> {
  tab.click("Look back over the day")
  tab.click("Past days")
  tab.texts(css("tbody td"))[3..5].list()
}

test "with a stop every hour, much of the backlog comes only at closing, and all of it rides" {
  tab = open_paused()
  for hour in 12..=19 {
    tab.click("Sensor trip, 10 min")
    skip(tab, if hour < 19 { 60 } else { 45 })
  }

  expect clock_of(tab) == "19:45" and headcounts(tab)[1] == "0 guests"
  expect tab.is_visible("Backlog: 636 of 1,028 guests have ridden")
  tab.click("Run to close")
  expect tab.is_visible("Summer Saturday: the lines were clear at 20:35")
  expect stopped_and_riders(tab) == ["80 min", "11,053"]
  expect tab.is_visible("Backlog: 1,028 of 1,028 guests have ridden")
}

test "a repair can run past midnight, and those in line still ride" {
  tab = open_paused()
  skip(tab, 465)
  tab.click("Lift motor, 50 min")
  for _ in 0..14 { tab.click("Needs 15 min more") }
  expect tab.is_visible("Reopens at 00:05")
  tab.click("Run to close")
  expect tab.is_visible("Summer Saturday: the lines were clear at 00:27")
  expect stopped_and_riders(tab) == ["260 min", "12,118"]
}
