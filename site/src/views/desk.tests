import json
import test_tabs { BrowserTab, css, open_blank_tab }
import ../helpers { later, noon, open_paused, skip }
import ../rules/clock { slot_text }
import ../rules/crowd { Crowd }
import ../rules/party { headcount }
import ../rules/shift { Diary, Move, Shift }
import ../rules/station { Minimum }

with test_tabs

test "a larger walk-up minimum shortens the posted wait, and pushes return times back" {
  tab = open_paused()
  expect tab.texts(css(".board strong")) == ["35 min", "13:00–13:15"]
  tab.type("Walk-up minimum", "14")
  expect tab.is_visible("14 of 20 seats")
  expect tab.is_visible("That leaves 4 a train to promise, and 2 for gaps.")

  // The 317 in line get 15 seats a train. The 705 with promises get 4, which takes until 14:57.
  expect tab.texts(css(".board strong")) == ["25 min", "14:45–15:00"]
}

test "the safety margin is added to the sign at once" {
  tab = open_paused()
  tab.type("Safety margin", "20")
  expect tab.texts(css("#walk-up .board strong")) == ["55 min"]
}

test "return times can be paused, and handed out again" {
  tab = open_paused()
  tab.click("Hand out return times")
  expect tab.texts(css("#returns .board strong")) == ["Paused"]
  tab.click("Hand out return times")
  expect tab.texts(css("#returns .board strong")) == ["13:00–13:15"]
}

test "the day goes on under all the settings that were chosen" {
  tab = open_paused()
  tab.click("Take turns")
  tab.click("Open the single-rider line")
  tab.click("Last rider's wait")
  skip(tab, 60)
  chosen = Settings { merge: :take_turns, has_single_line: false, method: :last_rider }
  lines = later(noon(), 60, settings: chosen).lines
  expect tab.texts(css(".headcount"))
    == ["{headcount(lines.walk_up)} guests", "{headcount(lines.returning)} guests", "0 guests"]
}

test "the trains and the new return times keep to the minimum that was chosen" {
  (tab, minimum) = (open_paused(), each(4, 14))
  tab.type("Walk-up minimum", "{minimum}")
  skip(tab, 60)
  day = later(noon(), 60, settings: Settings { minimum })
  next = day.next_slot(2, Settings { minimum }) else panic("not sold out")
  expect tab.texts(css(".headcount"))[..2]
    == ["{headcount(day.lines.walk_up)} guests", "{headcount(day.lines.returning)} guests"]
  expect tab.texts(css("#returns .board strong")) == [slot_text(next)]
}

test "the sign follows the merge and its method" {
  tab = open_paused()
  tab.click("Longest wait")

  // The 317 in line get 9 seats of the first 5 trains, and then 16, so the wait is 22 minutes.
  expect tab.texts(css("#walk-up .board strong")) == ["25 min"]

  // A forecast would add the repair, but the last rider's wait knows nothing of it.
  tab.click("Last rider's wait")
  tab.click("Lift motor, 50 min")
  lagging = noon().posted_wait(Settings { method: :last_rider }) else panic("the entrance is open")
  expect tab.texts(css("#walk-up .board strong")) == ["{lagging} min"]
}

test "the day goes on with return times paused, and with a margin on the sign" {
  tab = open_paused()
  tab.click("Hand out return times")
  tab.type("Safety margin", "20")
  skip(tab, 90)
  lines = later(noon(), 90, settings: Settings { is_issuing: false, safety_margin: 20 }).lines
  expect tab.texts(css(".headcount"))[..2]
    == ["{headcount(lines.walk_up)} guests", "{headcount(lines.returning)} guests"]
}

fn warnings(tab: BrowserTab) -> List<Text> { tab.texts(css(".overbooked")) }

fn overbooked_by(guests: Str) -> List<Text> {
  ["Overbooked by {guests} at this minimum, so the return line may be slow."]
}

test "raising the minimum warns of the promises that the slots can no longer carry" {
  // The slots from 12:15 to 13:00 have 133, 142, 144 and 99 promised.
  tab = open_paused()
  expect warnings(tab).is_empty()
  tab.type("Walk-up minimum", "9")
  expect warnings(tab) == overbooked_by("16 guests")
  tab.type("Walk-up minimum", "4")
  expect warnings(tab).is_empty()
  tab.type("Walk-up minimum", "14")
  expect warnings(tab) == overbooked_by("278 guests")
  tab.reload()
  for guests in [278, 205, 123, 39] {
    expect warnings(tab) == overbooked_by("{guests} guests")
    skip(tab, 15)
  }

  expect warnings(tab).is_empty()
}

test "a stop or a clearing gives no warning of overbooking, and doesn't change one" {
  tab = open_paused()
  tab.click("Party of 6")
  tab.click("Stand in line")
  tab.click("Lift motor, 50 min")
  tab.type("Walk-up minimum", "14")
  expect warnings(tab) == overbooked_by("278 guests")
  tab.type("Walk-up minimum", "8")
  tab.click("Clear the lines")
  expect warnings(tab).is_empty()
}

test "on any day, the panel counts each guest whom a coming slot has no seat for" (
  crowd: Crowd,
  earlier: Settings,
  minutes: u8,
  move: Move,
  minimum: Minimum,
) {
  set_time_limit(120s)
  moves = [Move.choose(earlier)] + List.filled(2 * Int(minutes), Move.let_a_minute_pass) + [move]
  diary = Diary { crowd, moves }
  tab = open_blank_tab()
  tab.store(:session, "shift", json.encode(diary))
  tab.visit("/")
  tab.type("Walk-up minimum", "{minimum}")

  // Seats the guests one by one, and counts those who are left over.
  day = Shift(diary).day
  var seats = List.filled(40, 15 * (18 - minimum)), unseated = 0
  for pass in day.book.passes.filter(pass => pass.slot * 15 > day.now) {
    for _ in 0..pass.party.size {
      if seats[pass.slot] > 0 { seats[pass.slot] -= 1 } else { unseated += 1 }
    }
  }

  expect warnings(tab)
    == if unseated == 0 { [] } else { overbooked_by(unseated.with_noun("guest")) }
}
