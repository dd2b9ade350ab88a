import test_tabs { BrowserTab, css, wait }
import ../helpers { clear_for_the_lift, finish_day, open_paused, skip, ticket }

with test_tabs

test "a party in the walk-up line is ringed, and is told how its wait compared with the sign" {
  tab = open_paused()
  tab.click("Party of 6")
  tab.double_click("Stand in line")
  expect ticket(tab)
    == ["The Kestrel · Admit 6", "317 ahead of you", "In line since 12:00. The sign said 35 min."]
  expect tab.count(css("#walk-up .ring")) == 1 and tab.is_visible("323 guests")
  skip(tab, 45)
  minutes = ticket(tab)[1].strip_prefix("Rode at 12:")?.to_int() else panic("it has ridden")
  expect ticket(tab)[2].starts_with("You waited {minutes} min, and sat in rows ")
  expect tab.is_enabled("Stand in line")
}

test "the first party of the day gets the front rows" {
  tab = open_paused()
  tab.click("New day")
  tab.click("Quiet Tuesday")
  tab.click("Party of 5")
  tab.click("Stand in line")
  wait(1500ms)
  expect ticket(tab)[1..]
    == ["Rode at 10:00", "You waited 0 min, and sat in rows 1 and 2. The sign said 5 min."]
  expect tab.count(css(".yours .rider")) == 5
}

test "a party gets the slot that its button named, and rides on it" {
  tab = open_paused()
  tab.click("Take 13:00–13:15")
  expect ticket(tab)[1] == "13:00–13:15" and tab.is_disabled("Stand in line")
  skip(tab, 90)
  expect ticket(tab)[1].starts_with("Rode at 13:")
  expect ticket(tab)[2].ends_with("You came at your return time.")
}

test "a slot that's lost to a breakdown is still good hours later" {
  tab = open_paused()
  tab.click("Take 13:00–13:15")
  skip(tab, 60)
  tab.click("Lift motor, 50 min")
  for _ in 0..8 { tab.click("Needs 15 min more") }
  skip(tab, 165)
  expect ticket(tab)[1] == "Valid all day"
  skip(tab, 120)
  expect ticket(tab)[1].starts_with("Rode at ")
    and ticket(tab)[2].ends_with("You used an all-day pass.")
}

test "there's no slot to take while return times are paused, and no way in after closing" {
  tab = open_paused()
  tab.click("Hand out return times")
  expect tab.is_disabled("No return times") and tab.is_enabled("Stand in line")
  skip(tab, 480)
  expect tab.is_disabled("Stand in line")
}

test "a party of your own gets no slot out of a raised minimum" {
  tab = open_paused()
  tab.type("Walk-up minimum", "14")
  tab.click("Take 14:45–15:00")
  expect ticket(tab)[1] == "14:45–15:00"
}

test "a party of your own is told what the sign says under the chosen settings" {
  tab = open_paused()
  tab.type("Walk-up minimum", "14")
  tab.type("Safety margin", "20")
  tab.click("Stand in line")
  expect ticket(tab)[2] == "In line since 12:00. The sign said 45 min."
}

test "a party that's sent out is told when, and what it holds, and rides together" {
  sent_out = "You were sent out at 12:00, when the lines were cleared."
  tab = open_paused()
  tab.click("Party of 6")
  tab.click("Stand in line")
  clear_for_the_lift(tab)
  expect ticket(tab)[1..] == ["14:30–14:45", "Enjoy the park, and come back then.", sent_out]
  skip(tab, 150)
  tab.click("Sensor trip, 10 min")
  skip(tab, 15)
  expect ticket(tab)[1..] == ["Valid all day", "Come back any time before 20:00.", sent_out]
  skip(tab, 60)
  expect ticket(tab)[0] == "The Kestrel · Admit 6" and ticket(tab)[1].starts_with("Rode at 15:")
  expect ticket(tab)[2].contains("sat in rows ") and ticket(tab)[3] == sent_out

  // The next party has a clean ticket.
  tab.click("Stand in line")
  expect ticket(tab).size == 3
}

test "a party that's sent out again, from the return line, is told the later time" {
  tab = open_paused()
  tab.click("Stand in line")
  clear_for_the_lift(tab)
  skip(tab, 150)
  tab.click("Sensor trip, 10 min")
  tab.click("Longest wait")
  tab.type("Walk-up minimum", "14")
  skip(tab, 60)
  expect ticket(tab)[1].ends_with(" ahead of you")
  clear_for_the_lift(tab)
  expect ticket(tab)[1..] == [
    "Valid all day",
    "Come back any time before 20:00.",
    "You were sent out at 15:30, when the lines were cleared.",
  ]
}

const put_off = "Half an hour later"
const enjoy = "Enjoy the park, and come back then."
const moved = "Moved from 13:00–13:15"

fn postponed_from_one(size: Int, presses: Int) -> BrowserTab {
  tab = open_paused()
  tab.click("Party of {size}")
  tab.click("Take 13:00–13:15")
  for _ in 0..presses { tab.click(put_off) }
  tab
}

fn expect_refused(tab: BrowserTab, headline: Str, reason: Str) {
  expect ticket(tab)[1] == headline and tab.is_disabled(put_off)
  expect tab.texts(css("#obstacle")) == [reason]
}

test "a party that puts off its time comes back in the new slot, and the next has a clean ticket" {
  tab = postponed_from_one(4, 0)
  expect ticket(tab)[1..] == ["13:00–13:15", enjoy] and tab.texts(css("#obstacle")) == [""]
  tab.click(put_off)
  expect ticket(tab)[1..] == ["13:30–13:45", enjoy, moved]
  finish_day(tab)
  expect ticket(tab)[1] == "Rode at 13:39" and ticket(tab)[2].starts_with("You waited 2 min")
  expect ticket(tab)[3..] == [moved] and not tab.is_visible(put_off)
  tab.click("New day")
  tab.click("Summer Saturday")
  tab.click("Pause")
  tab.click("Party of 2")
  tab.click("Take 10:15–10:30")
  expect ticket(tab)[1..] == ["10:15–10:30", enjoy] and tab.is_enabled(put_off)
}

test "without a press, the same party rides at 13:12" {
  tab = postponed_from_one(4, 0)
  finish_day(tab)
  expect ticket(tab)[1] == "Rode at 13:12" and ticket(tab).size == 3
}

test "the day's next party doesn't inherit a moved time" {
  tab = postponed_from_one(4, 1)
  skip(tab, 105)
  expect ticket(tab)[3] == moved
  tab.click("Stand in line")
  expect ticket(tab).size == 3
}

test "a time that's put off twice names the first one, and comes back after a reload" {
  tab = postponed_from_one(6, 2)
  tab.reload()
  expect ticket(tab) == ["The Kestrel · Admit 6", "14:00–14:15", enjoy, moved]
  finish_day(tab)
  expect ticket(tab)[..2] == ["The Kestrel · Admit 6", "Rode at 14:09"]
  expect ticket(tab)[2].contains("sat in rows 1 and 2.")
}

test "a time can't be put off past closing" {
  tab = postponed_from_one(4, 13)
  expect_refused(tab, "19:30–19:45", "A later time would be past closing.")
  finish_day(tab)
  expect ticket(tab)[1] == "Rode at 19:38"
}

test "only a stop in the new slot makes a moved pass valid all day, and then it stays so" {
  tab = postponed_from_one(4, 1)
  skip(tab, 60)
  tab.click("Sensor trip, 10 min")
  skip(tab, 15)
  expect ticket(tab)[1] == "13:30–13:45"
  skip(tab, 15)
  tab.click("Lift motor, 50 min")
  skip(tab, 15)
  expect_refused(tab, "Valid all day", "An all-day pass has no time to move.")
  expect ticket(tab)[2].starts_with("The ride was stopped in your 13:30–13:45 slot.")
  finish_day(tab)
  expect ticket(tab)[1] == "Rode at 15:08" and ticket(tab)[2].ends_with("You used an all-day pass.")
}

test "a return time from a clearing can be put off" {
  tab = open_paused()
  tab.click("Party of 6")
  tab.click("Stand in line")
  expect not tab.is_visible(put_off)
  clear_for_the_lift(tab)
  expect tab.is_visible(put_off)
  tab.click(put_off)
  expect ticket(tab)[1..] == [
    "15:00–15:15",
    enjoy,
    "Moved from 14:30–14:45",
    "You were sent out at 12:00, when the lines were cleared.",
  ]
  expect tab.texts(css(".totals .figure"))[5] == "390"
  finish_day(tab)
  expect ticket(tab)[..2] == ["The Kestrel · Admit 6", "Rode at 15:12"]
}

test "a time can't be put off while return times are paused" {
  tab = postponed_from_one(4, 0)
  tab.click("Hand out return times")
  expect_refused(tab, "13:00–13:15", "Return times are paused.")
  tab.click("Hand out return times")
  expect tab.is_enabled(put_off)
}

test "a time can't be put off into a repair, or into seats that its backlog needs" {
  tab = postponed_from_one(4, 0)
  tab.click("Lift motor, 50 min")
  expect_refused(tab, "13:00–13:15", "The later slot has no room for your party.")
  for _ in 0..3 { tab.click("Needs 15 min more") }
  expect_refused(tab, "13:00–13:15", "The repair runs into the later slot.")
  tab.click("Restart now")
  expect tab.is_enabled(put_off)
}

test "a time can't be put off into a slot that the crowd has filled" {
  tab = postponed_from_one(4, 0)
  skip(tab, 60)
  expect_refused(tab, "13:00–13:15", "The later slot has no room for your party.")
}

test "a ticket keeps its moved time and its sending out, through a reload and after the ride" {
  tab = postponed_from_one(4, 1)
  skip(tab, 75)
  tab.type("Walk-up minimum", "14")
  skip(tab, 30)
  expect ticket(tab)[1] == "97 ahead of you"
  tab.click("Sensor trip, 10 min")
  tab.click("Clear the lines")
  sent_out = "You were sent out at 13:45, when the lines were cleared."
  for _ in 0..2 {
    expect ticket(tab)[1..]
      == ["Valid all day", "Come back any time before 20:00.", moved, sent_out]
    tab.reload()
  }

  finish_day(tab)
  expect ticket(tab)[1..] == [
    "Rode at 15:22",
    "You waited 50 min, and sat in row 1. You used an all-day pass.",
    moved,
    sent_out,
  ]
}
