import test_tabs { BrowserTab, css, wait }
import ../helpers { clear_for_the_lift, open_paused, skip }

with test_tabs

fn ticket(tab: BrowserTab) -> List<Text> { tab.texts(css(".ticket p")) }

test "a party in the walk-up line is ringed, and is told how its wait compared with the sign" {
  tab = open_paused()
  tab.click("Party of 6")
  tab.double_click("Stand in line")
  expect ticket(tab)
    == ["The Kestrel · Admit 6", "317 ahead of you", "In line since 12:00. The sign said 35 min."]
  expect tab.count(css("#walk-up .ring")) == 1 and tab.is_visible("323 guests")
  skip(tab, 45)
  minutes = ticket(tab)[1].strip_prefix("Rode at 12:")?.to_int() else panic("it has ridden")
  expect ticket(tab)[2].starts_with("You waited {minutes} min, and sat in rows ")
  expect tab.is_enabled("Stand in line")
}

test "the first party of the day gets the front rows" {
  tab = open_paused()
  tab.click("New day")
  tab.click("Quiet Tuesday")
  tab.click("Party of 5")
  tab.click("Stand in line")
  wait(1500ms)
  expect ticket(tab)[1..]
    == ["Rode at 10:00", "You waited 0 min, and sat in rows 1 and 2. The sign said 5 min."]
  expect tab.count(css(".yours .rider")) == 5
}

test "a party gets the slot that its button named, and rides on it" {
  tab = open_paused()
  tab.click("Take 13:00–13:15")
  expect ticket(tab)[1] == "13:00–13:15" and tab.is_disabled("Stand in line")
  skip(tab, 90)
  expect ticket(tab)[1].starts_with("Rode at 13:")
  expect ticket(tab)[2].ends_with("You came at your return time.")
}

test "a slot that's lost to a breakdown is still good hours later" {
  tab = open_paused()
  tab.click("Take 13:00–13:15")
  skip(tab, 60)
  tab.click("Lift motor, 50 min")
  for _ in 0..8 { tab.click("Needs 15 min more") }
  skip(tab, 165)
  expect ticket(tab)[1] == "Valid all day"
  skip(tab, 120)
  expect ticket(tab)[1].starts_with("Rode at ")
    and ticket(tab)[2].ends_with("You used an all-day pass.")
}

test "there's no slot to take while return times are paused, and no way in after closing" {
  tab = open_paused()
  tab.click("Hand out return times")
  expect tab.is_disabled("No return times") and tab.is_enabled("Stand in line")
  skip(tab, 480)
  expect tab.is_disabled("Stand in line")
}

test "a party of your own gets no slot out of a raised minimum" {
  tab = open_paused()
  tab.type("Walk-up minimum", "14")
  tab.click("Take 14:45–15:00")
  expect ticket(tab)[1] == "14:45–15:00"
}

test "a party of your own is told what the sign says under the chosen settings" {
  tab = open_paused()
  tab.type("Walk-up minimum", "14")
  tab.type("Safety margin", "20")
  tab.click("Stand in line")
  expect ticket(tab)[2] == "In line since 12:00. The sign said 45 min."
}

test "a party that's sent out is told when, and what it holds, and rides together" {
  sent_out = "You were sent out at 12:00, when the lines were cleared."
  tab = open_paused()
  tab.click("Party of 6")
  tab.click("Stand in line")
  clear_for_the_lift(tab)
  expect ticket(tab)[1..] == ["14:30–14:45", "Enjoy the park, and come back then.", sent_out]
  skip(tab, 150)
  tab.click("Sensor trip, 10 min")
  skip(tab, 15)
  expect ticket(tab)[1..] == ["Valid all day", "Come back any time before 20:00.", sent_out]
  skip(tab, 60)
  expect ticket(tab)[0] == "The Kestrel · Admit 6" and ticket(tab)[1].starts_with("Rode at 15:")
  expect ticket(tab)[2].contains("sat in rows ") and ticket(tab)[3] == sent_out

  // The next party has a clean ticket.
  tab.click("Stand in line")
  expect ticket(tab).size == 3
}

test "a party that's sent out again, from the return line, is told the later time" {
  tab = open_paused()
  tab.click("Stand in line")
  clear_for_the_lift(tab)
  skip(tab, 150)
  tab.click("Sensor trip, 10 min")
  tab.click("Longest wait")
  tab.type("Walk-up minimum", "14")
  skip(tab, 60)
  expect ticket(tab)[1].ends_with(" ahead of you")
  clear_for_the_lift(tab)
  expect ticket(tab)[1..] == [
    "Valid all day",
    "Come back any time before 20:00.",
    "You were sent out at 15:30, when the lines were cleared.",
  ]
}
