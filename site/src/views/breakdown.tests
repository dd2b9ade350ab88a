import test_tabs { css }
import ../helpers { noon, open_paused, skip }

with test_tabs

test "a stop adds its repair to the sign, and takes its seats out of the slots on offer" {
  tab = open_paused()
  tab.click("Lift motor, 50 min")
  expect tab.is_visible("Reopens at 12:50") and tab.is_disabled("Sensor trip, 10 min")

  // The sign said 35. From 12:50, the 705 guests with promises need 71 trains of 10 seats.
  expect tab.texts(css(".board strong")) == ["85 min", "14:00–14:15"]
}

test "a repair can run over, and then ends by itself" {
  tab = open_paused()
  expect tab.is_disabled("Needs 15 min more") and tab.is_disabled("Restart now")
  tab.click("Sensor trip, 10 min")
  tab.click("Needs 15 min more")
  skip(tab, 15)
  expect tab.is_visible("Reopens at 12:25")
  skip(tab, 15)
  expect tab.is_visible("Running")
}

test "a stop that's pressed by mistake can be taken back" {
  tab = open_paused()
  before = tab.screen()
  tab.click("Lift motor, 50 min")
  tab.click("Restart now")
  expect tab.screen() == before
}

test "the backlog is everyone whose slot the stop ran into, and they all ride" {
  missed = noon().book.passes.filter(pass => pass.slot is 8 | 9).sum(pass => pass.party.size)
  tab = open_paused()
  tab.click("Lift motor, 50 min")
  skip(tab, 30)
  tab.click("Restart now")
  expect tab.is_visible("Backlog: 0 of {missed} guests have ridden")
  skip(tab, 30)
  expect tab.has_text(css(".backlog"), " of {missed} guests")
  skip(tab, 120)
  expect tab.is_visible("Backlog: {missed} of {missed} guests have ridden")
}

test "a day that ends during a repair is closed, and isn't about to reopen" {
  tab = open_paused()
  tab.click("Hand out return times")
  tab.click("Open the single-rider line")
  tab.click("New day")
  tab.click("Quiet Tuesday")

  // The repair runs until 21:50, so the sign puts everyone off and the lines stay empty.
  tab.click("Lift motor, 50 min")
  for _ in 0..44 { tab.click("Needs 15 min more") }
  expect tab.texts(css(".notice")) == ["Lift motor · 710 min to go"]
  tab.click("Run to close")
  tab.click("Look back over the day")
  expect tab.texts(css(".status")) == ["Closed"] and tab.count(css(".notice")) == 0
  expect tab.is_disabled("Needs 15 min more") and tab.is_disabled("Restart now")
}
