import test_tabs { open_tab, wait }
import ../helpers { clock_of, open_paused }

with test_tabs

test "the day plays by itself, a minute each second, until it's paused" {
  tab = open_tab("/")
  wait(3500ms)
  tab.click("Pause")
  wait(10s)
  expect clock_of(tab) == "12:03"
}

test "a faster speed runs that many minutes each second" {
  tab = open_paused()
  tab.click("4×")
  tab.click("Play")
  wait(2100ms)
  expect clock_of(tab) == "12:08"
}

test "the clock can skip ahead, and stops once the last guest has ridden" {
  tab = open_paused()
  tab.click("Skip 15 min")
  expect clock_of(tab) == "12:15"
  tab.click("Run to close")
  expect clock_of(tab) == "20:17"
  expect tab.is_disabled("Play") and tab.is_disabled("Skip 15 min")
}
