import test_tabs { css }
import ./helpers { clock_of, open_paused, skip }

with test_tabs

test "a reload keeps the day, the settings and your ticket" {
  tab = open_paused()
  tab.type("Walk-up minimum", "11")
  tab.click("Stand in line")
  tab.click("Lift motor, 50 min")
  skip(tab, 30)
  tab.reload()
  expect clock_of(tab) == "12:30" and tab.is_visible("Reopens at 12:50")
  expect tab.value("Walk-up minimum") == "11"
  expect tab.texts(css(".ticket .headline")) == ["317 ahead of you"]
}
