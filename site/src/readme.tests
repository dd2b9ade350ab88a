// README.md's two things to try, step by step. The clock runs as the page opens, so each is tried
// after several delays.
import test_tabs { BrowserTab, css, open_tab, wait }
import ./helpers { clock_of, finish_day, skip, ticket }

with test_tabs

fn open_and_wait(delay: Duration) -> BrowserTab {
  tab = open_tab("/")
  tab.set_frame_rate(4)
  wait(delay)
  tab
}

// The minutes since midnight, from text that starts with a time such as 13:15.
fn minutes_in(text: Str) -> Int {
  (hours, minutes) = (text[..2].to_int(), text[3..5].to_int())
  (hours else panic("it's a time")) * 60 + (minutes else panic("it's a time"))
}

test "a higher minimum costs what README.md says" {
  set_time_limit(120s)
  tab = open_and_wait(each(0s, 20s))
  tab.click("Run to close")
  expect tab.is_visible("Summer Saturday: the lines were clear at 20:17")
  tab.click("Look back over the day")
  tab.type("Walk-up minimum", "14")
  for label in ["New day", "Summer Saturday"] { tab.click(label) }
  wait(2s)
  tab.click("Run to close")
  expect tab.is_visible("Summer Saturday: the lines were clear at 20:13")
  for label in ["Look back over the day", "Past days"] { tab.click(label) }
  expect tab.texts(css("tbody td:nth-child(5)")) == ["12,199", "12,305"]
  expect tab.texts(css("tbody td:nth-child(10)")) == ["4,699", "3,499"]
}

test "a return time is missed as README.md says" {
  set_time_limit(120s)
  tab = open_and_wait(each(0s, 7500ms, 59500ms))
  tab.click("Pause")
  tab.click(css(".ways-in button:last-child"))
  while minutes_in(ticket(tab)[1]) - minutes_in(clock_of(tab)) > 15 { skip(tab, 15) }
  tab.click("Lift motor, 50 min")
  skip(tab, 30)
  expect ticket(tab)[1] == "Valid all day"
  finish_day(tab)
  expect ticket(tab)[1].starts_with("Rode at ")
  expect ticket(tab)[2].ends_with("You used an all-day pass.")
}
