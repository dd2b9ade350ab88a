import test_tabs { BrowserTab, css, open_tab, role, wait }
import ../helpers { clock_of, open_paused, skip }

with test_tabs

fn tip_after(tab: BrowserTab, key: Str) -> Text {
  tab.press(key)
  wait(100ms)
  tab.texts(role(:tooltip)).join("")
}

test "the keyboard can read the figures behind both charts" {
  tab = open_paused()
  tab.focus("Take 13:00–13:15")
  expect tip_after(tab, "tab") == "10:00–10:15: 281 walked up, 19 rode single"
  expect tip_after(tab, "end") == "19:45–20:00: 120 kept for walk-ups, 150 free"
  expect tip_after(tab, "left") == "19:30–19:45: 120 kept for walk-ups, 150 free"
  expect tip_after(tab, "tab").starts_with("Joined from 10:00: told ")
  expect tip_after(tab, "right").starts_with("Joined from 10:05: told ")

  // Each chart is one stop for Tab, and keeps its place.
  expect tip_after(tab, "shift+tab").starts_with("19:30–19:45: ")
}

fn tips(tab: BrowserTab) -> List<Text> { tab.texts(role(:tooltip)) }

test "the figures under the pointer keep up with their bar as the day plays" {
  set_time_limit(120s)
  tab = open_tab("/")
  tab.set_frame_rate(10)
  tab.hover(css("#seats .band[x='180']"))
  wait(500ms)
  expect tips(tab)
    == ["13:00–13:15: 120 kept for walk-ups, 99 promised, 6 held for the backlog, 45 free"]
  wait(10s)
  expect clock_of(tab) == "12:10"
  expect tips(tab) == ["13:00–13:15: 120 kept for walk-ups, 140 promised, 10 held for the backlog"]
}

test "the figures that the keyboard is on keep up with their bar as the day plays" {
  set_time_limit(120s)
  tab = open_paused()
  tab.set_frame_rate(10)
  tab.click("Lift motor, 50 min")
  tab.click("Play")
  tab.focus("Take 14:00–14:15")
  for key in ["tab", "tab", "end"] { tab.press(key) }
  wait(10500ms)
  expect clock_of(tab) == "12:10"
  expect tips(tab) == ["Joined from 11:55: told 35 min, waited 13 so far"]
}

test "whichever bar you stay on, its figures are in view and are those of the day as it stands" {
  set_time_limit(120s)
  (chart, is_by_keyboard) = (each("seats", "sign"), each(false, true))
  tab = open_paused()
  tab.set_frame_rate(4)
  tab.click("Lift motor, 50 min")

  // The first and last bars, and one that the stop changes in each chart.
  index = each(0, if chart == "seats" { 8 } else { 20 }, tab.count(css("#{chart} .band")) - 1)
  bar = css("#{chart} .band:nth-of-type({index + 1})")
  if is_by_keyboard {
    tab.press_in(css("#{chart}-band-0"), "home")
    for _ in 0..index { tab.press("right") }
  } else {
    tab.hover(bar)
  }

  // Skips while paused, plays, skips while playing, and pauses.
  for key in ["s", "p", "s", "p"] {
    tab.press(key)
    for _ in 0..2 {
      wait(1s)
      expect tips(tab) == [tab.name_of(bar)]
    }
  }
}

test "the figures go at Escape, and when the pointer or the focus leaves" {
  (tab, bar) = (open_paused(), css("#seats-band-450"))
  figures: List<Text> = ["17:30–17:45: 120 kept for walk-ups, 150 free"]
  tab.hover(bar)
  wait(100ms)
  expect tips(tab) == figures
  expect tip_after(tab, "escape") == ""

  // A click gives the bar the focus, which doesn't keep them in view.
  tab.click(css("#seats-band-435"))
  tab.hover("Play")
  wait(100ms)
  expect tips(tab).is_empty()
  expect [tip_after(tab, "right")] == figures and tip_after(tab, "shift+tab") == ""
}

test "the pointer can move onto the figures, and they then go back to the keyboard's bar" {
  tab = open_paused()
  tab.press_in(css("#sign-band-0"), "end")
  for target in [css("#seats-band-450"), role(:tooltip)] {
    tab.hover(target)
    wait(100ms)
    expect tips(tab) == ["17:30–17:45: 120 kept for walk-ups, 150 free"]
  }

  tab.hover("Play")
  wait(100ms)
  expect tips(tab) == ["Joined from 11:55: told 35 min, waited 3 so far"]
}

test "a bar that a clearing takes away takes its figures with it" {
  tab = open_paused()
  tab.click("Lift motor, 50 min")
  tab.hover(css("#sign .band[x='115']"))
  wait(100ms)
  expect tips(tab).size == 1
  tab.press_in("Clear the lines", "enter")
  expect tips(tab).is_empty()
}

test "if a new day has fewer bars, Tab reaches the chart at its first" {
  tab = open_paused()
  tab.press_in(css("#sign-band-0"), "end")
  for label in ["New day", "Quiet Tuesday", "Pause"] { tab.click(label) }
  expect clock_of(tab) == "10:00"
  skip(tab, 15)
  tab.focus(css("#seats-band-0"))
  expect tip_after(tab, "tab") == "Joined from 10:00: told 5 min, waited 1"
}
