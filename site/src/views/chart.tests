import test_tabs { BrowserTab, css, open_tab, role, wait }
import ../helpers { clock_of, open_paused }

with test_tabs

fn tip_after(tab: BrowserTab, key: Str) -> Text {
  tab.press(key)
  wait(100ms)
  tab.texts(role(:tooltip)).join("")
}

test "the keyboard can read the figures behind both charts" {
  tab = open_paused()
  tab.focus("Take 13:00–13:15")
  expect tip_after(tab, "tab") == "10:00–10:15: 281 walked up, 19 rode single"
  expect tip_after(tab, "end") == "19:45–20:00: 120 kept for walk-ups, 150 free"
  expect tip_after(tab, "left") == "19:30–19:45: 120 kept for walk-ups, 150 free"
  expect tip_after(tab, "tab").starts_with("Joined from 10:00: told ")
  expect tip_after(tab, "right").starts_with("Joined from 10:05: told ")

  // Each chart is one stop for Tab, and keeps its place.
  expect tip_after(tab, "shift+tab").starts_with("19:30–19:45: ")
}

fn tips(tab: BrowserTab) -> List<Text> { tab.texts(role(:tooltip)) }

test "the figures under the pointer keep up with their bar as the day plays" {
  tab = open_tab("/")
  tab.set_frame_rate(10)
  tab.hover(css("#seats .band[x='180']"))
  wait(500ms)
  expect tips(tab)
    == ["13:00–13:15: 120 kept for walk-ups, 99 promised, 6 held for the backlog, 45 free"]
  wait(10s)
  expect clock_of(tab) == "12:10"
  expect tips(tab) == ["13:00–13:15: 120 kept for walk-ups, 140 promised, 10 held for the backlog"]
}

test "the figures that the keyboard is on keep up with their bar as the day plays" {
  tab = open_paused()
  tab.set_frame_rate(10)
  tab.click("Lift motor, 50 min")
  tab.click("Play")
  tab.focus("Take 14:00–14:15")
  for key in ["tab", "tab", "end"] { tab.press(key) }
  wait(10500ms)
  expect clock_of(tab) == "12:10"
  expect tips(tab) == ["Joined from 11:55: told 35 min, waited 13 so far"]
}

type Chart = seats | sign

// What can move the day on while the pointer or the focus stays where it is.
type Change = skip | play_or_pause | let_time_pass
type Changes = List<Change> where 1 <= it.size <= 4

test "whichever bar you stay on, its figures are in view and are those of the day as it stands" (
  chart: Chart,
  steps_back: u8,
  is_by_keyboard: Bool,
  changes: Changes,
) {
  set_time_limit(120s)
  tab = open_paused()
  tab.set_frame_rate(4)
  tab.click("Lift motor, 50 min")
  bars = tab.count(css("#{chart.name} .band"))
  back = Int(steps_back) % bars
  bar = css("#{chart.name}-band-{bars - 1 - back}")
  if is_by_keyboard {
    tab.press_in(css("#{chart.name}-band-0"), "end")
    for _ in 0..back { tab.press("left") }
  } else {
    tab.hover(bar)
  }

  for change in changes {
    match change {
      :skip => tab.press("s")
      :play_or_pause => tab.press("p")
      :let_time_pass => wait(2s)
    }

    wait(100ms)
    expect tips(tab) == [tab.name_of(bar)]
  }
}
