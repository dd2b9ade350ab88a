import test_tabs { css }
import ./helpers { clock_of, is_in_view, open_paused }

with test_tabs

test "the page fits a phone, a tablet and a laptop" {
  set_time_limit(120s)
  tab = open_paused()
  for width in [340, 760, 1100] {
    tab.resize(width, 800)
    expect not tab.overflows_horizontally(css("html"))
  }
}

test "in any window, every dialog opens at its top, and a stray Enter starts no new day" {
  set_time_limit(120s)
  tab = open_paused()
  (width, height) = each((320, 400), (390, 660), (740, 360), (1280, 800))
  tab.resize(width, height)
  for (opener, heading) in [
    ("How it works", "You run the Kestrel"),
    ("New day", "Start a new day"),
    ("Run to close", "Summer Saturday: the lines were clear at 20:17"),
  ] {
    tab.click(opener)
    expect is_in_view(tab, css("dialog h2", text: heading))
    time = clock_of(tab)
    tab.press("enter")
    expect clock_of(tab) == time
    tab.press("escape")
  }
}

test "whatever has a tooltip can take the keyboard's focus" {
  tab = open_paused()
  expect tab.count(css("[data-tip], .band")) > 40
  expect tab.count(css(":is([data-tip], .band):not(button):not([tabindex])")) == 0
}

test "nothing that's pressed at random breaks the page" {
  set_time_limit(120s)
  tab = open_paused()
  tab.set_frame_rate(2)
  tab.run_random_steps(60)
}
