import test_tabs { css, open_tab, wait }
import ../helpers { clock_of }

with test_tabs

test "the keys do what the guide says" {
  tab = open_tab("/")
  tab.press("p")
  wait(2s)
  tab.press("s")
  expect clock_of(tab) == "12:15"
  tab.press("?")
  expect tab.is_visible("You run the Kestrel") and tab.is_visible("Clearing the lines")
  expect tab.has_text(css("dialog"), "Half an hour later")
}

test "the day waits while someone reads a dialog" {
  tab = open_tab("/")
  tab.click(each("How it works", "New day"))
  wait(30s)
  tab.press("escape")
  wait(1500ms)
  expect clock_of(tab) == "12:01"
}
