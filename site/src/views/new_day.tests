import test_tabs { css, role }
import ../helpers { clock_of, is_in_view, open_paused }

with test_tabs

test "a new day starts empty, and keeps only the settings" {
  tab = open_paused()
  tab.type("Walk-up minimum", "11")
  tab.click("Stand in line")
  tab.click("Lift motor, 50 min")
  tab.click("New day")
  tab.click("Holiday crush")
  expect clock_of(tab) == "10:00" and tab.is_visible("Ride return times · Holiday crush")
  expect tab.is_visible("Running")
    and tab.is_visible("Pause")
    and tab.is_visible("No train has left yet")
  expect tab.count(css(".ticket")) == 0 and tab.count(role(:dialog)) == 0
  expect tab.texts(css(".figure")) == ["0", "–", "–", "–", "0", "0", "0"]
  expect tab.texts(css(".totals dd"))[1] == "no train has left yet"
  expect tab.value("Walk-up minimum") == "11"
}

test "backing out of a new day leaves this one alone" {
  tab = open_paused()
  tab.click("New day")
  tab.press("escape")
  expect clock_of(tab) == "12:00" and tab.count(role(:dialog)) == 0
}

test "each day ends with a report" {
  tab = open_paused()
  tab.click("Run to close")
  expect tab.is_visible("Summer Saturday: the lines were clear at 20:17")
  tab.click("Look back over the day")
  tab.click("New day")
  tab.click("Quiet Tuesday")
  tab.click("Run to close")
  expect tab.is_visible("Quiet Tuesday: the lines were clear at 20:00")
  tab.click("Holiday crush")
  expect clock_of(tab) == "10:00" and tab.count(role(:dialog)) == 0
}

test "on a phone, the closing report opens at its heading and its first totals" {
  tab = open_paused()
  tab.resize(390, 660)
  tab.click("Run to close")
  expect is_in_view(tab, css("dialog h2", text: "Summer Saturday: the lines were clear at 20:17"))
  expect is_in_view(tab, css("dialog dt", text: "Riders"))
}
