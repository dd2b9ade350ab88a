import test_tabs { css }
import ../helpers { clear_for_the_lift, noon, open_paused, skip }

with test_tabs

test "a bar is the average wait of the walk-up guests who joined in its five minutes" {
  var guests = 0.0, waited = 0.0, told = 0.0
  for departure in noon().departures {
    for visit in departure.train.visits() {
      if visit.entry != :walk_up or visit.joined_at is not 60..=64 { continue }
      guests += F64(visit.party.size)
      waited += F64(visit.party.size * (departure.time - visit.joined_at))
      told += F64(visit.party.size * visit.posted)
    }
  }

  tab = open_paused()
  average = (waited / guests).to_fixed(0)
  expect tab.attribute(css(".waited[x='60']"), "height") == average
  expect tab.attribute(css("#sign .band[x='60']"), "aria-label")
    == "Joined from 11:00: told {(told / guests).to_fixed(0)} min, waited {average}"
  expect tab.attribute(css("path.posted"), "d") == step_line(noon().signs)
  expect tab.texts(css("#sign .y-axis span")) == ["60", "40", "20", "0"]
}

test "guests who are caught by a breakdown show as misled before they've ridden" {
  tab = open_paused()
  expect tab.count(css(".waiting .waited[x='115']")) == 1
  tab.click("Lift motor, 50 min")
  skip(tab, 45)
  expect tab.count(css(".over .waited[x='115']")) == 1
  expect tab.count(css(".within .waited[x='60']")) == 1
}

test "the sign's line has a gap for the minutes that the entrance was shut" {
  tab = open_paused()
  clear_for_the_lift(tab)
  skip(tab, 45)
  morning = step_line(noon().signs)
  expect tab.attribute(css("path.posted"), "d") == morning
  skip(tab, 15)
  expect (tab.attribute(css("path.posted"), "d") else "").starts_with("{morning}M170 ")

  // Those who were sent out have no part in the sign's score.
  expect tab.count(css(".waited[x='115']")) == 0
}
