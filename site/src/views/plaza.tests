import test_tabs { css }
import ../helpers { later, noon, open_paused, skip }
import ../rules/party { headcount }
import ../rules/settings { Settings }

with test_tabs

test "each line draws and counts every guest who's in it" {
  tab = open_paused()
  skip(tab, 15)
  lines = later(noon(), 15).lines
  counts = [lines.walk_up, lines.returning, lines.singles].map(line => headcount(line))
  expect tab.texts(css(".headcount")) == counts.map(count => "{count} guests")
  expect tab.count(css("#walk-up .guest")) == counts[0]
  expect tab.count(css("#returns .guest")) == counts[1] + counts[2]
}

test "a line that outgrows its lanes says how many guests aren't drawn" {
  tab = open_paused()
  tab.click("Last rider's wait")
  tab.click("Lift motor, 50 min")
  skip(tab, 45)
  var day = noon()
  day.stop(:lift)
  total = headcount(later(day, 45, settings: Settings { method: :last_rider }).lines.walk_up)
  unseen = total - tab.count(css("#walk-up .guest"))
  expect tab.is_visible("{total.with_commas()} guests, {unseen} of them out on the midway")
}

test "the boards show what the next guests are told and given" {
  tab = open_paused()
  next = later(noon(), 1)
  newest = noon().book.passes.last() else panic("there are passes")
  issued = next.book.passes.first_where(pass => pass.party.id > newest.party.id)
    else panic("one is issued")
  posted = next.signs[120] else panic("the entrance is open")
  expect tab.texts(css(".board strong")) == ["{posted} min", slot_text(issued.slot)]
  tab.click("Run to close")
  expect tab.texts(css(".board strong")) == ["Closed", "Closed"]
}
