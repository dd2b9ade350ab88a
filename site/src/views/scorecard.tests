import test_tabs { BrowserTab, css }
import ../helpers { clear_for_the_lift, guests_of, mean, open_paused, play_a_breakdown, skip }

test "the totals match a count of the guests, one by one" with test_tabs {
  tab = open_paused()
  day = play_a_breakdown(tab)
  guests = guests_of(day)
  walk_ups = guests.filter(guest => guest.entry == :walk_up)
  returns = guests.filter(guest => guest.entry is :return_time | :all_day)
  singles = guests.filter(guest => guest.entry == :single)

  // The ride has run for 215 minutes, which is 4,300 seats.
  var expected: List<Text> = [
    guests.size.with_commas(),
    "{(F64(guests.size) / 43.0).to_fixed(0)}% of seats filled",
  ]
  for line in [walk_ups[..], returns[..], singles[..]] {
    expected.push("{mean(line, guest => guest.waited)} min")
    expected.push("average, {line.map(guest => guest.waited).max() else 0} at worst")
  }

  hours = (guests.sum(guest => guest.waited) + 30) / 60
  expect tab.texts(css(".totals dd"))
    == expected + [
      day.turned_away.with_commas(),
      "put off by the sign or a shut entrance",
      "0",
      "by clearing the lines",
      hours.with_commas(),
      "for all guests together",
    ]

  (told, waited) = (mean(walk_ups, guest => guest.told), mean(walk_ups, guest => guest.waited))
  expect tab.texts(css(".honesty p"))
    == ["On average, walk-up guests were told {told} min and waited {waited} min."]
  early = mean(walk_ups, guest => if guest.waited + 10 < guest.told { 100 } else { 0 })
  late = mean(walk_ups, guest => if guest.waited > guest.told { 100 } else { 0 })
  for (tone, percent) in [("shorter", early), ("fair", 100 - early - late), ("longer", late)] {
    expect tab.attribute(css(".shares .{tone}"), "style") == "width: {percent}%;"
  }

  expect tab.texts(css(".honesty li")) == [
    "{early}% boarded over 10 min early",
    "{100 - early - late}% found the sign fair",
    "{late}% waited longer than it said",
  ]
}

// Who has been sent out, how long they had stood, and the hours in line.
fn standing_in(tab: BrowserTab) -> List<Text> { tab.texts(css(".panel .totals dd"))[10..13].list() }

test "a clearing shows in its two totals, and leaves the others and the sign's score"
    with test_tabs {
  tab = open_paused()
  (totals, score) = (tab.texts(css(".totals dd")), tab.texts(css(".honesty")))
  expect totals[8] == "142" and standing_in(tab) == ["0", "by clearing the lines", "329"]
  clear_for_the_lift(tab)
  expect tab.texts(css(".totals dt"))[5..] == ["Sent out with a pass", "Hours in line"]
  expect standing_in(tab) == ["384", "stood 11 min on average", "402"]
  expect tab.texts(css(".totals dd"))[..10] == totals[..10] and tab.texts(css(".honesty")) == score
}

test "two clearings add up" with test_tabs {
  tab = open_paused()
  tab.click("Lift motor, 50 min")
  skip(tab, 15)
  for _ in 0..2 {
    tab.click("Hand out return times")
    tab.click("Clear the lines")
  }

  expect standing_in(tab) == ["432", "stood 24 min on average", "504"]
}

test "the closing report shows what clearing at noon saves" with test_tabs {
  (is_cleared, riders, sent_out, hours) =
    each((false, "11,311", "0", "4,031"), (true, "11,315", "384", "3,312"))
  tab = open_paused()
  tab.click("Lift motor, 50 min")
  if is_cleared { tab.click("Clear the lines") }
  tab.click("Run to close")
  figures = tab.texts(css("dialog .figure"))
  expect figures[0] == riders and figures[5..] == [sent_out, hours]
}

// How many totals are on each row.
fn rows_in(tab: BrowserTab, within: Str) -> List<Int> {
  var rows = Map<Text, Int>()
  for nth in 1..=7 {
    top = tab.bounding_box(css("{within} .totals > :nth-child({nth})")).y
    rows.get_or_insert(top.to_fixed(0), 0) += 1
  }

  rows.values()
}

test "no total is alone on its row on a laptop, in the panel or in the closing report"
    with test_tabs {
  set_time_limit(120s)
  tab = open_paused()
  tab.resize(1440, 800)
  expect rows_in(tab, ".panel") == [7]
  for width in [1024, 1200, 1280] {
    tab.resize(width, 800)
    expect rows_in(tab, ".panel") == [4, 3]
  }

  tab.click("Run to close")
  expect rows_in(tab, "dialog") == [4, 3]
}
