import test_tabs { css }
import ../helpers { guests_of, mean, open_paused, play_a_breakdown }

test "the totals match a count of the guests, one by one" with test_tabs {
  tab = open_paused()
  day = play_a_breakdown(tab)
  guests = guests_of(day)
  walk_ups = guests.filter(guest => guest.entry == :walk_up)
  returns = guests.filter(guest => guest.entry is :return_time | :all_day)
  singles = guests.filter(guest => guest.entry == :single)

  // The ride has run for 215 minutes, which is 4,300 seats.
  var expected: List<Text> = [
    guests.size.with_commas(),
    "{(F64(guests.size) / 43.0).to_fixed(0)}% of seats filled",
  ]
  for line in [walk_ups[..], returns[..], singles[..]] {
    expected.push("{mean(line, guest => guest.waited)} min")
    expected.push("average, {line.map(guest => guest.waited).max() else 0} at worst")
  }

  expect tab.texts(css(".totals dd"))
    == expected + [day.turned_away.with_commas(), "put off by the sign"]

  (told, waited) = (mean(walk_ups, guest => guest.told), mean(walk_ups, guest => guest.waited))
  expect tab.texts(css(".honesty p"))
    == ["On average, walk-up guests were told {told} min and waited {waited} min."]
  early = mean(walk_ups, guest => if guest.waited + 10 < guest.told { 100 } else { 0 })
  late = mean(walk_ups, guest => if guest.waited > guest.told { 100 } else { 0 })
  for (tone, percent) in [("shorter", early), ("fair", 100 - early - late), ("longer", late)] {
    expect tab.attribute(css(".shares .{tone}"), "style") == "width: {percent}%;"
  }

  expect tab.texts(css(".honesty li")) == [
    "{early}% boarded over 10 min early",
    "{100 - early - late}% found the sign fair",
    "{late}% waited longer than it said",
  ]
}
