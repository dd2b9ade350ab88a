import test_tabs { css }
import ../helpers { guests_of, mean, open_paused, play_a_breakdown }

test "an hour's row is about the guests who joined a line in it" with test_tabs {
  tab = open_paused()
  guests = guests_of(play_a_breakdown(tab)).filter(guest => guest.joined_at is 60..=119)
  walk_ups = guests.filter(guest => guest.entry == :walk_up)
  figures = [
    guests.size,
    mean(walk_ups, guest => guest.told),
    mean(walk_ups, guest => guest.waited),
    walk_ups.map(guest => guest.waited).max() else 0,
    mean(walk_ups, guest => if guest.told - guest.waited is 0..=10 { 100 } else { 0 }),
    mean(guests.filter(guest => guest.entry == :return_time), guest => guest.waited),
  ]

  expect tab.texts(css("tbody td:first-child")) == ["10:00", "11:00", "12:00", "13:00"]
  expect tab.texts(css("tbody td"))[8..14] == figures.map(figure => figure.with_commas())
}
