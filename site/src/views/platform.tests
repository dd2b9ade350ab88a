import test_tabs { css }
import ../helpers { later, noon, open_paused, skip }
import ../rules/party { Entry, headcount }

test "the train is drawn with each of its riders in a seat of their own" with test_tabs {
  tab = open_paused()
  var day = noon()
  for _ in 0..6 {
    last = day.departures.last() else panic("trains have left")
    expect tab.is_visible("{time_text(day.now - 1)} train · {last.train.riders()} of 20 seats")
    for entry in Entry.all {
      expect tab.count(css(".entry-{entry.name} > .rider"))
        == headcount(last.train.visits().filter(visit => visit.entry == entry))
    }

    for row in 0..5 {
      taken = last.train.seatings.sum(seating => seating.seats_in(row))
      for seat in 0..4 {
        drawn = tab.count(css(".rider[cx='{seat_x(seat)}'][cy='{row_y(row)}']"))
        expect drawn == if seat < taken { 1 } else { 0 }
      }
    }

    skip(tab, 15)
    day = later(day, 15)
  }
}
