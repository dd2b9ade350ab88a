import ./party { Party, Visit }
import ./train { Train }

fn walk_up(guests: PartySize, minutes: Int, posted: Int, joined_at: Int = 0) -> Wait {
  Wait { guests, entry: :walk_up, joined_at, minutes, posted }
}

test "a wait runs from joining the line to the train's leaving" {
  var train = Train()
  train.seat(Visit { party: Party { id: 1, size: 3 }, entry: :walk_up, joined_at: 12, posted: 25 })
  departures = [Departure { time: 39, train: Train() }, Departure { time: 40, train }]
  expect waits_of(departures) == [walk_up(3, 28, 25, joined_at: 12)]
  expect percent_filled(departures) == 8
}

test "a sign is fair from ten minutes under up to exactly what it said" {
  verdicts = [19, 20, 30, 31].map(minutes => walk_up(2, minutes, 30).verdict())
  expect verdicts == [:shorter, :fair, :fair, :longer]
}

test "a tally weighs each party by its size" {
  waits = [walk_up(6, 10, 15), walk_up(1, 50, 20), walk_up(3, 5, 40)]
  expect tally(waits)
    == Tally { guests: 10, waited: 13, posted: 23, longest: 50, longer: 10, fair: 60, shorter: 30 }
}

test "there are no figures before anyone has ridden" {
  expect tally([]) is none and percent_filled([]) is none
}

test "a wait belongs to the period that it began in, and its seats to the slot that it ended in" {
  waits = [
    walk_up(2, 20, 0, joined_at: 59),
    walk_up(3, 1, 0, joined_at: 60),
    walk_up(4, 1, 0, joined_at: 599),
  ]
  expect by_period(waits, 60).map(hour => guests_in(hour)) == [2, 3, 0, 0, 0, 0, 0, 0, 0, 4]
  expect boarded_by_slot(waits, :walk_up)[3..7] == [0, 3, 2, 0]
  expect boarded_by_slot(waits, :walk_up).sum() == 5 and boarded_by_slot(waits, :single).sum() == 0
}

test "a party that's sent out counts each time, and its standing is added to the riders'" {
  party = Party { id: 1, size: 3 }
  sent_out = [
    SentOut { time: 30, visit: Visit { party, entry: :walk_up, joined_at: 10 } },
    SentOut { time: 95, visit: Visit { party, entry: :return_time, joined_at: 90 } },
    SentOut {
      time: 95,
      visit: Visit { party: Party { id: 2, size: 1 }, entry: :single, joined_at: 95 },
    },
  ]

  // They stood for 75 minutes between them, so 15 more make an hour and a half.
  expect tally_standing([walk_up(3, 5, 0)], sent_out)
    == Standing { sent_out: 7, stood: 11, hours: 2 }
  expect tally_standing([walk_up(2, 7, 0)], sent_out).hours == 1
  expect tally_standing([], []) == Standing { sent_out: 0, stood: none, hours: 0 }
}
