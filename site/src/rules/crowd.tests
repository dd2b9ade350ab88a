import ./party { Party }

test "an hour brings about as many parties as the crowd says" {
  crowd = each(Crowd.all)
  var parties = 0
  for now in 180..240 { parties += crowd.arrivals(now).size }
  expect (parties - crowd.parties_an_hour).abs() < crowd.parties_an_hour / 10
}

test "nobody arrives once the lines have closed" {
  expect not Crowd.packed.arrivals(closing - 1).is_empty()
  expect Crowd.packed.arrivals(closing).is_empty()
}

test "your own party never forgets its slot" (id: i32) {
  expect has_come_back(Pass { party: Party { id, size: 2, is_yours: true }, slot: 1 }, 29, 0)
}

test "a party that was sent out keeps its habits, but never forgets" {
  (id, now) = (each(1..=34), each(15..30))
  pass = Pass { party: Party { id, size: 2 }, slot: 1 }
  has_come = has_come_back(Pass { ..pass, is_sent_out: true }, now, 0)
  if id % 17 == 0 {
    expect not has_come_back(pass, now, 0) and (has_come or now < 29)
  } else {
    expect has_come == has_come_back(pass, now, 0)
  }
}

test "a party with an all-day pass waits for the repair, but not past closing" (id: i32) {
  pass = Pass { party: Party { id, size: 2 }, slot: 1, is_all_day: true }
  expect not has_come_back(pass, 99, 100) and has_come_back(pass, 179, 100)
  expect has_come_back(pass, closing - 1, closing + 30)
}
