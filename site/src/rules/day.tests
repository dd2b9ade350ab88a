import ../helpers { later, noon }
import ./pass { all_day_seats }
import ./station { Merge }

const usual = Settings {}

test "no train leaves during a repair, and the ride then restarts by itself" {
  var day = later(Day(:busy), 3)
  day.stop(:sensor)
  day.stop(:lift)
  day = later(day, 12)
  expect day.departures.map(departure => departure.time) == [0, 1, 2, 13, 14]
}

test "a repair can run over, or end early" {
  var day = later(Day(:busy), 3)
  day.stop(:sensor)
  day.extend_stop(15)
  expect day.reopens_at() == 28
  day = later(day, 4)
  day.restart()
  day.restart()
  day.extend_stop(15)
  expect day.stops == [Stop { fault: :sensor, from: 3, until: 7 }]
}

test "a stop that's called off at once leaves no trace" {
  var day = later(Day(:busy), 20)
  day.stop(:lift)
  day.restart()
  expect day == later(Day(:busy), 20)
}

test "a breakdown pushes back the next return time, and its backlog is worked off" {
  var day = later(Day(:busy), 90)
  before = day.next_slot(2, usual) else panic("not sold out")
  day.stop(:lift)
  expect (day.next_slot(2, usual) else 0) >= before + 3
  day = later(day, 50)
  expect all_day_seats(day.book.passes) > 500
  day = later(day, 240)
  expect all_day_seats(day.book.passes) == 0
  expect day.lines.returning.all(visit => visit.entry == :return_time)
}

test "a pass that has run out holds back no slot" {
  day = later(Day(:busy), each(30, 45, 60))
  promises = day.book.passes.filter(pass => day.now < slot_end(pass.slot))
  earliest = capacity.plan(promises, day.outlook(usual)).find_where(slot => slot.free >= 4)
  expect earliest is some(slot) and day.next_slot(4, usual) == slot
}

fn told(day: Day, settings: Settings) -> Int {
  day.posted_wait(settings) else panic("the entrance is open")
}

test "a sign that repeats the last rider's wait doesn't see a breakdown" {
  settings = Settings { method: :last_rider }
  var day = later(Day(:busy), 60)
  (lagging, looking_ahead) = (told(day, settings), told(day, usual))
  day.stop(:lift)
  expect lagging > 5 and day.posted_wait(settings) == lagging
  expect told(day, usual) >= looking_ahead + 50
}

test "a sign that has frightened everyone off comes down once the line is empty" {
  settings = Settings { method: :last_rider }
  var day = later(Day(:busy), 60)
  day.stop(:lift)
  day.extend_stop(60)
  while not day.lines.walk_up.is_empty() { day.advance(settings) }
  expect day.is_open() and told(day, settings) > 95
  day.advance(settings)
  expect day.posted_wait(settings) == 5
}

test "each guest who came has a pass, is in a line, has ridden or walked away" {
  // No pass can lapse before 10:30, and it takes a safety margin to put anyone off so early.
  day = later(Day(:packed), 29, settings: Settings { safety_margin: 20 })
  var came = 0
  for now in 0..29 { came += day.crowd.arrivals(now).sum(arrival => arrival.size) }
  holding = day.book.passes.sum(pass => pass.party.size)
  in_line = headcount(day.lines.walk_up + day.lines.returning + day.lines.singles)
  ridden = day.departures.sum(departure => departure.train.riders())
  expect day.turned_away > 0 and came == holding + in_line + ridden + day.turned_away
}

test "a party of your own doesn't change who comes back for their slot, or when" {
  var joined = Day(:quiet)
  _ = joined.send_to_line(1, usual)
  alone = later(Day(:quiet), 30)
  joined = later(joined, 30)
  expect returns_of(alone).size > 20 and returns_of(joined) == returns_of(alone)
}

// When each party came to the return gate, and how large it was.
fn returns_of(day: Day) -> List<(Int, Int)> {
  visits = day.departures.flat_map(departure => departure.train.visits()) + day.lines.returning
  visits
    .filter(visit => visit.entry == :return_time)
    .map(visit => (visit.joined_at, Int(visit.party.size)))
    .sorted()
}

test "closed lines take nobody new" {
  day = later(Day(:busy), 40, settings: Settings { has_single_line: false, is_issuing: false })
  expect day.book.passes.is_empty() and day.lines.singles.is_empty()
  expect day.departures.all(
    departure => departure.train.visits().all(visit => visit.entry == :walk_up)
  )
}

// The walk-up seats on an average train, just after a repair, while both main lines are long.
fn walk_up_seats(settings: Settings) -> Int {
  var day = noon()
  day.stop(:lift)
  day = later(day, 50)
  day = later(day, 10, settings: Settings { minimum: 14 })
  earlier = day.departures.size
  day = later(day, 10, settings: settings)
  expect day.lines.walk_up.size > 4 and day.lines.returning.size > 4
  riders = day.departures[earlier..].flat_map(departure => departure.train.visits())
  headcount(riders.filter(visit => visit.entry == :walk_up)) / 10
}

test "the trains follow the minimum and the merge from the next minute on" {
  // A party can take the walk-up line past its minimum, and small ones fill the gaps.
  minimum = each(4, 8, 13)
  expect minimum <= walk_up_seats(Settings { minimum }) <= minimum + 2
  expect 9 <= walk_up_seats(Settings { minimum: 4, merge: :take_turns }) <= 11
  expect walk_up_seats(Settings { minimum: 4, merge: :longest_wait }) >= 14
}

test "the sign follows the minimum and the merge at once" {
  day = noon()
  signs = Merge.all.map(merge => told(day, Settings { merge }))
  expect signs[0] > signs[2] and signs[0] > told(day, Settings { minimum: 14 })
}

test "a slot sells out at the seats that the minimum leaves" {
  settings = Settings { minimum: each(4, 8, 14) }
  var day = Day(:busy)
  while day.next_slot(1, settings) == 1 { _ = day.send_for_slot(1, settings) }
  expect day.book.passes.size == 15 * (18 - settings.minimum)
}

test "the last rider's wait is that of the last walk-up party to board" {
  var day = later(Day(:busy), 50)
  for now in 50..70 {
    day.advance(usual)
    riders = day.departures[now].train.visits()
    last = riders.last_where(visit => visit.entry == :walk_up) else panic("there's a line")
    expect day.last_walk_up_wait == now - last.joined_at
  }
}

fn cleared_at_noon() -> Day {
  var day = noon()
  day.stop(:lift)
  day.clear_lines(usual)
  day
}

test "the lines can't be cleared while the ride runs, or once they've closed" {
  var day = later(Day(:busy), each(120, closing))
  if not day.is_open() { day.stop(:lift) }
  before = copy day
  day.clear_lines(usual)
  expect day.clearing(usual) is none and day == before and not day.lines.is_empty()
}

test "the entrances stay shut until the stop ends, however long it lasts" {
  var day = cleared_at_noon()
  minutes = each(20, 50, 65)
  if minutes == 65 { day.extend_stop(15) }
  day = later(day, minutes - 1)
  expect day.send_to_line(2, usual) is none
  day = later(day, 1)
  expect day.lines.walk_up.is_empty() and day.lines.singles.is_empty()
  expect day.signs[120..] == List.filled(minutes, none)
  if minutes == 20 { day.restart() }
  day.stop(:sensor)
  day = later(day, 1)
  expect day.signs.last() is some(some(_)) and not day.lines.walk_up.is_empty()
}

test "at a shut entrance even a party of one takes a near return time, or walks away" {
  var day = cleared_at_noon(), model = cleared_at_noon(), walked_away = 0
  day = later(day, 1)
  for arrival in Crowd.busy.arrivals(120) {
    if model.next_slot(arrival.size, usual) is some(slot)
        and slot * 15 - 120 <= arrival.slot_patience {
      _ = model.send_for_slot(arrival.size, usual)
    } else {
      walked_away += arrival.size
    }
  }

  expect day.turned_away == model.turned_away + walked_away
  expect day.book.passes.map(pass => (pass.party.size, pass.slot))
    == model.book.passes.map(pass => (pass.party.size, pass.slot))
  day = later(day, 14)
  expect day.book.passes.any(
    pass => pass.party.size == 1 and not pass.is_sent_out and pass.slot > 16
  )
}

test "a restart in the same minute takes no pass back, and its holders drift back as usual" {
  var day = cleared_at_noon()
  day.restart()
  expect day.book == cleared_at_noon().book and day.lines.is_empty() and not day.is_shut()
  day = later(day, 40)
  expect 0 < all_day_seats(day.book.passes) < 44
  day = later(day, 40)
  expect all_day_seats(day.book.passes) == 0
}

test "all who are sent out at noon ride, as return riders who wait from when they rejoined" {
  day = later(cleared_at_noon(), closing)
  sent_out = Set.of(day.sent_out.map(sent => sent.visit.party))
  rides = day.departures
    .flat_map(departure => departure.train.visits())
    .filter(visit => sent_out.has(visit.party))
  expect headcount(rides) == 384 and rides.any(visit => visit.party.id % 17 == 0)
  expect rides.all(visit => visit.entry is :return_time | :all_day and visit.joined_at >= 170)
}

test "a pass can be put off once its slot has begun, until a stopped minute makes it all-day" {
  var day = Day(:quiet)
  party = day.send_for_slot(2, usual) else panic("there's a slot")
  day = later(day, 16)
  day.stop(:sensor)
  is_too_late = each(false, true)
  if is_too_late { day = later(day, 1) }
  day.postpone(party, usual)
  day = later(day, 10)
  expect day.book.passes.filter(pass => pass.party == party)
    == [Pass { party, slot: if is_too_late { 1 } else { 3 }, is_all_day: is_too_late }]
  expect day.moved_from.has(party) != is_too_late
}
