import ../helpers { later, noon }
import ./pass { all_day_seats }
import ./station { Merge }

const usual = Settings {}

test "no train leaves during a repair, and the ride then restarts by itself" {
  var day = later(Day(:busy), 3)
  day.stop(:sensor)
  day.stop(:lift)
  day = later(day, 12)
  expect day.departures.map(departure => departure.time) == [0, 1, 2, 13, 14]
}

test "a repair can run over, or end early" {
  var day = later(Day(:busy), 3)
  day.stop(:sensor)
  day.extend_stop(15)
  expect day.reopens_at() == 28
  day = later(day, 4)
  day.restart()
  day.restart()
  day.extend_stop(15)
  expect day.stops == [Stop { fault: :sensor, from: 3, until: 7 }]
}

test "a stop that's called off at once leaves no trace" {
  var day = later(Day(:busy), 20)
  day.stop(:lift)
  day.restart()
  expect day == later(Day(:busy), 20)
}

test "a breakdown pushes back the next return time, and its backlog is worked off" {
  var day = later(Day(:busy), 90)
  before = day.next_slot(2, usual) else panic("not sold out")
  day.stop(:lift)
  expect (day.next_slot(2, usual) else 0) >= before + 3
  day = later(day, 50)
  expect all_day_seats(day.book.passes) > 500
  day = later(day, 240)
  expect all_day_seats(day.book.passes) == 0
  expect day.lines.returning.all(visit => visit.entry == :return_time)
}

test "a pass that has run out holds back no slot" {
  day = later(Day(:busy), each(30, 45, 60))
  promises = day.book.passes.filter(pass => day.now < slot_end(pass.slot))
  earliest = capacity.plan(promises, day.outlook(usual)).find_where(slot => slot.free >= 4)
  expect earliest is some(slot) and day.next_slot(4, usual) == slot
}

fn told(day: Day, settings: Settings) -> Int {
  day.posted_wait(settings) else panic("the entrance is open")
}

test "a sign that repeats the last rider's wait doesn't see a breakdown" {
  settings = Settings { method: :last_rider }
  var day = later(Day(:busy), 60)
  (lagging, looking_ahead) = (told(day, settings), told(day, usual))
  day.stop(:lift)
  expect lagging > 5 and day.posted_wait(settings) == lagging
  expect told(day, usual) >= looking_ahead + 50
}

test "a sign that has frightened everyone off comes down once the line is empty" {
  settings = Settings { method: :last_rider }
  var day = later(Day(:busy), 60)
  day.stop(:lift)
  day.extend_stop(60)
  while not day.lines.walk_up.is_empty() { day.advance(settings) }
  expect day.is_open() and told(day, settings) > 95
  day.advance(settings)
  expect day.posted_wait(settings) == 5
}

test "each guest who came has a pass, is in a line, has ridden or walked away" {
  // No pass can lapse before 10:30, and it takes a padded sign to put anyone off so early.
  day = later(Day(:packed), 29, settings: Settings { padding: 20 })
  var came = 0
  for now in 0..29 { came += day.crowd.arrivals(now).sum(arrival => arrival.size) }
  holding = day.book.passes.sum(pass => pass.party.size)
  in_line = headcount(day.lines.walk_up + day.lines.returning + day.lines.singles)
  ridden = day.departures.sum(departure => departure.train.riders())
  expect day.turned_away > 0 and came == holding + in_line + ridden + day.turned_away
}

test "a party of your own doesn't change who comes back for their slot, or when" {
  var joined = Day(:quiet)
  _ = joined.send_to_line(1, usual)
  alone = later(Day(:quiet), 30)
  joined = later(joined, 30)
  expect returns_of(alone).size > 20 and returns_of(joined) == returns_of(alone)
}

// When each party came to the return gate, and how large it was.
fn returns_of(day: Day) -> List<(Int, Int)> {
  visits = day.departures.flat_map(departure => departure.train.visits()) + day.lines.returning
  visits
    .filter(visit => visit.entry == :return_time)
    .map(visit => (visit.joined_at, Int(visit.party.size)))
    .sorted()
}

test "closed lines take nobody new" {
  day = later(Day(:busy), 40, settings: Settings { has_single_line: false, is_issuing: false })
  expect day.book.passes.is_empty() and day.lines.singles.is_empty()
  expect day.departures.all(
    departure => departure.train.visits().all(visit => visit.entry == :walk_up)
  )
}

// The walk-up seats on an average train, just after a repair, while both main lines are long.
fn walk_up_seats(settings: Settings) -> Int {
  var day = noon()
  day.stop(:lift)
  day = later(day, 50)
  day = later(day, 10, settings: Settings { share: 14 })
  earlier = day.departures.size
  day = later(day, 10, settings: settings)
  expect day.lines.walk_up.size > 4 and day.lines.returning.size > 4
  riders = day.departures[earlier..].flat_map(departure => departure.train.visits())
  headcount(riders.filter(visit => visit.entry == :walk_up)) / 10
}

test "the trains follow the minimum and the merge from the next minute on" {
  // A party can take the walk-up line past its minimum, and small ones fill the gaps.
  share = each(4, 8, 13)
  expect share <= walk_up_seats(Settings { share }) <= share + 2
  expect 9 <= walk_up_seats(Settings { share: 4, merge: :take_turns }) <= 11
  expect walk_up_seats(Settings { share: 4, merge: :longest_wait }) >= 14
}

test "the sign follows the minimum and the merge at once" {
  day = noon()
  signs = Merge.all.map(merge => told(day, Settings { merge }))
  expect signs[0] > signs[2] and signs[0] > told(day, Settings { share: 14 })
}

test "a slot sells out at the seats that the minimum leaves" {
  settings = Settings { share: each(4, 8, 14) }
  var day = Day(:busy)
  while day.next_slot(1, settings) == 1 { _ = day.send_for_slot(1, settings) }
  expect day.book.passes.size == 15 * (18 - settings.share)
}

test "the last rider's wait is that of the last walk-up party to board" {
  var day = later(Day(:busy), 50)
  for now in 50..70 {
    day.advance(usual)
    riders = day.departures[now].train.visits()
    last = riders.last_where(visit => visit.entry == :walk_up) else panic("there's a line")
    expect day.last_walk_up_wait == now - last.joined_at
  }
}

fn cleared_at_noon() -> Day {
  var day = noon()
  day.stop(:lift)
  day.clear_lines(usual)
  day
}

test "the lines can't be cleared while the ride runs, or once they've closed" {
  var day = later(Day(:busy), each(120, closing))
  if not day.is_open() { day.stop(:lift) }
  before = copy day
  day.clear_lines(usual)
  expect day.clearing(usual) is none and day == before and not day.lines.is_empty()
}

test "the entrances stay shut until the stop ends, however long it lasts" {
  var day = cleared_at_noon()
  minutes = each(20, 50, 65)
  if minutes == 65 { day.extend_stop(15) }
  day = later(day, minutes - 1)
  expect day.send_to_line(2, usual) is none
  day = later(day, 1)
  expect day.lines.walk_up.is_empty() and day.lines.singles.is_empty()
  expect day.signs[120..] == List.filled(minutes, none)
  if minutes == 20 { day.restart() }
  day.stop(:sensor)
  day = later(day, 1)
  expect day.signs.last() is some(some(_)) and not day.lines.walk_up.is_empty()
}

test "at a shut entrance even a party of one takes a near return time, or walks away" {
  var day = cleared_at_noon(), model = cleared_at_noon(), walked_away = 0
  day = later(day, 1)
  for arrival in Crowd.busy.arrivals(120) {
    if model.next_slot(arrival.size, usual) is some(slot)
        and slot * 15 - 120 <= arrival.slot_patience {
      _ = model.send_for_slot(arrival.size, usual)
    } else {
      walked_away += arrival.size
    }
  }

  expect day.turned_away == model.turned_away + walked_away
  expect day.book.passes.map(pass => (pass.party.size, pass.slot))
    == model.book.passes.map(pass => (pass.party.size, pass.slot))
  day = later(day, 14)
  expect day.book.passes.any(
    pass => pass.party.size == 1 and not pass.is_sent_out and pass.slot > 16
  )
}

test "a restart in the same minute takes no pass back, and its holders drift back as usual" {
  var day = cleared_at_noon()
  day.restart()
  expect day.book == cleared_at_noon().book and day.lines.is_empty() and not day.is_shut()
  day = later(day, 40)
  expect 0 < all_day_seats(day.book.passes) < 44
  day = later(day, 40)
  expect all_day_seats(day.book.passes) == 0
}

test "a pass can be put off once its slot has begun, until a stopped minute makes it all-day" {
  var day = Day(:quiet)
  party = day.send_for_slot(2, usual) else panic("there's a slot")
  day = later(day, 16)
  day.stop(:sensor)
  is_too_late = each(false, true)
  if is_too_late { day = later(day, 1) }
  day.postpone(party, usual)
  day = later(day, 10)
  expect day.book.passes.filter(pass => pass.party == party)
    == [Pass { party, slot: if is_too_late { 1 } else { 3 }, is_all_day: is_too_late }]
  expect day.moved_from.has(party) != is_too_late
}

type Move =
  | wait(u8)
  | stop(Fault)
  | extend
  | restart
  | clear
  | choose(Settings)
  | stand(PartySize)
  | take_slot(PartySize)
  | postpone

// What someone who watched the ride all day would have noted. `owed` has each party that stood in
// a line or had its slot broken into, `sent_from_returns` has those that were sent out of the
// return line, and `guests` counts all who came.
data Notes {
  owed: Set<Party> = Set(),
  slots: Map<Party, Slot> = Map(),
  broken_slots: Set<Int> = Set(),
  sent_from_returns: Set<Party> = Set(),
  guests: Int = 0,
}

fn Notes.look_at(edit self, day: Day) {
  for pass in day.book.passes {
    expect @slots.get_or_insert(pass.party, pass.slot) == pass.slot
  }

  for line in [day.lines.walk_up[..], day.lines.returning[..], day.lines.singles[..]] {
    for at, visit in line {
      @owed.add(visit.party)

      // Nobody stands ahead of a party that came earlier.
      expect at == 0 or line[at - 1].joined_at <= visit.joined_at
    }
  }
}

fn run_watched(edit day: Day, settings: Settings, edit notes: Notes) {
  notes.guests += day.crowd.arrivals(day.now).sum(arrival => arrival.size)
  if day.is_stopped() {
    notes.broken_slots.add(day.now / 15)
    for pass in day.book.passes {
      if pass.slot == day.now / 15 { notes.owed.add(pass.party) }
    }
  }

  day.advance(settings)
  notes.look_at(day)
}

// The return times that the kiosk gives these parties in turn, or none if it refuses any of them.
fn slow_offers(take day: Day, visits: [Visit], settings: Settings) -> List<(Party, Slot?)>? {
  var offers = List<(Party, Slot?)>()
  for visit in visits {
    offers.push((visit.party, try day.next_slot(visit.party.size, settings)))
    _ = day.send_for_slot(visit.party.size, settings)
  }

  offers
}

// Clears the lines as README.md words it, by letting one more party stay until the kiosk has a
// time for all the rest. Returns the passes that are given out, and the lines that are left.
fn slow_clearing(day: Day, settings: Settings) -> (List<(Party, Slot?)>, Lines) {
  var given = List<(Party, Slot?)>(), untried = copy day.lines, order = List<Visit>()
  for visit in untried.returning { given.push((visit.party, none)) }
  while not (untried.walk_up.is_empty() and untried.singles.is_empty()) {
    is_walk_up = untried.singles.is_empty()
      or untried.walk_up.first() is some(front) and front.joined_at <= untried.singles[0].joined_at
    order.push(if is_walk_up { untried.walk_up.remove(0) } else { untried.singles.remove(0) })
  }

  // To save time, the kiosk isn't asked for more seats than the rest of the day has.
  seats = max(0, 600 - day.reopens_at()) * (18 - settings.share)
    - day.book.passes.sum(pass => pass.party.size)
  var left = Lines {}
  for at, visit in order {
    // The return line stays where it is, since it holds as many seats as its passes would.
    if headcount(order[at..]) <= seats and slow_offers(day, order[at..], settings) is some(offers) {
      return (given + offers, left)
    }

    if visit.entry == :walk_up { left.walk_up.push(visit) } else { left.singles.push(visit) }
  }

  (given, left)
}

fn clear_watched(edit day: Day, settings: Settings, edit notes: Notes) {
  before = copy day
  day.clear_lines(settings)
  if not before.is_stopped() or before.now >= 600 {
    expect day == before
    return
  }

  held = before.book.passes.size
  given = day.book.passes[held..].map(
    pass => (pass.party, if pass.is_all_day { none } else { some(pass.slot) })
  )
  expect day.book.passes[..held] == before.book.passes
  expect (given, day.lines) == slow_clearing(before, settings)
  for visit in before.lines.returning {
    notes.sent_from_returns.add(visit.party)
    notes.slots[visit.party] = day.now / 15
  }
}

// The seats that a slot has free, counted a train at a time: it can take as many as the tightest
// run of slots that ends with it, and no more than the whole day has left.
fn slow_room(day: Day, passes: [Pass], slot: Int, settings: Settings) -> Int {
  var spare = List.filled(40, 0)
  for minute in max(day.now, day.reopens_at())..600 { spare[minute / 15] += 18 - settings.share }
  spare[0] -= headcount(day.lines.returning)
  for pass in passes {
    spare[if pass.is_all_day { 0 } else { pass.slot }] -= pass.party.size
  }

  var room = spare.sum()
  for first in 0..=slot { room = min(room, spare[first..slot + 1].sum()) }
  room
}

// Presses "Half an hour later" for each party of the visitor's own, as README.md words it.
fn postpone_watched(edit day: Day, settings: Settings, edit notes: Notes) {
  for party in (notes.slots.keys() + day.lines.walk_up.map(visit => visit.party)) {
    if not party.is_yours { continue }
    before = copy day
    day.postpone(party, settings)
    others = before.book.passes.filter(pass => pass.party != party)
    if before.book.passes.first_where(pass => pass.party == party) is some(pass)
        and not pass.is_all_day
        and pass.slot * 15 + 45 <= 600
        and settings.is_issuing
        and pass.slot * 15 + 30 >= before.reopens_at()
        and slow_room(before, others, pass.slot + 2, settings) >= party.size {
      expect day.book.passes == others + [Pass { ..pass, slot: pass.slot + 2 }]
      expect day.moved_from.get(party) == (before.moved_from.get(party) else pass.slot)
      expect day.lines == before.lines
      notes.slots[party] = pass.slot + 2
    } else {
      expect day == before
    }
  }
}

fn play_watched(crowd: Crowd, moves: [Move]) -> (Day, Notes) {
  var day = Day(crowd), settings = usual, notes = Notes {}
  for move in moves {
    match move {
      :wait(minutes) => for _ in 0..minutes { run_watched(edit day, settings, edit notes) }
      :stop(fault) => day.stop(fault)
      :extend => day.extend_stop(15)
      :restart => day.restart()
      :clear => clear_watched(edit day, settings, edit notes)
      :choose(chosen) => settings = chosen
      :stand(size) => if day.send_to_line(size, settings) is not none { notes.guests += size }
      :take_slot(size) => if day.send_for_slot(size, settings) is not none { notes.guests += size }
      :postpone => postpone_watched(edit day, settings, edit notes)
    }

    notes.look_at(day)
  }

  while not day.is_over() { run_watched(edit day, settings, edit notes) }
  (day, notes)
}

fn expect_everyone_rides(crowd: Crowd, moves: [Move]) {
  (day, notes) = play_watched(crowd, moves)
  riders = day.departures.flat_map(departure => departure.train.visits())
  rode = Set.of(riders.map(visit => visit.party))
  expect Set.of(riders.map(visit => visit.party.id)).size == riders.size
  for party in notes.owed { expect rode.has(party) }

  // Only a party that forgot its slot goes without, and then every guest is accounted for.
  forgetful = notes.slots.keys().filter(party => not rode.has(party))
  expect forgetful.all(party => party.id % 17 == 0 and not party.is_yours)
  expect notes.guests == headcount(riders) + day.turned_away + forgetful.sum(party => party.size)

  // The crowd's parties are numbered as they arrive, whatever else has happened.
  arrivals = List.filled_by(closing, now => crowd.arrivals(now)).flat_map(minute => copy minute)
  for party in rode {
    if not party.is_yours { expect arrivals.get(party.id - 1)?.size == party.size }
  }

  // Nobody gets in early, and only a breakdown or a clearing lets anyone in late.
  for visit in riders {
    slot = notes.slots.get(visit.party)
    match visit.entry {
      :walk_up | :single => expect slot is none
      :return_time => expect slot == visit.joined_at / 15
      :all_day => expect slot is some(missed)
        and (notes.broken_slots.has(missed) or notes.sent_from_returns.has(visit.party))
        and missed * 15 <= visit.joined_at
    }
  }
}

test "a repair that runs past closing still costs nobody their ride" {
  expect_everyone_rides(:packed, [:wait(250), :wait(250), :wait(70), :stop(:lift)])
}

test "a day with every kind of move costs nobody their ride" {
  moves: List<Move> = [
    :wait(100),
    :take_slot(6),
    :postpone,
    :stand(5),
    :stop(:lift),
    :take_slot(1),
    :wait(20),
    :extend,
    :stand(1),
    :choose(Settings { share: 14, merge: :longest_wait, has_single_line: false }),
    :wait(20),
    :restart,
    :stop(:sensor),
    :restart,
    :wait(250),
    :choose(Settings { share: 4, is_issuing: false }),
    :wait(209),
    :stand(6),
    :stop(:sensor),
  ]
  expect_everyone_rides(each(Crowd.all), moves)
}

test "all who are sent out at noon ride, as return riders who wait from when they rejoined" {
  day = later(cleared_at_noon(), closing)
  sent_out = Set.of(day.sent_out.map(sent => sent.visit.party))
  rides = day.departures
    .flat_map(departure => departure.train.visits())
    .filter(visit => sent_out.has(visit.party))
  expect headcount(rides) == 384 and rides.any(visit => visit.party.id % 17 == 0)
  expect rides.all(visit => visit.entry is :return_time | :all_day and visit.joined_at >= 170)
}

test "clearing again and again, right up to closing, costs nobody their ride" {
  set_time_limit(120s)
  moves: List<Move> = [
    :wait(100),
    :stand(6),
    :stop(:lift),
    :clear,
    :wait(30),
    :clear,
    :wait(90),
    :stop(:sensor),
    :choose(Settings { is_issuing: false }),
    :clear,
    :choose(Settings { share: 14, method: :last_rider }),
    :clear,
    :restart,
    :stop(:restraint),
    :wait(245),
    :stop(:lift),
    :clear,
    :choose(Settings { share: 4 }),
    :clear,
    :wait(134),
    :stop(:sensor),
    :clear,
    :wait(1),
    :clear,
  ]
  expect_everyone_rides(each(Crowd.all), moves)
}

test "a clearing of ten thousand guests, most of whom have to stay, costs nobody their ride" {
  set_time_limit(120s)
  var moves: List<Move> = [:choose(Settings { share: 4, method: :last_rider }), :stop(:lift)]
  moves.grow_by(17, :extend)
  expect_everyone_rides(:packed, moves + [:wait(150), :wait(150), :clear])
}

// Drawn moves seldom clear during a stop, so each round here does.
test "whenever the lines are cleared, everyone who's owed a ride gets one, once" (
  crowd: Crowd,
  rounds: List<(u8, Fault, Settings, Move)>,
) {
  set_time_limit(120s)
  var moves = List<Move>()
  for (minutes, fault, settings, then) in rounds {
    moves.extend([:wait(minutes), :stop(fault), :choose(settings), :clear, then])
  }

  expect_everyone_rides(crowd, moves)
}

// Drawn moves seldom put off a pass that's still held, so each round here does.
test "whenever a return time is put off, everyone who's owed a ride gets one, once" (
  crowd: Crowd,
  rounds: List<(PartySize, u8, Move)>,
) {
  set_time_limit(120s)
  var moves = List<Move>()
  for (size, minutes, then) in rounds {
    moves.extend([:take_slot(size), :wait(minutes % 90), then, :postpone, :postpone])
  }

  expect_everyone_rides(crowd, moves)
}

test "whatever the manager does, everyone who's owed a ride gets one, once" (
  crowd: Crowd,
  moves: List<Move>,
) {
  set_time_limit(120s)
  expect_everyone_rides(crowd, moves)
}
