// Plays whole days, and follows every party through them to see that nobody loses a ride.
import ./clock { Slot, closing }
import ./crowd { Crowd }
import ./day { Day, Fault }
import ./party { Party, PartySize, headcount }
import ./pass { Pass }
import ./settings { Settings }
import ./slow_models { slow_clearing, slow_room }
import ./pass

// What a test does next. Unlike a move in the diary, one wait can last hours, so that a short drawn
// list reaches the evening.
type Step =
  | wait(u8)
  | stop(Fault)
  | extend
  | restart
  | clear
  | choose(Settings)
  | stand(PartySize)
  | take_slot(PartySize)
  | postpone

// What someone who watched the ride all day would have noted. `owed` has each party that stood in
// a line or had its slot broken into, `sent_from_returns` has those that were sent out of the
// return line, and `guests` counts all who came.
data Notes {
  owed: Set<Party> = Set(),
  slots: Map<Party, Slot> = Map(),
  broken_slots: Set<Int> = Set(),
  sent_from_returns: Set<Party> = Set(),
  guests: Int = 0,
}

fn Notes.look_at(edit self, day: Day) {
  for pass in day.book.passes {
    expect @slots.get_or_insert(pass.party, pass.slot) == pass.slot
  }

  for line in [day.lines.walk_up[..], day.lines.returning[..], day.lines.singles[..]] {
    for at, visit in line {
      @owed.add(visit.party)

      // Nobody stands ahead of a party that came earlier.
      expect at == 0 or line[at - 1].joined_at <= visit.joined_at
    }
  }
}

fn run_watched(edit day: Day, settings: Settings, edit notes: Notes) {
  notes.guests += day.crowd.arrivals(day.now).sum(arrival => arrival.size)
  if day.is_stopped() {
    notes.broken_slots.add(day.now / 15)
    for pass in day.book.passes {
      if pass.slot == day.now / 15 { notes.owed.add(pass.party) }
    }
  }

  day.advance(settings)
  notes.look_at(day)
}

fn clear_watched(edit day: Day, settings: Settings, edit notes: Notes) {
  before = copy day
  day.clear_lines(settings)
  if not before.is_stopped() or before.now >= 600 {
    expect day == before
    return
  }

  held = before.book.passes.size
  given = day.book.passes[held..].map(
    pass => (pass.party, if pass.is_all_day { none } else { some(pass.slot) })
  )
  expect day.book.passes[..held] == before.book.passes
  expect (given, day.lines) == slow_clearing(before, settings)
  for visit in before.lines.returning {
    notes.sent_from_returns.add(visit.party)
    notes.slots[visit.party] = day.now / 15
  }
}

// Presses "Half an hour later" for each party of the visitor's own, as README.md words it.
fn postpone_watched(edit day: Day, settings: Settings, edit notes: Notes) {
  for party in (notes.slots.keys() + day.lines.walk_up.map(visit => visit.party)) {
    if not party.is_yours { continue }
    before = copy day
    day.postpone(party, settings)
    others = before.book.passes.filter(pass => pass.party != party)
    if before.book.passes.first_where(pass => pass.party == party) is some(pass)
        and not pass.is_all_day
        and pass.slot * 15 + 45 <= 600
        and settings.is_issuing
        and pass.slot * 15 + 30 >= before.reopens_at()
        and slow_room(before, others, pass.slot + 2, settings) >= party.size {
      expect day.book.passes == others + [Pass { ..pass, slot: pass.slot + 2 }]
      expect day.moved_from.get(party) == (before.moved_from.get(party) else pass.slot)
      expect day.lines == before.lines
      notes.slots[party] = pass.slot + 2
    } else {
      expect day == before
    }
  }
}

fn play_watched(crowd: Crowd, steps: [Step]) -> (Day, Notes) {
  var day = Day(crowd), settings = Settings {}, notes = Notes {}
  for step in steps {
    match step {
      :wait(minutes) => for _ in 0..minutes { run_watched(edit day, settings, edit notes) }
      :stop(fault) => day.stop(fault)
      :extend => day.extend_stop(15)
      :restart => day.restart()
      :clear => clear_watched(edit day, settings, edit notes)
      :choose(chosen) => settings = chosen
      :stand(size) => if day.send_to_line(size, settings) is not none { notes.guests += size }
      :take_slot(size) => if day.send_for_slot(size, settings) is not none { notes.guests += size }
      :postpone => postpone_watched(edit day, settings, edit notes)
    }

    notes.look_at(day)
  }

  while not day.is_over() { run_watched(edit day, settings, edit notes) }
  (day, notes)
}

fn expect_everyone_rides(crowd: Crowd, steps: [Step]) {
  (day, notes) = play_watched(crowd, steps)
  riders = day.departures.flat_map(departure => departure.train.visits())
  rode = Set.of(riders.map(visit => visit.party))
  expect Set.of(riders.map(visit => visit.party.id)).size == riders.size
  for party in notes.owed { expect rode.has(party) }

  // Only a party that forgot its slot goes without, and then every guest is accounted for.
  forgetful = notes.slots.keys().filter(party => not rode.has(party))
  expect forgetful.all(party => party.id % 17 == 0 and not party.is_yours)
  expect notes.guests == headcount(riders) + day.turned_away + forgetful.sum(party => party.size)

  // The crowd's parties are numbered as they arrive, whatever else has happened.
  arrivals = List.filled_by(closing, now => crowd.arrivals(now)).flat_map(minute => copy minute)
  for party in rode {
    if not party.is_yours { expect arrivals.get(party.id - 1)?.size == party.size }
  }

  // Nobody gets in early, and only a breakdown or a clearing lets anyone in late.
  for visit in riders {
    slot = notes.slots.get(visit.party)
    match visit.entry {
      :walk_up | :single => expect slot is none
      :return_time => expect slot == visit.joined_at / 15
      :all_day => expect slot is some(missed)
        and (notes.broken_slots.has(missed) or notes.sent_from_returns.has(visit.party))
        and missed * 15 <= visit.joined_at
    }
  }
}

test "a repair that runs past closing still costs nobody their ride" {
  expect_everyone_rides(:packed, [:wait(250), :wait(250), :wait(70), :stop(:lift)])
}

test "a day with every kind of move costs nobody their ride" {
  steps: List<Step> = [
    :wait(100),
    :take_slot(6),
    :postpone,
    :stand(5),
    :stop(:lift),
    :take_slot(1),
    :wait(20),
    :extend,
    :stand(1),
    :choose(Settings { minimum: 14, merge: :longest_wait, has_single_line: false }),
    :wait(20),
    :restart,
    :stop(:sensor),
    :restart,
    :wait(250),
    :choose(Settings { minimum: 4, is_issuing: false }),
    :wait(209),
    :stand(6),
    :stop(:sensor),
  ]
  expect_everyone_rides(each(Crowd.all), steps)
}

test "clearing again and again, right up to closing, costs nobody their ride" {
  set_time_limit(120s)
  steps: List<Step> = [
    :wait(100),
    :stand(6),
    :stop(:lift),
    :clear,
    :wait(30),
    :clear,
    :wait(90),
    :stop(:sensor),
    :choose(Settings { is_issuing: false }),
    :clear,
    :choose(Settings { minimum: 14, method: :last_rider }),
    :clear,
    :restart,
    :stop(:restraint),
    :wait(245),
    :stop(:lift),
    :clear,
    :choose(Settings { minimum: 4 }),
    :clear,
    :wait(134),
    :stop(:sensor),
    :clear,
    :wait(1),
    :clear,
  ]
  expect_everyone_rides(each(Crowd.all), steps)
}

test "a clearing of ten thousand guests, most of whom have to stay, costs nobody their ride" {
  set_time_limit(120s)
  var steps: List<Step> = [:choose(Settings { minimum: 4, method: :last_rider }), :stop(:lift)]
  steps.grow_by(17, :extend)
  expect_everyone_rides(:packed, steps + [:wait(150), :wait(150), :clear])
}

// Drawn steps seldom clear during a stop, so each round here does.
test "whenever the lines are cleared, everyone who's owed a ride gets one, once" (
  crowd: Crowd,
  rounds: List<(u8, Fault, Settings, Step)>,
) {
  set_time_limit(120s)
  var steps = List<Step>()
  for (minutes, fault, settings, then) in rounds {
    steps.extend([:wait(minutes), :stop(fault), :choose(settings), :clear, then])
  }

  expect_everyone_rides(crowd, steps)
}

// Drawn steps seldom put off a pass that's still held, so each round here does.
test "whenever a return time is put off, everyone who's owed a ride gets one, once" (
  crowd: Crowd,
  rounds: List<(PartySize, u8, Step)>,
) {
  set_time_limit(120s)
  var steps = List<Step>()
  for (size, minutes, then) in rounds {
    steps.extend([:take_slot(size), :wait(minutes % 90), then, :postpone, :postpone])
  }

  expect_everyone_rides(crowd, steps)
}

test "whatever the manager does, everyone who's owed a ride gets one, once" (
  crowd: Crowd,
  steps: List<Step>,
) {
  set_time_limit(120s)
  expect_everyone_rides(crowd, steps)
}
