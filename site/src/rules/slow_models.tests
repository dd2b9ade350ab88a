// Slow, plain answers for whole_day.tests to check the day against. They go by README.md's words,
// so keep them apart from the code that they check.
import ./clock { Slot }
import ./day { Day }
import ./party { Party, Visit, headcount }
import ./pass { Pass }
import ./settings { Settings }
import ./station { Lines }

// The return times that the kiosk gives these parties in turn, or none if it refuses any of them.
fn slow_offers(take day: Day, visits: [Visit], settings: Settings) -> List<(Party, Slot?)>? {
  var offers = List<(Party, Slot?)>()
  for visit in visits {
    offers.push((visit.party, try day.next_slot(visit.party.size, settings)))
    _ = day.send_for_slot(visit.party.size, settings)
  }

  offers
}

// Clears the lines as README.md words it, by letting one more party stay until the kiosk has a
// time for all the rest. Returns the passes that are given out, and the lines that are left.
pub fn slow_clearing(day: Day, settings: Settings) -> (List<(Party, Slot?)>, Lines) {
  var given = List<(Party, Slot?)>(), untried = copy day.lines, order = List<Visit>()
  for visit in untried.returning { given.push((visit.party, none)) }
  while not (untried.walk_up.is_empty() and untried.singles.is_empty()) {
    is_walk_up = untried.singles.is_empty()
      or untried.walk_up.first() is some(front) and front.joined_at <= untried.singles[0].joined_at
    order.push(if is_walk_up { untried.walk_up.remove(0) } else { untried.singles.remove(0) })
  }

  // To save time, the kiosk isn't asked for more seats than the rest of the day has.
  seats = max(0, 600 - day.reopens_at()) * (18 - settings.minimum)
    - day.book.passes.sum(pass => pass.party.size)
  var left = Lines {}
  for at, visit in order {
    // The return line stays where it is, since it holds as many seats as its passes would.
    if headcount(order[at..]) <= seats and slow_offers(day, order[at..], settings) is some(offers) {
      return (given + offers, left)
    }

    if visit.entry == :walk_up { left.walk_up.push(visit) } else { left.singles.push(visit) }
  }

  (given, left)
}

// The seats that a slot has free, counted a train at a time: it can take as many as the tightest
// run of slots that ends with it, and no more than the whole day has left.
pub fn slow_room(day: Day, passes: [Pass], slot: Int, settings: Settings) -> Int {
  var spare = List.filled(40, 0)
  for minute in max(day.now, day.reopens_at())..600 { spare[minute / 15] += 18 - settings.minimum }
  spare[0] -= headcount(day.lines.returning)
  for pass in passes {
    spare[if pass.is_all_day { 0 } else { pass.slot }] -= pass.party.size
  }

  var room = spare.sum()
  for first in 0..=slot { room = min(room, spare[first..slot + 1].sum()) }
  room
}
