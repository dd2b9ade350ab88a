// The wait that's posted at the walk-up entrance.
import ./capacity { Outlook, planned_seats, seats_to_promise }
import ./clock { closing, slot_end, slot_minutes }
import ./pass { Pass }
import ./station { Merge }

// The sign either looks ahead, or repeats how long the last walk-up party to board had waited.
pub type Method = forecast | last_rider

// The two main lines usually fill a seat more of each train than the plan counts on.
const typical_load = planned_seats + 1

// The front party of the return line boards every train, and has about this many guests.
const typical_party = 3

// The forecast expects those with all-day passes to drift back over this long.
const drift_back_minutes = 60

// The sign shows whole fives, so an estimate and its margin are rounded up to the next.
pub fn round_up(estimate: Size, safety_margin: Size) -> Int {
  claim result >= 5 and result % 5 == 0
  claim result >= estimate + safety_margin
    and (result == 5 or result < estimate + safety_margin + 5)

  max(1, (estimate + safety_margin).ceil_div(5)) * 5
}

// Plays the coming trains forward, to find how long a party with `ahead` guests in front of it
// would wait. While return times are being handed out, it expects the free ones to be taken.
pub fn forecast(ahead: Int, passes: [Pass], outlook: Outlook, merge: Merge) -> Size {
  bookings = capacity.plan(passes, outlook)

  // A pass whose slot will be over before the ride reopens is about to become an all-day one.
  all_day = passes
    .filter(pass => pass.is_all_day or slot_end(pass.slot) <= outlook.running_from)
    .sum(pass => pass.party.size)

  // The gate shuts at closing. If the repair ends after that, they're in line for the first train.
  all_back_by = outlook.running_from + (closing - outlook.running_from).clamp(1, drift_back_minutes)

  var walk_up = ahead, returning = outlook.in_return_line, came_earlier: Int = returning
  var time = outlook.running_from
  loop {
    if bookings.get(time / slot_minutes) is some(slot) {
      start = time - time % slot_minutes
      still_to_book = if outlook.is_issuing {
        min(slot.free, bookable_before(start, outlook))
      } else {
        0
      }

      returning += portion(
        slot.booked + still_to_book,
        max(start, outlook.running_from),
        start + slot_minutes,
        time,
      )
    }

    returning += portion(all_day, outlook.running_from, all_back_by, time)
    boarding = min(returning, return_seats(merge, outlook.minimum, came_earlier > 0))
    returning -= boarding
    came_earlier -= boarding
    walk_up -= typical_load - boarding
    if walk_up < 0 { return time - outlook.now }
    time += 1
  }
}

// Return times go about as fast as the trains can carry them, and a slot is sold until it begins.
fn bookable_before(start: Int, outlook: Outlook) -> Int {
  max(0, start - outlook.now) * seats_to_promise(outlook.minimum)
}

// How many of `guests` come in the minute `time`, if they come evenly between two times.
fn portion(guests: Int, from: Int, until: Int, time: Int) -> Int {
  if not (from <= time < until) { return 0 }
  guests * (time + 1 - from) / (until - from) - guests * (time - from) / (until - from)
}

// About the most that the return line can take of one train. Taking turns, it has both its front
// party and the first turn.
fn return_seats(merge: Merge, minimum: Int, has_waited_longer: Bool) -> Int {
  unreserved = seats_to_promise(minimum)
  match merge {
    :returns_first => unreserved
    :take_turns => typical_party + unreserved / 2
    :longest_wait => if has_waited_longer { unreserved } else { typical_party }
  }
}
