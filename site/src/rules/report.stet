// Adds up what the guests endured. Every figure counts guests, so a party of six weighs six times
// as much as someone alone.
import ./clock { closing, slot_count, slot_minutes }
import ./day { Departure, SentOut }
import ./party { Entry, PartySize, Visit }
import ./train { train_seats }

// A sign is fair to a guest who waits no longer than it said, and at most this much less.
pub const fair_margin = 10

pub type Verdict = shorter | fair | longer

// One party's wait, from joining a line to boarding or being sent out.
pub data Wait { guests: PartySize, entry: Entry, joined_at: Int, minutes: Int, posted: Int }

pub fn Wait.verdict(self) -> Verdict {
  if @minutes > @posted {
    :longer
  } else if @minutes < @posted - fair_margin {
    :shorter
  } else {
    :fair
  }
}

pub fn wait_until(visit: Visit, time: Int) -> Wait {
  Wait {
    guests: visit.party.size,
    entry: visit.entry,
    joined_at: visit.joined_at,
    minutes: time - visit.joined_at,
    posted: visit.posted,
  }
}

pub fn waits_of(departures: [Departure]) -> List<Wait> {
  departures.flat_map(
    departure => departure.train.seatings.map(seating => wait_until(seating.visit, departure.time))
  )
}

pub fn guests_in(waits: [Wait]) -> Int { waits.sum(wait => wait.guests) }

fn guest_minutes(waits: [Wait]) -> Int { waits.sum(wait => wait.minutes * wait.guests) }

// The averages are in minutes. `longer`, `fair` and `shorter` are percentages that add up to 100.
pub data Tally {
  guests: Int,
  waited: Int,
  posted: Int,
  longest: Int,
  longer: Int,
  fair: Int,
  shorter: Int,
}

pub fn tally(waits: [Wait]) -> Tally? {
  longest = try waits.max_by(wait => wait.minutes)
  guests = guests_in(waits)
  longer = percent(guests_with(waits, :longer), guests)
  not_shorter = percent(guests - guests_with(waits, :shorter), guests)
  Tally {
    guests,
    waited: rounded_div(guest_minutes(waits), guests),
    posted: rounded_div(waits.sum(wait => wait.posted * wait.guests), guests),
    longest: longest.minutes,
    longer,
    fair: not_shorter - longer,
    shorter: 100 - not_shorter,
  }
}

fn guests_with(waits: [Wait], verdict: Verdict) -> Int {
  waits.sum(wait => if wait.verdict() == verdict { wait.guests } else { 0 })
}

// Sorts waits into the periods of the day in which they began.
pub fn by_period(waits: [Wait], minutes: Int) -> List<List<Wait>> {
  var periods = List.filled(closing / minutes, List<Wait>())
  for wait in waits { periods[wait.joined_at / minutes].push(wait) }
  periods
}

// Returns how many guests boarded in each slot, of those who came in by one entry.
pub fn boarded_by_slot(waits: [Wait], entry: Entry) -> List<Int> {
  var seats = List.filled(slot_count, 0)
  for wait in waits {
    boarded_at = wait.joined_at + wait.minutes
    if wait.entry == entry and boarded_at < closing {
      seats[boarded_at / slot_minutes] += wait.guests
    }
  }

  seats
}

pub fn percent_filled(departures: [Departure]) -> Int? {
  if departures.is_empty() { return none }
  percent(departures.sum(departure => departure.train.riders()), departures.size * train_seats)
}

fn percent(part: Int, whole: Int) -> Int { rounded_div(part * 100, whole) }

fn rounded_div(total: Int, count: Int) -> Int { (2 * total + count) / (2 * count) }

// A tally for each line. It's none until someone from that line has ridden.
pub data Tallies { riders: Int, walk_up: Tally?, returning: Tally?, singles: Tally? }

pub fn tally_lines(waits: [Wait]) -> Tallies {
  Tallies {
    riders: guests_in(waits),
    walk_up: tally(waits.filter(wait => wait.entry == :walk_up)),
    returning: tally(waits.filter(wait => wait.entry is :return_time | :all_day)),
    singles: tally(waits.filter(wait => wait.entry == :single)),
  }
}

// What the riders' tallies leave out. `sent_out` counts a guest each time, and `stood` is their
// average in minutes. `hours` is all the time in line, whether it ended with a ride or a pass.
pub data Standing { sent_out: Int, stood: Int?, hours: Int }

pub fn tally_standing(ridden: [Wait], sent_out: [SentOut]) -> Standing {
  cut_short = sent_out.map(sent => wait_until(sent.visit, sent.time))
  Standing {
    sent_out: guests_in(cut_short),
    stood: tally(cut_short)?.waited,
    hours: rounded_div(guest_minutes(ridden) + guest_minutes(cut_short), 60),
  }
}
