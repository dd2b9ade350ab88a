// A simulated day at the ride, a minute at a time. One train leaves in each minute that it runs.
import ./book { Book, Obstacle }
import ./capacity { Outlook, booked_in, can_promise }
import ./clearing { Clearing, clear }
import ./clock { Slot, closing, slot_end, slot_start }
import ./crowd { Arrival, Crowd, has_come_back }
import ./party {
  Entry, Party, PartySize, Visit, headcount, reordering_keeps_visits, returning_guests, visits_of,
}
import ./pass { Pass, has_sent_out, others_than, passes_of, takes_out_one }
import ./promises { adds_only_what_fits, all_day_from, are_held, fit_from, spares_the_minimum }
import ./settings { Settings }
import ./sign
import ./station { Lines }
import ./train { Train }

part day/minute
part day/guarantees
part day/posting
part day/gate
part day/arrivals
part day/dispatch
part day/stops
part day/yours

// `signs` has what `posted_wait` gave in each minute so far.
// `turned_away` counts the guests who took no return time, and wouldn't or couldn't stand in line.
// `moved_from` has the slot that was first given to each party that has put off its return time.
pub type Day {
  pub readonly crowd: Crowd,
  pub readonly now: Size = 0,
  pub readonly book: Book = Book(),
  pub readonly lines: Lines = Lines {},
  pub readonly stops: List<Stop> = [],
  pub readonly departures: List<Departure> = [],
  pub readonly sent_out: List<SentOut> = [],
  pub readonly moved_from: Map<Party, Slot> = Map(),
  pub readonly signs: List<Int?> = [],
  pub readonly turned_away: Int = 0,
  last_walk_up_wait: Size = 0,
  parties_seen: Size = 0,
  parties_sent: Size = 0,
}
  // All day long, a party is in one place at most: with a pass, in a line, or on one train.
  claim every id: Int {
    @places_of(id) <= if @has_given_out(id) { 1 } else { 0 }
  }
  // An all-day pass is good at the gate at this very minute, so none is left unused at closing.
  claim every pass in @book.passes {
    if pass.is_all_day { slot_start(pass.slot) <= @now < closing }
  }
  // No pass outstays its slot unless it's an all-day one, so no seat is held for one that's no
  // good.
  claim every pass in @book.passes { pass.is_all_day or @now < slot_end(pass.slot) }
  claim @lines.has_each_in_own_line()
  // Only the latest stop can still be under way.
  claim every at in 0..@stops.size - 1 { @stops[at].until <= @now }
  // Between minutes, nothing that the manager does takes away a pass or a ride, and only a clearing
  // takes a place in a line. These cover any method that's added later, and each exception says
  // just what it changes.
  claim every pub method except [advance] { @now == old @now and @departures == old @departures }
  claim every pub method except [advance, send_for_slot, postpone, clear_lines] {
    @book == old @book
  }
  claim every pub method except [advance, send_to_line, clear_lines] { @lines == old @lines }
  // Only a clearing shuts the entrances, and they stay shut for just as long as its stop lasts.
  claim every pub method except [clear_lines] { @is_shut() == (old @is_shut() and @is_stopped()) }
  // The crowd's habits go by its parties' numbers, so nothing that the manager does may shift them.
  claim every pub method except [advance] { @parties_seen == old @parties_seen }

spec fn Day.has_given_out(self, id: Int) -> Bool { -@parties_sent <= id <= @parties_seen }

spec fn Day.places_of(self, id: Int) -> Int {
  passes_of(@book.passes, id)
    + visits_of(@lines.everyone(), id)
    + @departures.sum(departure => departure.train.seatings_of(id))
}

pub fn Day.new(crowd: Crowd) -> Day { Day { crowd } }

pub fn Day.is_open(self) -> Bool { @now < closing }

pub fn Day.is_over(self) -> Bool {
  claim result == (@now >= closing and @lines.everyone().is_empty())

  not @is_open() and @lines.is_empty()
}

pub fn Day.outlook(self, settings: Settings) -> Outlook {
  claim result.now == @now
  claim result.minimum == settings.minimum and result.is_issuing == settings.is_issuing
  claim result.running_from == if @is_stopped() { @reopens_at() } else { @now }
  claim result.in_return_line == returning_guests(@lines.everyone())

  Outlook {
    now: @now,
    running_from: if @is_stopped() { @reopens_at() } else { @now },
    minimum: settings.minimum,
    is_issuing: settings.is_issuing,
    in_return_line: headcount(@lines.returning),
  }
}

pub fn Day.next_slot(self, size: PartySize, settings: Settings) -> Slot? {
  @book.next_slot(size, @outlook(settings))
}

fn Day.offer_slot(edit self, party: Party, latest: Int, settings: Settings) -> Slot? {
  proved require @has_given_out(party.id) and @places_of(party.id) == 0
  claim if result is some(slot) {
    can_promise(old @book.passes, old @outlook(settings), slot, party.size)
  }

  outlook = @outlook(settings)
  @book.issue(party, outlook, latest)
}
