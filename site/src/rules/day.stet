// A simulated day at the ride, a minute at a time. One train leaves in each minute that it runs.
import ./book { Book, Obstacle }
import ./capacity { Outlook, booked_in, can_promise }
import ./clearing { Clearing, clear }
import ./clock { Slot, closing, slot_end, slot_start }
import ./crowd { Arrival, Crowd, has_come_back }
import ./party {
  Entry, Party, PartySize, Visit, headcount, reordering_keeps_visits, returning_guests, visits_of,
}
import ./pass { Pass, has_sent_out, others_than, passes_of, takes_out_one }
import ./promises { adds_only_what_fits, all_day_from, are_held, fit_from, spares_the_minimum }
import ./settings { Settings }
import ./sign
import ./station { Lines }
import ./train { Train }

// A guest who's alone picks the single-rider line while it's shorter than this.
pub const single_line_limit = 24

pub table Fault | label: Str        | repair_minutes: Size {
  sensor        | "Sensor trip"     | 10
  restraint     | "Stuck restraint" | 25
  lift          | "Lift motor"      | 50
}

pub data Stop { fault: Fault, from: Size, until: Size, is_cleared: Bool = false }

pub data Departure { time: Size, train: Train }

// A party that left its line with a pass, when the lines were cleared.
pub data SentOut { time: Size, visit: Visit }

// `signs` has the wait that was posted in each minute so far, or none if the entrances were shut.
// `turned_away` counts the guests who took no return time, and wouldn't or couldn't stand in line.
// `moved_from` has the slot that was first given to each party that has put off its return time.
pub type Day {
  pub readonly crowd: Crowd,
  pub readonly now: Size = 0,
  pub readonly book: Book = Book(),
  pub readonly lines: Lines = Lines {},
  pub readonly stops: List<Stop> = [],
  pub readonly departures: List<Departure> = [],
  pub readonly sent_out: List<SentOut> = [],
  pub readonly moved_from: Map<Party, Slot> = Map(),
  pub readonly signs: List<Int?> = [],
  pub readonly turned_away: Int = 0,
  last_walk_up_wait: Size = 0,
  parties_seen: Size = 0,
  parties_sent: Size = 0,
}
  // All day long, a party is in one place at most: with a pass, in a line, or on one train.
  claim every id: Int {
    @places_of(id) <= if @has_given_out(id) { 1 } else { 0 }
  }
  // An all-day pass is good at the gate at this very minute, so none is left unused at closing.
  claim every pass in @book.passes {
    if pass.is_all_day { slot_start(pass.slot) <= @now < closing }
  }
  // No pass outstays its slot unless it's an all-day one, so no seat is held for one that's no
  // good.
  claim every pass in @book.passes { pass.is_all_day or @now < slot_end(pass.slot) }
  claim @lines.is_sorted_by_entry()
  // Only the latest stop can still be under way.
  claim every at in 0..@stops.size - 1 { @stops[at].until <= @now }
  // Between minutes, nothing that the manager does takes away a pass or a ride, and only a clearing
  // takes a place in a line. These cover any method that's added later, and each exception says
  // just what it changes.
  claim every pub method except [advance] { @now == old @now and @departures == old @departures }
  claim every pub method except [advance, send_for_slot, postpone, clear_lines] {
    @book == old @book
  }
  claim every pub method except [advance, send_to_line, clear_lines] { @lines == old @lines }
  // Only a clearing shuts the entrances, and they stay shut for just as long as its stop lasts.
  claim every pub method except [clear_lines] { @is_shut() == (old @is_shut() and @is_stopped()) }
  // The crowd's habits go by its parties' numbers, so nothing that the manager does may shift them.
  claim every pub method except [advance] { @parties_seen == old @parties_seen }

spec fn Day.has_given_out(self, id: Int) -> Bool { -@parties_sent <= id <= @parties_seen }

spec fn Day.places_of(self, id: Int) -> Int {
  passes_of(@book.passes, id)
    + visits_of(@lines.everyone(), id)
    + @departures.sum(departure => departure.train.seatings_of(id))
}

pub fn Day.new(crowd: Crowd) -> Day { Day { crowd } }

pub fn Day.is_open(self) -> Bool { @now < closing }

pub fn Day.is_over(self) -> Bool {
  claim result == (@now >= closing and @lines.everyone().is_empty())

  not @is_open() and @lines.is_empty()
}

pub fn Day.reopens_at(self) -> Size { @stops.last()?.until else 0 }

pub fn Day.is_stopped(self) -> Bool {
  // A day that's over isn't waiting for a repair.
  claim result == (not @is_over() and any stop in @stops { @now < stop.until })

  @now < @reopens_at() and not @is_over()
}

// Whether a clearing has shut the walk-up and single-rider entrances for the rest of this stop.
pub fn Day.is_shut(self) -> Bool {
  @is_stopped() and @stops.last() is some(stop) and stop.is_cleared
}

pub fn Day.can_join_line(self) -> Bool { @is_open() and not @is_shut() }

pub fn Day.stop(edit self, fault: Fault) {
  claim if old (@is_stopped() or @is_over()) {
    @stops == old @stops
  } else {
    @is_stopped() and @reopens_at() == @now + fault.repair_minutes
  }

  if @is_stopped() or @is_over() { return }
  @stops.push(Stop { fault, from: @now, until: @now + fault.repair_minutes })
}

pub fn Day.extend_stop(edit self, minutes: Size) {
  claim @reopens_at() == old @reopens_at() + if old @is_stopped() { minutes } else { 0 }

  if @is_stopped() and edit @stops.last() is some(stop) { stop.until += minutes }
}

// A stop that's called off in the minute that it began has held no train, so it's forgotten. One
// that was cleared is kept, since those who were sent out time their return from its end.
pub fn Day.restart(edit self) {
  claim not @is_stopped()

  if not @is_stopped() { return }
  stop = @stops.pop() else panic("a stopped ride has a stop")
  if stop.from < @now or stop.is_cleared { @stops.push(Stop { ..stop, until: @now }) }
}

// What clearing the lines would do just now, or none if they can't be cleared.
pub fn Day.clearing(self, settings: Settings) -> Clearing? {
  if not (@is_stopped() and @is_open()) { return none }
  clear(@book, @lines, @outlook(settings), settings)
}

pub fn Day.clear_lines(edit self, settings: Settings) {
  // Nobody loses their ride: a party keeps its waiting time, or else holds a pass for all of it.
  claim every visit in old @lines.everyone() {
    @lines.everyone().has(visit) or has_sent_out(@book.passes, visit.party)
  }

  // No walk-up or single-rider party is sent out while one that has stood less time stays.
  claim every visit in old (@lines.walk_up + @lines.singles) {
    @lines.everyone().has(visit)
      or every stayer in @lines.everyone() { stayer.joined_at <= visit.joined_at }
  }

  // Every pass stays as it was. The return line gets all-day ones, and each return time after
  // those comes only from what's left.
  claim @book.passes.starts_with(old @book.passes)
  claim if old (@is_stopped() and @is_open()) {
    all_day_from(old @book.passes.size, @book.passes, old @lines.returning)
      and @lines.returning.is_empty()
      and @is_shut()
  } else {
    identical(self, old self)
  }

  claim fit_from(old (@book.passes.size + @lines.returning.size), @book.passes, @outlook(settings))
  claim spares_the_minimum(old @book.passes, @book.passes, settings)
  claim @reopens_at() == old @reopens_at()

  cleared = @clearing(settings) else return
  proof reordering_keeps_visits(cleared.sent_out + cleared.lines.everyone(), @lines.everyone())
  now = @now
  @sent_out.append(cleared.sent_out.map(visit => SentOut { time: now, visit }))
  @book = cleared.book
  @lines = cleared.lines
  edit stop = @stops.last() else panic("a stopped ride has a stop")
  stop.is_cleared = true
}

pub fn Day.outlook(self, settings: Settings) -> Outlook {
  claim result.now == @now and result.share == settings.share
  claim result.running_from == if @is_stopped() { @reopens_at() } else { @now }
  claim result.in_return_line == returning_guests(@lines.everyone())

  Outlook {
    now: @now,
    running_from: if @is_stopped() { @reopens_at() } else { @now },
    share: settings.share,
    in_return_line: headcount(@lines.returning),
  }
}

pub fn Day.posted_wait(self, settings: Settings) -> Int {
  claim if settings.method == :last_rider {
    result == sign.posted_wait(@last_walk_up_wait, settings.padding)
  } else {
    (ahead, outlook) = (headcount(@lines.walk_up), @outlook(settings))
    wait =
      sign.forecast(ahead, @book.passes, outlook, settings.merge, is_issuing: settings.is_issuing)
    result == sign.posted_wait(wait, settings.padding)
  }

  estimate = match settings.method {
    :forecast => sign.forecast(
      headcount(@lines.walk_up),
      @book.passes,
      @outlook(settings),
      settings.merge,
      is_issuing: settings.is_issuing,
    )
    :last_rider => @last_walk_up_wait
  }

  sign.posted_wait(estimate, settings.padding)
}

// The sign shows no wait while the entrances are shut.
pub fn Day.sign(self, settings: Settings) -> Int? {
  claim if @is_shut() { result is none } else { result == @posted_wait(settings) }

  if @is_shut() { none } else { @posted_wait(settings) }
}

pub fn Day.next_slot(self, size: PartySize, settings: Settings) -> Slot? {
  if settings.is_issuing { @book.next_slot(size, @outlook(settings)) } else { none }
}

// Whether a breakdown has run into this pass's slot, or is doing so now.
spec fn Day.owes_all_day(self, pass: Pass) -> Bool {
  @now < closing
    and (pass.is_all_day or @is_stopped() and slot_start(pass.slot) <= @now < slot_end(pass.slot))
}

// Whether this is the last minute of a pass's slot, and its party still isn't at the gate.
spec fn Day.is_no_show(self, pass: Pass) -> Bool {
  @now + 1 == slot_end(pass.slot) and not has_come_back(pass, @now, @reopens_at())
}

// Whether a party is in a line, or on the train that has just left.
spec fn Day.is_serving(self, visit: Visit) -> Bool {
  @lines.everyone().has(visit)
    or (@departures.last() is some(last) and last.train.visits().has(visit))
}

// Whether the party at the front of `line`, if it has one, is on the train that has just left.
spec fn Day.has_boarded_front_of(self, line: [Visit]) -> Bool {
  if line.first() is some(front) {
    @departures.last() is some(last) and last.train.visits().has(front)
  }
}

// The guests in the return line, and those who have just boarded from it if a train `has_left`.
spec fn Day.returning_before_boarding(self, has_left: Bool) -> Int {
  returning_guests(@lines.everyone())
    + if has_left and @departures.last() is some(last) {
      returning_guests(last.train.visits())
    } else {
      0
    }
}

pub fn Day.advance(edit self, settings: Settings) {
  // Until closing, the only way to lose a slot that a breakdown ran into is to use it.
  claim every pass in old @book.passes {
    if old @owes_all_day(pass) {
      @book.passes.has(Pass { ..pass, is_all_day: true })
        or @is_serving(Visit { party: pass.party, entry: :all_day, joined_at: old @now })
    }
  }

  // Nor is any other pass lost before its slot has ended.
  claim every pass in old @book.passes {
    if not old (@owes_all_day(pass) or @is_no_show(pass)) {
      @book.passes.has(pass)
        or @is_serving(Visit { party: pass.party, entry: :return_time, joined_at: old @now })
    }
  }

  // A pass that was given for a place in line never runs out: the only way to lose it is to use it.
  claim every pass in old @book.passes {
    if pass.is_sent_out {
      has_sent_out(@book.passes, pass.party)
        or @is_serving(Visit { party: pass.party, entry: :return_time, joined_at: old @now })
        or @is_serving(Visit { party: pass.party, entry: :all_day, joined_at: old @now })
    }
  }

  // Nobody gets in by an entrance that's shut.
  claim if old @is_shut() {
    @lines.walk_up == old @lines.walk_up and @lines.singles == old @lines.singles
  }

  // New slots come only from what's left, under the minimum that the manager has set.
  claim spares_the_minimum(old @book.passes, @book.passes, settings)
  claim every in_return_line: Size {
    if in_return_line == @returning_before_boarding(not old (@is_over() or @is_stopped())) {
      outlook = Outlook { ..old @outlook(settings), in_return_line }
      adds_only_what_fits(old @book.passes, @book.passes, outlook)
    }
  }

  // In a minute, the only way out of a line is onto a train, and a ride that's been taken stays on
  // record.
  claim every visit in old @lines.everyone() { @is_serving(visit) }
  claim if old (@is_over() or @is_stopped()) {
    @departures == old @departures
  } else {
    @departures.last() is some(last)
      and last.time == old @now
      and @departures == old @departures + [last]
  }

  // Nobody gets ahead of those at the front of the two main lines, who have the next train.
  claim if old (@is_over() or @is_stopped()) {
    @lines.walk_up.starts_with(old @lines.walk_up)
      and @lines.returning.starts_with(old @lines.returning)
  } else {
    @has_boarded_front_of(old @lines.walk_up) and @has_boarded_front_of(old @lines.returning)
  }

  // The train is loaded, and the sign is set, as the manager chose. Guests are told what it says.
  claim before Lines.load(_, share, merge) { share == settings.share and merge == settings.merge }
  claim if not old @is_over() { @signs == old @signs + [old @sign(settings)] }
  claim before Day.receive_crowd(_, told, _) { told == old @sign(settings) }
  claim before Lines.join(_, visit) {
    visit.joined_at == old @now
      and if visit.entry == :single {
        settings.has_single_line and visit.party.size == 1
      } else {
        visit.entry == :walk_up and visit.posted == old @posted_wait(settings)
      }
  }

  claim @now == old @now + if old @is_over() { 0 } else { 1 }
  claim @stops == old @stops

  if @is_over() { return }
  posted = @sign(settings)
  @signs.push(posted)
  @run_return_gate()
  spec (kept, outlook_at_gate) = (@book.passes.size, @outlook(settings))
  @receive_crowd(posted, settings)
  prove are_held(@book.passes[..kept], old @book.passes)
  prove adds_only_what_fits(old @book.passes, @book.passes, outlook_at_gate)
  prove outlook_at_gate == @outlook(settings)
  prove outlook_at_gate.in_return_line == returning_guests(@lines.everyone())
  if not @is_stopped() { @dispatch(settings) }
  @now += 1
  prove outlook_at_gate.in_return_line == @returning_before_boarding(not old @is_stopped())
  prove outlook_at_gate
    == Outlook { ..old @outlook(settings), in_return_line: outlook_at_gate.in_return_line }
  prove adds_only_what_fits(old @book.passes, @book.passes, outlook_at_gate)
}

fn Day.receive_crowd(edit self, posted: Int?, settings: Settings) {
  claim @book.passes.starts_with(old @book.passes)
  claim fit_from(old @book.passes.size, @book.passes, old @outlook(settings))
  claim spares_the_minimum(old @book.passes, @book.passes, settings)
  claim every visit in @lines.walk_up { (old @lines.walk_up).has(visit) or posted == visit.posted }
  claim @lines.walk_up.starts_with(old @lines.walk_up)
  claim @lines.returning == old @lines.returning
  claim if posted is none and old @is_shut() { @lines == old @lines }
  claim every visit in old @lines.everyone() { @lines.everyone().has(visit) }

  for arrival in @crowd.arrivals(@now) { @receive(arrival, posted, settings) }
}

fn Day.receive(edit self, arrival: Arrival, posted: Int?, settings: Settings) {
  claim @book.passes.starts_with(old @book.passes)
  claim fit_from(old @book.passes.size, @book.passes, old @outlook(settings))
  claim spares_the_minimum(old @book.passes, @book.passes, settings)
  claim every visit in @lines.walk_up { (old @lines.walk_up).has(visit) or posted == visit.posted }
  claim @lines.walk_up.starts_with(old @lines.walk_up)
  claim @lines.returning == old @lines.returning
  claim if posted is none and old @is_shut() { @lines == old @lines }
  claim every visit in old @lines.everyone() { @lines.everyone().has(visit) }

  party = @new_party(arrival.size)
  is_single_line_open = settings.has_single_line and not @is_shut()
  if party.size == 1 and is_single_line_open and @lines.singles.size < single_line_limit {
    @lines.join(Visit { party, entry: :single, joined_at: @now })
    return
  }

  if @offer_slot(party, @now + arrival.slot_patience, settings) is not none { return }
  if posted is some(wait) and wait <= arrival.line_patience {
    @lines.join(Visit { party, entry: :walk_up, joined_at: @now, posted: wait })
  } else {
    @turned_away += party.size
  }
}

// Puts a party of the visitor's own in the walk-up line, unless that has closed or is shut.
pub fn Day.send_to_line(edit self, size: PartySize, settings: Settings) -> Party? {
  claim (result is not none) == old (@is_open() and not @is_shut())
  claim @lines.returning == old @lines.returning and @lines.singles == old @lines.singles
  claim if result is some(party) {
    visit = Visit { party, entry: :walk_up, joined_at: @now, posted: old @posted_wait(settings) }
    party.size == size and @lines.walk_up == old @lines.walk_up + [visit]
  } else {
    @lines.walk_up == old @lines.walk_up
  }

  if not @can_join_line() { return none }
  party = @your_new_party(size)
  posted = @posted_wait(settings)
  @lines.join(Visit { party, entry: :walk_up, joined_at: @now, posted })
  party
}

// Gives a party of the visitor's own the next return time, if there's one to be had.
pub fn Day.send_for_slot(edit self, size: PartySize, settings: Settings) -> Party? {
  // The party gets the very slot that it was offered, and every other pass stays as it was.
  claim if old @next_slot(size, settings) is some(slot) {
    result is some(party)
      and party.size == size
      and @book.passes == old @book.passes + [Pass { party, slot }]
  } else {
    result is none and @book == old @book
  }

  claim fit_from(old @book.passes.size, @book.passes, old @outlook(settings))
  claim spares_the_minimum(old @book.passes, @book.passes, settings)

  party = @your_new_party(size)
  _ = try @offer_slot(party, closing, settings)
  party
}

// Why a pass can't be put off just now, or none if it can.
pub fn Day.obstacle(self, pass: Pass, settings: Settings) -> Obstacle? {
  claim (result == :all_day) == pass.is_all_day
  claim (result == :past_closing) == (not pass.is_all_day and slot_end(pass.slot) + 30 > closing)

  @book.obstacle(pass, @outlook(settings), settings.is_issuing)
}

// Moves a party's return time back by half an hour, if it has one and nothing stands in the way.
pub fn Day.postpone(edit self, party: Party, settings: Settings) {
  // The party still holds just one pass, for all of it, and nobody else's changes.
  claim if old @book.passes.any(held => held.party == party) {
    passes_of(@book.passes, party.id) == 1 and @book.passes.any(held => held.party == party)
  } else {
    identical(self, old self)
  }

  claim others_than(party, @book.passes) == others_than(party, old @book.passes)

  // Either nothing changes, or the pass moves by just 30 minutes, into seats that were left.
  claim every held in old @book.passes {
    if held.party == party {
      if old @obstacle(held, settings) is none {
        others = others_than(party, old @book.passes)
        @book.passes.last() is some(moved)
          and @book.passes == others + [Pass { ..held, slot: moved.slot }]
          and slot_start(moved.slot) == slot_start(held.slot) + 30
          and can_promise(others, @outlook(settings), moved.slot, party.size)
          and @moved_from.get(party) == (old @moved_from.get(party) else held.slot)
      } else {
        identical(self, old self)
      }
    }
  }

  // No press costs anyone an all-day pass, or the walk-up line its seats.
  claim every held in old @book.passes {
    if held.is_all_day { @book.passes.has(held) }
  }

  claim spares_the_minimum(old @book.passes, @book.passes, settings)

  pass = @book.passes.first_where(held => held.party == party) else return
  proof takes_out_one(@book.passes, pass)
  outlook = @outlook(settings)
  if @book.postpone(pass, outlook, settings.is_issuing) and not @moved_from.has(party) {
    @moved_from[party] = pass.slot
  }
}

fn Day.new_party(edit self, size: PartySize) -> Party {
  @parties_seen += 1
  Party { id: @parties_seen, size }
}

// The visitor's parties count down from -1, which leaves the crowd its own numbers.
fn Day.your_new_party(edit self, size: PartySize) -> Party {
  @parties_sent += 1
  Party { id: -@parties_sent, size, is_yours: true }
}

fn Day.offer_slot(edit self, party: Party, latest: Int, settings: Settings) -> Slot? {
  proved require @has_given_out(party.id) and @places_of(party.id) == 0
  claim if result is some(slot) {
    can_promise(old @book.passes, old @outlook(settings), slot, party.size)
  }

  if not settings.is_issuing { return none }
  outlook = @outlook(settings)
  @book.issue(party, outlook, latest)
}

fn Day.run_return_gate(edit self) {
  claim every pass in old @book.passes {
    if old @owes_all_day(pass) {
      @book.passes.has(Pass { ..pass, is_all_day: true })
        or @lines.returning.has(Visit { party: pass.party, entry: :all_day, joined_at: old @now })
    }
  }

  claim every pass in old @book.passes {
    if not old (@owes_all_day(pass) or @is_no_show(pass)) {
      @book.passes.has(pass)
        or @lines.returning.has(Visit { party: pass.party, entry: :return_time, joined_at: @now })
    }
  }

  claim every pass in @book.passes {
    @now + 1 < if pass.is_all_day { closing } else { slot_end(pass.slot) }
  }

  claim @lines.walk_up == old @lines.walk_up and @lines.returning.starts_with(old @lines.returning)
  claim are_held(@book.passes, old @book.passes)
  claim every slot: Slot {
    booked_in(@book.passes, slot) <= booked_in(old @book.passes, slot)
  }

  (now, reopens_at) = (@now, @reopens_at())
  if @is_stopped() { @book.rescue(now) }
  admitted = @book.admit(now, pass => has_come_back(pass, now, reopens_at))
  prove every id: Int {
    visits_of(admitted.map(pass => visit_for(pass, now)), id) == passes_of(admitted, id)
  }

  @lines.returning.append(admitted.map(pass => visit_for(pass, now)))
  @book.drop_lapsed(now + 1)
}

fn visit_for(pass: Pass, now: Int) -> Visit {
  Visit {
    party: pass.party,
    entry: if pass.is_all_day { :all_day } else { :return_time },
    joined_at: now,
  }
}

fn Day.dispatch(edit self, settings: Settings) {
  claim @book == old @book
  claim @departures.last() is some(last)
    and last.time == @now
    and @departures == old @departures + [last]
  claim any Lines.load(_, _, _) returned loaded { @departures.last()?.train == loaded }
  claim @has_boarded_front_of(old @lines.walk_up) and @has_boarded_front_of(old @lines.returning)
  claim @returning_before_boarding(true) == returning_guests(old @lines.everyone())
  claim every visit in old @lines.everyone() { @is_serving(visit) }

  train = @lines.load(settings.share, settings.merge)
  if train.visits().last_where(visit => visit.entry == :walk_up) is some(visit) {
    @last_walk_up_wait = @now - visit.joined_at
  } else {
    // The line is empty. If a long wait stayed on the sign, nobody would join it again.
    @last_walk_up_wait = 0
  }

  @departures.push(Departure { time: @now, train })
}
