// Stopping the ride, restarting it, and clearing its lines meanwhile.
part of day

pub table Fault | label: Str        | repair_minutes: Size {
  sensor        | "Sensor trip"     | 10
  restraint     | "Stuck restraint" | 25
  lift          | "Lift motor"      | 50
}

pub data Stop { fault: Fault, from: Size, until: Size, is_cleared: Bool = false }

// A party that left its line with a pass, when the lines were cleared.
pub data SentOut { time: Size, visit: Visit }

pub fn Day.reopens_at(self) -> Size { @stops.last()?.until else 0 }

pub fn Day.is_stopped(self) -> Bool {
  // A day that's over isn't waiting for a repair.
  claim result == (not @is_over() and any stop in @stops { @now < stop.until })

  @now < @reopens_at() and not @is_over()
}

// Whether a clearing has shut the walk-up and single-rider entrances for the rest of this stop.
fn Day.is_shut(self) -> Bool {
  @is_stopped() and @stops.last() is some(stop) and stop.is_cleared
}

pub fn Day.stop(edit self, fault: Fault) {
  claim if old (@is_stopped() or @is_over()) {
    @stops == old @stops
  } else {
    @is_stopped() and @reopens_at() == @now + fault.repair_minutes
  }

  if @is_stopped() or @is_over() { return }
  @stops.push(Stop { fault, from: @now, until: @now + fault.repair_minutes })
}

pub fn Day.extend_stop(edit self, minutes: Size) {
  claim @reopens_at() == old @reopens_at() + if old @is_stopped() { minutes } else { 0 }

  if @is_stopped() and edit @stops.last() is some(stop) { stop.until += minutes }
}

// A stop that's called off in the minute that it began has held no train, so it's forgotten. One
// that was cleared is kept, since those who were sent out time their return from its end.
pub fn Day.restart(edit self) {
  claim not @is_stopped()

  if not @is_stopped() { return }
  stop = @stops.pop() else panic("a stopped ride has a stop")
  if stop.from < @now or stop.is_cleared { @stops.push(Stop { ..stop, until: @now }) }
}

// What clearing the lines would do just now, or none if they can't be cleared.
pub fn Day.clearing(self, settings: Settings) -> Clearing? {
  if not (@is_stopped() and @is_open()) { return none }
  clear(@book, @lines, @outlook(settings))
}

pub fn Day.clear_lines(edit self, settings: Settings) {
  // Nobody loses their ride: a party keeps its waiting time, or else holds a pass for all of it.
  claim every visit in old @lines.everyone() {
    @lines.everyone().has(visit) or has_sent_out(@book.passes, visit.party)
  }

  // No walk-up or single-rider party is sent out while one that has stood less time stays.
  claim every visit in old (@lines.walk_up + @lines.singles) {
    @lines.everyone().has(visit)
      or every stayer in @lines.everyone() { stayer.joined_at <= visit.joined_at }
  }

  // Every pass stays as it was. The return line gets all-day ones, and each return time after
  // those comes only from what's left.
  claim @book.passes.starts_with(old @book.passes)
  claim if old (@is_stopped() and @is_open()) {
    all_day_from(old @book.passes.size, @book.passes, old @lines.returning)
      and @lines.returning.is_empty()
      and @is_shut()
  } else {
    identical(self, old self)
  }

  claim fit_from(old (@book.passes.size + @lines.returning.size), @book.passes, @outlook(settings))
  claim spares_the_minimum(old @book.passes, @book.passes, settings)
  claim @reopens_at() == old @reopens_at()

  cleared = @clearing(settings) else return
  proof reordering_keeps_visits(cleared.sent_out + cleared.lines.everyone(), @lines.everyone())
  now = @now
  @sent_out.append(cleared.sent_out.map(visit => SentOut { time: now, visit }))
  @book = cleared.book
  @lines = cleared.lines
  edit stop = @stops.last() else panic("a stopped ride has a stop")
  stop.is_cleared = true
}
