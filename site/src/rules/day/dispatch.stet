// Sending off a train.
part of day

pub data Departure { time: Size, train: Train }

// Whether a party is in a line, or on the train that has just left.
spec fn Day.is_serving(self, visit: Visit) -> Bool {
  @lines.everyone().has(visit)
    or (@departures.last() is some(last) and last.train.visits().has(visit))
}

// Whether the party at the front of `line`, if it has one, is on the train that has just left.
spec fn Day.has_boarded_front_of(self, line: [Visit]) -> Bool {
  if line.first() is some(front) {
    @departures.last() is some(last) and last.train.visits().has(front)
  }
}

// The guests in the return line, and those who have just boarded from it if a train `has_left`.
spec fn Day.returning_before_boarding(self, has_left: Bool) -> Int {
  returning_guests(@lines.everyone())
    + if has_left and @departures.last() is some(last) {
      returning_guests(last.train.visits())
    } else {
      0
    }
}

fn Day.dispatch(edit self, settings: Settings) {
  claim @book == old @book
  claim @departures.last() is some(last)
    and last.time == @now
    and @departures == old @departures + [last]
  claim any Lines.load(_, _, _) returned loaded { @departures.last()?.train == loaded }
  claim @has_boarded_front_of(old @lines.walk_up) and @has_boarded_front_of(old @lines.returning)
  claim @returning_before_boarding(true) == returning_guests(old @lines.everyone())
  claim every visit in old @lines.everyone() { @is_serving(visit) }

  train = @lines.load(settings.share, settings.merge)
  if train.visits().last_where(visit => visit.entry == :walk_up) is some(visit) {
    @last_walk_up_wait = @now - visit.joined_at
  } else {
    // The line is empty. If a long wait stayed on the sign, nobody would join it again.
    @last_walk_up_wait = 0
  }

  @departures.push(Departure { time: @now, train })
}
