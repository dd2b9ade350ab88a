// What guests can rely on in every minute. Only claims use these, and most compare the day with how
// it stood `before` that minute.
part of day

// Until closing, the only way to lose a slot that a breakdown ran into is to use it.
spec fn Day.keeps_missed_slots(self, before: Day) -> Bool {
  every pass in before.book.passes {
    if before.owes_all_day(pass) {
      @book.passes.has(Pass { ..pass, is_all_day: true })
        or @is_serving(Visit { party: pass.party, entry: :all_day, joined_at: before.now })
    }
  }
}

// Nor is any other pass lost before its slot has ended.
spec fn Day.keeps_coming_slots(self, before: Day) -> Bool {
  every pass in before.book.passes {
    if not (before.owes_all_day(pass) or before.is_no_show(pass)) {
      @book.passes.has(pass)
        or @is_serving(Visit { party: pass.party, entry: :return_time, joined_at: before.now })
    }
  }
}

// A pass that was given for a place in line never runs out: the only way to lose it is to use it.
spec fn Day.keeps_passes_from_clearings(self, before: Day) -> Bool {
  every pass in before.book.passes {
    if pass.is_sent_out {
      has_sent_out(@book.passes, pass.party)
        or @is_serving(Visit { party: pass.party, entry: :return_time, joined_at: before.now })
        or @is_serving(Visit { party: pass.party, entry: :all_day, joined_at: before.now })
    }
  }
}

// New slots come only from what's left, under the minimum that the manager has set. The return line
// counts as it stood once the gate had let this minute's guests in.
spec fn Day.promises_only_what_was_left(self, before: Day, settings: Settings) -> Bool {
  every in_return_line: Size {
    if in_return_line == @returning_before_boarding(before.is_running()) {
      outlook = Outlook { ..before.outlook(settings), in_return_line }
      adds_only_what_fits(before.book.passes, @book.passes, outlook)
    }
  }
}

spec fn Day.keeps_shut_entrances_shut(self, before: Day) -> Bool {
  if before.is_shut() {
    @lines.walk_up == before.lines.walk_up and @lines.singles == before.lines.singles
  }
}

// In a minute, the only way out of a line is onto a train.
spec fn Day.loses_nobody_in_line(self, before: Day) -> Bool {
  every visit in before.lines.everyone() { @is_serving(visit) }
}

// A ride that's been taken stays on record, too.
spec fn Day.sends_one_train_if_running(self, before: Day) -> Bool {
  if before.is_running() {
    @departures.last() is some(last)
      and last.time == before.now
      and @departures == before.departures + [last]
  } else {
    @departures == before.departures
  }
}

// Nobody gets ahead of those at the front of the two main lines, who have the next train.
spec fn Day.serves_the_fronts_first(self, before: Day) -> Bool {
  if before.is_running() {
    @has_boarded_front_of(before.lines.walk_up) and @has_boarded_front_of(before.lines.returning)
  } else {
    @lines.walk_up.starts_with(before.lines.walk_up)
      and @lines.returning.starts_with(before.lines.returning)
  }
}

// A party joins the single-rider line only if it's open and they're alone. Any other joins the
// walk-up line, and is told what the sign says.
spec fn Day.may_join(self, visit: Visit, settings: Settings) -> Bool {
  visit.joined_at == @now
    and if visit.entry == :single {
      settings.has_single_line and visit.party.size == 1
    } else {
      visit.entry == :walk_up and @posted_wait(settings) == visit.posted
    }
}

spec fn Day.is_running(self) -> Bool { not (@is_over() or @is_stopped()) }

// Whether a breakdown has run into this pass's slot, or is doing so now.
spec fn Day.owes_all_day(self, pass: Pass) -> Bool {
  @now < closing
    and (pass.is_all_day or @is_stopped() and slot_start(pass.slot) <= @now < slot_end(pass.slot))
}

// Whether this is the last minute of a pass's slot, and its party still isn't at the gate.
spec fn Day.is_no_show(self, pass: Pass) -> Bool {
  @now + 1 == slot_end(pass.slot) and not has_come_back(pass, @now, @reopens_at())
}

// Whether a party is in a line, or on the train that has just left.
spec fn Day.is_serving(self, visit: Visit) -> Bool {
  @lines.everyone().has(visit)
    or (@departures.last() is some(last) and last.train.visits().has(visit))
}

// Whether the party at the front of `line`, if it has one, is on the train that has just left.
spec fn Day.has_boarded_front_of(self, line: [Visit]) -> Bool {
  if line.first() is some(front) {
    @departures.last() is some(last) and last.train.visits().has(front)
  }
}

// The guests in the return line, and those who have just boarded from it if a train `has_left`.
spec fn Day.returning_before_boarding(self, has_left: Bool) -> Int {
  returning_guests(@lines.everyone())
    + if has_left and @departures.last() is some(last) {
      returning_guests(last.train.visits())
    } else {
      0
    }
}
