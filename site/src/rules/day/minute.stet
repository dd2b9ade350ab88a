// One minute of the day, and all that guests can rely on it to do.
part of day

pub fn Day.advance(edit self, settings: Settings) {
  // Until closing, the only way to lose a slot that a breakdown ran into is to use it.
  claim every pass in old @book.passes {
    if old @owes_all_day(pass) {
      @book.passes.has(Pass { ..pass, is_all_day: true })
        or @is_serving(Visit { party: pass.party, entry: :all_day, joined_at: old @now })
    }
  }

  // Nor is any other pass lost before its slot has ended.
  claim every pass in old @book.passes {
    if not old (@owes_all_day(pass) or @is_no_show(pass)) {
      @book.passes.has(pass)
        or @is_serving(Visit { party: pass.party, entry: :return_time, joined_at: old @now })
    }
  }

  // A pass that was given for a place in line never runs out: the only way to lose it is to use it.
  claim every pass in old @book.passes {
    if pass.is_sent_out {
      has_sent_out(@book.passes, pass.party)
        or @is_serving(Visit { party: pass.party, entry: :return_time, joined_at: old @now })
        or @is_serving(Visit { party: pass.party, entry: :all_day, joined_at: old @now })
    }
  }

  // Nobody gets in by an entrance that's shut.
  claim if old @is_shut() {
    @lines.walk_up == old @lines.walk_up and @lines.singles == old @lines.singles
  }

  // New slots come only from what's left, under the minimum that the manager has set.
  claim spares_the_minimum(old @book.passes, @book.passes, settings)
  claim every in_return_line: Size {
    if in_return_line == @returning_before_boarding(not old (@is_over() or @is_stopped())) {
      outlook = Outlook { ..old @outlook(settings), in_return_line }
      adds_only_what_fits(old @book.passes, @book.passes, outlook)
    }
  }

  // In a minute, the only way out of a line is onto a train, and a ride that's been taken stays on
  // record.
  claim every visit in old @lines.everyone() { @is_serving(visit) }
  claim if old (@is_over() or @is_stopped()) {
    @departures == old @departures
  } else {
    @departures.last() is some(last)
      and last.time == old @now
      and @departures == old @departures + [last]
  }

  // Nobody gets ahead of those at the front of the two main lines, who have the next train.
  claim if old (@is_over() or @is_stopped()) {
    @lines.walk_up.starts_with(old @lines.walk_up)
      and @lines.returning.starts_with(old @lines.returning)
  } else {
    @has_boarded_front_of(old @lines.walk_up) and @has_boarded_front_of(old @lines.returning)
  }

  // The train is loaded, and the sign is set, as the manager chose. Guests are told what it says.
  claim before Lines.load(_, share, merge) { share == settings.share and merge == settings.merge }
  claim if not old @is_over() { @signs == old @signs + [old @posted_wait(settings)] }
  claim before Day.receive_crowd(_, told, _) { told == old @posted_wait(settings) }
  claim before Lines.join(_, visit) {
    visit.joined_at == old @now
      and if visit.entry == :single {
        settings.has_single_line and visit.party.size == 1
      } else {
        visit.entry == :walk_up and old @posted_wait(settings) == visit.posted
      }
  }

  claim @now == old @now + if old @is_over() { 0 } else { 1 }
  claim @stops == old @stops

  if @is_over() { return }
  posted = @posted_wait(settings)
  @signs.push(posted)
  @run_return_gate()
  spec (kept, outlook_at_gate) = (@book.passes.size, @outlook(settings))
  @receive_crowd(posted, settings)
  prove are_held(@book.passes[..kept], old @book.passes)
  prove adds_only_what_fits(old @book.passes, @book.passes, outlook_at_gate)
  prove outlook_at_gate == @outlook(settings)
  prove outlook_at_gate.in_return_line == returning_guests(@lines.everyone())
  if not @is_stopped() { @dispatch(settings) }
  @now += 1
  prove outlook_at_gate.in_return_line == @returning_before_boarding(not old @is_stopped())
  prove outlook_at_gate
    == Outlook { ..old @outlook(settings), in_return_line: outlook_at_gate.in_return_line }
  prove adds_only_what_fits(old @book.passes, @book.passes, outlook_at_gate)
}
