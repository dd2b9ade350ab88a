// One minute of the day. guarantees.stet spells out the claims that have names.
part of day

pub fn Day.advance(edit self, settings: Settings) {
  claim @keeps_missed_slots(old self)
  claim @keeps_coming_slots(old self)
  claim @keeps_passes_from_clearings(old self)
  claim @promises_only_what_was_left(old self, settings)
  claim spares_the_minimum(old @book.passes, @book.passes, settings)
  claim @keeps_shut_entrances_shut(old self)
  claim @loses_nobody_in_line(old self)
  claim @sends_one_train_if_running(old self)
  claim @serves_the_fronts_first(old self)

  // The train is loaded, and the sign is set, as the manager chose. Guests are told what it says.
  claim before Lines.load(_, minimum, merge) {
    minimum == settings.minimum and merge == settings.merge
  }

  claim if not old @is_over() { @signs == old @signs + [old @posted_wait(settings)] }
  claim before Day.receive_crowd(_, told, _) { told == old @posted_wait(settings) }
  claim before Lines.join(_, visit) { (old self).may_join(visit, settings) }

  claim @now == old @now + if old @is_over() { 0 } else { 1 }
  claim @stops == old @stops

  if @is_over() { return }
  posted = @posted_wait(settings)
  @signs.push(posted)
  @let_guests_in(posted, settings)
  if not @is_stopped() { @dispatch(settings) }
  @now += 1
}

// The gate runs first, so the crowd's return times fit beside the return line as the gate leaves
// it.
fn Day.let_guests_in(edit self, posted: Int?, settings: Settings) {
  claim adds_only_what_fits(old @book.passes, @book.passes, @outlook(settings))

  // Saying what stays the same more than halves the time that `advance` takes to prove.
  claim @outlook(settings)
    == Outlook { ..old @outlook(settings), in_return_line: headcount(@lines.returning) }
  claim @is_stopped() == old @is_stopped() and @departures == old @departures

  @run_return_gate()
  spec kept = @book.passes.size
  @receive_crowd(posted, settings)

  // This shows the prover where the old passes end and the new ones begin.
  prove are_held(@book.passes[..kept], old @book.passes)
}
