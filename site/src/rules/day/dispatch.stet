// Sending off a train.
part of day

pub data Departure { time: Size, train: Train }

fn Day.dispatch(edit self, settings: Settings) {
  claim @book == old @book
  claim @departures.last() is some(last)
    and last.time == @now
    and @departures == old @departures + [last]
  claim any Lines.load(_, _, _) returned loaded { @departures.last()?.train == loaded }
  claim @has_boarded_front_of(old @lines.walk_up) and @has_boarded_front_of(old @lines.returning)
  claim @returning_before_boarding(true) == returning_guests(old @lines.everyone())
  claim every visit in old @lines.everyone() { @is_serving(visit) }

  train = @lines.load(settings.minimum, settings.merge)
  if train.visits().last_where(visit => visit.entry == :walk_up) is some(visit) {
    @last_walk_up_wait = @now - visit.joined_at
  } else {
    // The line is empty. If a long wait stayed on the sign, nobody would join it again.
    @last_walk_up_wait = 0
  }

  @departures.push(Departure { time: @now, train })
}
