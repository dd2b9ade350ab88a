// What each party of the crowd does as it arrives: ride single, take a return time, stand in line
// or walk away.
part of day

// A guest who's alone picks the single-rider line while it's shorter than this.
pub const single_line_limit = 24

fn Day.receive_crowd(edit self, posted: Int?, settings: Settings) {
  claim @book.passes.starts_with(old @book.passes)
  claim fit_from(old @book.passes.size, @book.passes, old @outlook(settings))
  claim spares_the_minimum(old @book.passes, @book.passes, settings)
  claim every visit in @lines.walk_up { (old @lines.walk_up).has(visit) or posted == visit.posted }
  claim @lines.walk_up.starts_with(old @lines.walk_up)
  claim @lines.returning == old @lines.returning
  claim if posted is none { @lines == old @lines }
  claim every visit in old @lines.everyone() { @lines.everyone().has(visit) }

  for arrival in @crowd.arrivals(@now) { @receive(arrival, posted, settings) }
}

fn Day.receive(edit self, arrival: Arrival, posted: Int?, settings: Settings) {
  claim @book.passes.starts_with(old @book.passes)
  claim fit_from(old @book.passes.size, @book.passes, old @outlook(settings))
  claim spares_the_minimum(old @book.passes, @book.passes, settings)
  claim every visit in @lines.walk_up { (old @lines.walk_up).has(visit) or posted == visit.posted }
  claim @lines.walk_up.starts_with(old @lines.walk_up)
  claim @lines.returning == old @lines.returning
  claim if posted is none { @lines == old @lines }
  claim every visit in old @lines.everyone() { @lines.everyone().has(visit) }

  party = @new_party(arrival.size)
  is_single_line_open = settings.has_single_line and posted is not none
  if party.size == 1 and is_single_line_open and @lines.singles.size < single_line_limit {
    @lines.join(Visit { party, entry: :single, joined_at: @now })
    return
  }

  if @offer_slot(party, @now + arrival.slot_patience, settings) is not none { return }
  if posted is some(wait) and wait <= arrival.line_patience {
    @lines.join(Visit { party, entry: :walk_up, joined_at: @now, posted: wait })
  } else {
    @turned_away += party.size
  }
}

fn Day.new_party(edit self, size: PartySize) -> Party {
  @parties_seen += 1
  Party { id: @parties_seen, size }
}
