// What each party of the crowd does as it arrives: ride single, take a return time, stand in line
// or walk away.
part of day

// A guest who's alone picks the single-rider line while it's shorter than this.
pub const single_line_limit = 24

fn Day.receive_crowd(edit self, posted: Int?, settings: Settings) {
  claim @has_only_received(old self, posted, settings)

  for arrival in @crowd.arrivals(@now) { @receive(arrival, posted, settings) }
}

fn Day.receive(edit self, arrival: Arrival, posted: Int?, settings: Settings) {
  claim @has_only_received(old self, posted, settings)

  party = @new_party(arrival.size)
  is_single_line_open = settings.has_single_line and posted is not none
  if party.size == 1 and is_single_line_open and @lines.singles.size < single_line_limit {
    @lines.join(Visit { party, entry: :single, joined_at: @now })
    return
  }

  if @offer_slot(party, @now + arrival.slot_patience, settings) is not none { return }
  if posted is some(wait) and wait <= arrival.line_patience {
    @lines.join(Visit { party, entry: :walk_up, joined_at: @now, posted: wait })
  } else {
    @turned_away += party.size
  }
}

// Arrivals only add to the book and the lines. Their return times come from what's left, and those
// who join the walk-up line are told what's posted. If nothing is, nobody joins a line.
spec fn Day.has_only_received(self, before: Day, posted: Int?, settings: Settings) -> Bool {
  @book.passes.starts_with(before.book.passes)
    and fit_from(before.book.passes.size, @book.passes, before.outlook(settings))
    and spares_the_minimum(before.book.passes, @book.passes, settings)
    and (every visit in @lines.walk_up {
      before.lines.walk_up.has(visit) or posted == visit.posted
    })
    and @lines.walk_up.starts_with(before.lines.walk_up)
    and @lines.returning == before.lines.returning
    and (posted is not none or @lines == before.lines)
    and every visit in before.lines.everyone() { @lines.everyone().has(visit) }
}

fn Day.new_party(edit self, size: PartySize) -> Party {
  @parties_seen += 1
  Party { id: @parties_seen, size }
}
