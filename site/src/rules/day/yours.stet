// The visitor's own parties: sending one in, and putting off its return time.
part of day

// Puts a party of the visitor's own in the walk-up line, unless that has closed or is shut.
pub fn Day.send_to_line(edit self, size: PartySize, settings: Settings) -> Party? {
  claim (result is not none) == old (@is_open() and not @is_shut())
  claim @lines.returning == old @lines.returning and @lines.singles == old @lines.singles
  claim if result is some(party) {
    party.size == size
      and old @posted_wait(settings) is some(posted)
      and @lines.walk_up
        == old @lines.walk_up + [Visit { party, entry: :walk_up, joined_at: @now, posted }]
  } else {
    @lines.walk_up == old @lines.walk_up
  }

  posted = try @posted_wait(settings)
  party = @your_new_party(size)
  @lines.join(Visit { party, entry: :walk_up, joined_at: @now, posted })
  party
}

// Gives a party of the visitor's own the next return time, if there's one to be had.
pub fn Day.send_for_slot(edit self, size: PartySize, settings: Settings) -> Party? {
  // The party gets the very slot that it was offered, and every other pass stays as it was.
  claim if old @next_slot(size, settings) is some(slot) {
    result is some(party)
      and party.size == size
      and @book.passes == old @book.passes + [Pass { party, slot }]
  } else {
    result is none and @book == old @book
  }

  claim fit_from(old @book.passes.size, @book.passes, old @outlook(settings))
  claim spares_the_minimum(old @book.passes, @book.passes, settings)

  party = @your_new_party(size)
  _ = try @offer_slot(party, closing, settings)
  party
}

// Why a pass can't be put off just now, or none if it can.
pub fn Day.obstacle(self, pass: Pass, settings: Settings) -> Obstacle? {
  claim (result == :all_day) == pass.is_all_day
  claim (result == :past_closing) == (not pass.is_all_day and slot_end(pass.slot) + 30 > closing)

  @book.obstacle(pass, @outlook(settings))
}

// Moves a party's return time back by half an hour, if it has one and nothing stands in the way.
pub fn Day.postpone(edit self, party: Party, settings: Settings) {
  // The party still holds just one pass, for all of it, and nobody else's changes.
  claim if old @book.passes.any(held => held.party == party) {
    passes_of(@book.passes, party.id) == 1 and @book.passes.any(held => held.party == party)
  } else {
    identical(self, old self)
  }

  claim others_than(party, @book.passes) == others_than(party, old @book.passes)

  // Either nothing changes, or the pass moves by just 30 minutes, into seats that were left.
  claim every held in old @book.passes {
    if held.party == party {
      if old @obstacle(held, settings) is none {
        others = others_than(party, old @book.passes)
        @book.passes.last() is some(moved)
          and @book.passes == others + [Pass { ..held, slot: moved.slot }]
          and slot_start(moved.slot) == slot_start(held.slot) + 30
          and can_promise(others, @outlook(settings), moved.slot, party.size)
          and @moved_from.get(party) == (old @moved_from.get(party) else held.slot)
      } else {
        identical(self, old self)
      }
    }
  }

  // No press costs anyone an all-day pass, or the walk-up line its seats.
  claim every held in old @book.passes {
    if held.is_all_day { @book.passes.has(held) }
  }

  claim spares_the_minimum(old @book.passes, @book.passes, settings)

  pass = @book.passes.first_where(held => held.party == party) else return
  proof takes_out_one(@book.passes, pass)
  outlook = @outlook(settings)
  if @book.postpone(pass, outlook) and not @moved_from.has(party) { @moved_from[party] = pass.slot }
}

// The visitor's parties count down from -1, which leaves the crowd its own numbers.
fn Day.your_new_party(edit self, size: PartySize) -> Party {
  @parties_sent += 1
  Party { id: -@parties_sent, size, is_yours: true }
}
