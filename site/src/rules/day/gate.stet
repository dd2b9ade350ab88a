// The return gate, where a pass becomes a place in the return line.
part of day

fn Day.run_return_gate(edit self) {
  claim every pass in old @book.passes {
    if old @owes_all_day(pass) {
      @book.passes.has(Pass { ..pass, is_all_day: true })
        or @lines.returning.has(Visit { party: pass.party, entry: :all_day, joined_at: old @now })
    }
  }

  claim every pass in old @book.passes {
    if not old (@owes_all_day(pass) or @is_no_show(pass)) {
      @book.passes.has(pass)
        or @lines.returning.has(Visit { party: pass.party, entry: :return_time, joined_at: @now })
    }
  }

  claim every pass in @book.passes {
    @now + 1 < if pass.is_all_day { closing } else { slot_end(pass.slot) }
  }

  claim @lines.walk_up == old @lines.walk_up and @lines.returning.starts_with(old @lines.returning)
  claim are_held(@book.passes, old @book.passes)
  claim every slot: Slot {
    booked_in(@book.passes, slot) <= booked_in(old @book.passes, slot)
  }

  (now, reopens_at) = (@now, @reopens_at())
  if @is_stopped() { @book.rescue(now) }
  admitted = @book.admit(now, pass => has_come_back(pass, now, reopens_at))
  prove every id: Int {
    visits_of(admitted.map(pass => visit_for(pass, now)), id) == passes_of(admitted, id)
  }

  @lines.returning.append(admitted.map(pass => visit_for(pass, now)))
  @book.drop_lapsed(now + 1)
}

fn visit_for(pass: Pass, now: Int) -> Visit {
  Visit {
    party: pass.party,
    entry: if pass.is_all_day { :all_day } else { :return_time },
    joined_at: now,
  }
}
