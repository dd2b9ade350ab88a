// How the book of passes may grow. Only claims use these, to compare it before and after a change.
import ./capacity { Outlook, booked_in, can_promise, planned_seats }
import ./clock { Slot, slot_minutes }
import ./party { Visit }
import ./pass { Pass }
import ./settings { Settings }
import ./train { train_seats }

// The first passes are ones that were already held, and each of the rest fits beside all before it.
pub spec fn adds_only_what_fits(before: [Pass], after: [Pass], outlook: Outlook) -> Bool {
  opaque
  any kept in 0..=after.size {
    are_held(after[..kept], before) and fit_from(kept, after, outlook)
  }
}

// A pass that was held before may have become an all-day one.
pub spec fn are_held(passes: [Pass], before: [Pass]) -> Bool {
  every pass in passes {
    before.has(pass) or before.has(Pass { ..pass, is_all_day: false })
  }
}

pub spec fn fit_from(first: Int, passes: [Pass], outlook: Outlook) -> Bool {
  every at, pass in passes {
    if at >= first {
      not pass.is_all_day and can_promise(passes[..at], outlook, pass.slot, pass.party.size)
    }
  }
}

// The passes from `first` on are all-day ones for the parties of a line, one each.
pub spec fn all_day_from(first: Int, passes: [Pass], line: [Visit]) -> Bool {
  first + line.size <= passes.size and every at, visit in line {
    passes[first + at].party == visit.party and passes[first + at].is_all_day
  }
}

// The plan's own cap, which counts on 18 seats a train: no slot gains a promise beyond what those
// leave after the minimum, and none gains any while return times are paused.
pub spec fn keeps_to_the_plan(before: [Pass], after: [Pass], outlook: Outlook) -> Bool {
  every slot: Slot {
    booked_in(after, slot) <= booked_in(before, slot)
      or outlook.is_issuing
        and booked_in(after, slot) <= slot_minutes * (planned_seats - outlook.minimum)
  }
}

// What walk-up guests rely on: no slot gains a promise of the seats that are set aside for them.
// This is looser than `keeps_to_the_plan` on purpose. It goes by a train's 20 real seats and by the
// manager's own settings, so it would still catch a wrong `planned_seats` or a wrong Outlook.
pub spec fn spares_the_minimum(before: [Pass], after: [Pass], settings: Settings) -> Bool {
  every slot: Slot {
    booked_in(after, slot) <= booked_in(before, slot)
      or settings.is_issuing
        and booked_in(after, slot) <= slot_minutes * (train_seats - settings.minimum)
  }
}
