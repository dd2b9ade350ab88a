// The book of return times that have been handed out and not yet used.
import ./capacity { Outlook, booked_in, can_promise, plan, slots_on_offer }
import ./clock { Slot, closing, slot_count, slot_end, slot_minutes, slot_start }
import ./party { Party, PartySize, Visit, visits_of }
import ./pass { Pass, others_than, passes_of, takes_out_one }
import ./promises { keeps_to_the_plan }

// A return time is put off by half an hour at a time.
const slots_later = 30 / slot_minutes

// Why a return time can't be put off.
pub type Obstacle = all_day | past_closing | paused | repair | no_room

// Only the functions here can add a pass, change one or take one away.
pub type Book { pub readonly passes: List<Pass> }

pub fn Book.new() -> Book { Book { passes: [] } }

// Returns the earliest slot on offer that has a free seat for everyone in a party.
pub fn Book.next_slot(self, size: PartySize, outlook: Outlook) -> Slot? {
  claim if result is some(slot) { can_promise(@passes, outlook, slot, size) }

  try slots_on_offer(@passes, outlook).find_where(slot => slot.free >= size)
}

// Gives a party the next slot, unless there's none that starts by `latest`.
pub fn Book.issue(
  edit self,
  party: Party,
  outlook: Outlook,
  latest: Int,
  is_sent_out: Bool = false,
) -> Slot? {
  claim if result is some(slot) {
    can_promise(old @passes, outlook, slot, party.size)
      and @passes == old @passes + [Pass { party, slot, is_sent_out }]
  } else {
    @passes == old @passes
  }

  slot = try @next_slot(party.size, outlook)
  if slot_start(slot) > latest { return none }
  @passes.push(Pass { party, slot, is_sent_out })
  slot
}

// Gives each party that's sent out of the return line a pass that's good from now until closing.
pub fn Book.issue_all_day(edit self, line: [Visit], now: Size) {
  require now < closing
  claim @passes.starts_with(old @passes) and @passes.size == old @passes.size + line.size
  claim every at, visit in line {
    pass = @passes[old @passes.size + at]
    pass.party == visit.party
      and pass.is_all_day
      and pass.is_sent_out
      and slot_start(pass.slot) <= now
  }

  claim every id: Int {
    passes_of(@passes, id) == passes_of(old @passes, id) + visits_of(line, id)
  }

  claim every slot: Slot { booked_in(@passes, slot) == booked_in(old @passes, slot) }

  // An all-day pass is good from the start of its slot, so the present one makes it good at once.
  // The party never held that slot, so the pass takes none of its seats and no ticket names it.
  slot = now / slot_minutes
  @passes.append(line.map(visit => Pass {
    party: visit.party,
    slot,
    is_all_day: true,
    is_sent_out: true,
  }))
}

// A later time is a new promise, so it has to fit beside everyone else's like any other.
pub fn Book.obstacle(self, pass: Pass, outlook: Outlook) -> Obstacle? {
  claim if result is none {
    not pass.is_all_day
      and pass.slot + slots_later < slot_count
      and can_promise(
        others_than(pass.party, @passes),
        outlook,
        pass.slot + slots_later,
        pass.party.size,
      )
  }

  if pass.is_all_day { return :all_day }
  slot = Slot.of(pass.slot + slots_later) else return :past_closing
  if not outlook.is_issuing { return :paused }
  if slot_start(slot) < outlook.running_from { return :repair }
  others = @passes.filter(other => other.party != pass.party)
  if plan(others, outlook)[slot].free < pass.party.size { :no_room } else { none }
}

// Puts off a pass, and returns false if it can't. The pass goes to the back of the book, which is
// the order at the gate, so that it gets ahead of nobody who already has the later slot.
pub fn Book.postpone(edit self, pass: Pass, outlook: Outlook) -> Bool {
  proved require @passes.has(pass) and passes_of(@passes, pass.party.id) == 1
  claim result == (old @obstacle(pass, outlook) is none)
  claim if result {
    @passes
      == others_than(pass.party, old @passes) + [Pass { ..pass, slot: pass.slot + slots_later }]
  } else {
    identical(self, old self)
  }

  claim others_than(pass.party, @passes) == others_than(pass.party, old @passes)
  claim every id: Int { passes_of(@passes, id) == passes_of(old @passes, id) }
  claim keeps_to_the_plan(old @passes, @passes, outlook)

  if @obstacle(pass, outlook) is not none { return false }
  proof takes_out_one(@passes, pass)
  @passes.retain(other => other.party != pass.party)
  @passes.push(Pass { ..pass, slot: pass.slot + slots_later })

  // Only the later slot gains any seats.
  prove every slot: Slot {
    slot == pass.slot + slots_later or booked_in(@passes, slot) <= booked_in(old @passes, slot)
  }

  true
}

// Takes the passes of those who have come to the gate, if they're valid.
pub fn Book.admit(edit self, now: Int, has_come: pure fn(Pass) -> Bool) -> List<Pass> {
  claim is_permutation(result + @passes, old @passes)
  claim result == old @passes.filter(pass => pass.is_valid(now) and has_come(pass))
  claim every id: Int {
    passes_of(result, id) + passes_of(@passes, id) == passes_of(old @passes, id)
  }

  admitted = @passes.filter(pass => pass.is_valid(now) and has_come(pass))
  @passes.retain(pass => not (pass.is_valid(now) and has_come(pass)))
  admitted
}

// The ride is stopped, so each pass that could be used now becomes an all-day one.
pub fn Book.rescue(edit self, now: Int) {
  claim every pass in old @passes {
    if slot_start(pass.slot) <= now < slot_end(pass.slot) {
      @passes.has(Pass { ..pass, is_all_day: true })
    } else {
      @passes.has(pass)
    }
  }

  // Nobody gains a pass.
  claim every id: Int { passes_of(@passes, id) <= passes_of(old @passes, id) }

  @passes = @passes.map(pass => rescued(pass, now))
}

fn rescued(pass: Pass, now: Int) -> Pass {
  Pass { ..pass, is_all_day: pass.is_all_day or pass.is_valid(now) }
}

// Drops the passes that have run out by `time`.
pub fn Book.drop_lapsed(edit self, time: Int) {
  claim every pass in old @passes {
    if time < if pass.is_all_day { closing } else { slot_end(pass.slot) } { @passes.has(pass) }
  }

  claim every id: Int { passes_of(@passes, id) <= passes_of(old @passes, id) }

  @passes.retain(pass => time < pass.expires_at())
}
