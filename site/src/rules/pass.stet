// A return time that has been promised to a party.
import ./clock { Slot, closing, slot_end, slot_start }
import ./party { Party }

// A pass becomes an all-day one if the ride is stopped during its slot, and a clearing gives the
// return line passes that are all-day from the start. `is_sent_out` marks any pass that was given
// in exchange for a place in line.
pub data Pass { party: Party, slot: Slot, is_all_day: Bool = false, is_sent_out: Bool = false }

pub fn Pass.expires_at(self) -> Int {
  if @is_all_day { closing } else { slot_end(@slot) }
}

pub fn Pass.is_valid(self, now: Int) -> Bool {
  claim if @is_all_day { result == (slot_start(@slot) <= now < closing) }
  claim if not @is_all_day { result == (slot_start(@slot) <= now < slot_end(@slot)) }

  slot_start(@slot) <= now < @expires_at()
}

pub fn all_day_seats(passes: [Pass]) -> Int {
  passes.sum(pass => if pass.is_all_day { pass.party.size } else { 0 })
}

// Whether a party, all of it, holds a pass in exchange for its place in line.
pub spec fn has_sent_out(passes: [Pass], party: Party) -> Bool {
  any pass in passes { pass.party == party and pass.is_sent_out }
}

pub spec fn passes_of(passes: [Pass], id: Int) -> Int { passes.count(pass => pass.party.id == id) }

pub spec fn others_than(party: Party, passes: [Pass]) -> [Pass] {
  passes.filter(pass => pass.party != party)
}

// Taking out a party's only pass leaves it with none, and everyone else with what they had.
pub proof fn takes_out_one(passes: [Pass], pass: Pass) {
  require passes.has(pass) and passes_of(passes, pass.party.id) == 1
  claim every held in passes {
    if held.party.id == pass.party.id { held == pass }
  }

  claim every id: Int {
    passes_of(others_than(pass.party, passes), id)
      == if id == pass.party.id { 0 } else { passes_of(passes, id) }
  }

  if passes[0] != pass { takes_out_one(passes[1..], pass) }
}
