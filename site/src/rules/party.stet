// The guests, who come in parties that are never split between trains.

pub const largest_party = 6

pub type PartySize = Int where 1 <= it <= largest_party

// `is_yours` marks a party that the person at the console sent in.
pub data Party { id: Int, size: PartySize, is_yours: Bool = false }

// How a party got into a line. An all-day pass is a return time that a breakdown ran into, or a
// place in the return line that was cleared.
pub type Entry = walk_up | return_time | all_day | single

// A party in a line. `posted` is the wait that the sign showed as it joined.
pub data Visit { party: Party, entry: Entry, joined_at: Int = 0, posted: Int = 0 }

pub fn headcount(visits: [Visit]) -> Int { visits.sum(visit => visit.party.size) }

pub spec fn visits_of(visits: [Visit], id: Int) -> Int {
  visits.count(visit => visit.party.id == id)
}

pub spec fn Visit.is_returning(self) -> Bool { @entry is :return_time | :all_day }

pub spec fn returning_guests(visits: [Visit]) -> Int {
  visits.sum(visit => if visit.is_returning() { visit.party.size } else { 0 })
}

pub proof fn reordering_keeps_visits(after: [Visit], before: [Visit]) {
  require is_permutation(after, before)
  claim every id: Int { visits_of(after, id) == visits_of(before, id) }
  claim returning_guests(after) == returning_guests(before)
}
