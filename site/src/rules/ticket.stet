// Follows one party through the day.
import ./clock { Slot }
import ./day { Day }
import ./party { Party, Visit, headcount }
import ./pass { Pass }
import ./train { Seating }

pub type Whereabouts =
  | holding(Pass)
  | in_line(visit: Visit, ahead: Int)
  | rode(seating: Seating, time: Int)

// All that a party's ticket tells. `moved_from` is the slot that it was first given, if it has put
// that off, and `sent_out_at` is the last time that a clearing sent it out.
pub data Ticket { party: Party, whereabouts: Whereabouts, moved_from: Slot?, sent_out_at: Int? }

pub fn ticket_for(day: Day, party: Party) -> Ticket? {
  Ticket {
    party,
    whereabouts: try find(day, party),
    moved_from: day.moved_from.get(party),
    sent_out_at: day.sent_out.last_where(sent => sent.visit.party == party)?.time,
  }
}

fn find(day: Day, party: Party) -> Whereabouts? {
  if day.book.passes.first_where(pass => pass.party == party) is some(pass) {
    return :holding(pass)
  }

  for line in [day.lines.walk_up[..], day.lines.returning[..], day.lines.singles[..]] {
    at = line.find_where(visit => visit.party == party) else continue
    return :in_line(line[at], headcount(line[..at]))
  }

  for departure in day.departures {
    seating =
      departure.train.seatings.first_where(seated => seated.visit.party == party) else continue
    return :rode(seating, departure.time)
  }

  none
}
