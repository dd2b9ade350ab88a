// Finds one party in the day.
import ./day { Day }
import ./party { Party, Visit, headcount }
import ./pass { Pass }
import ./train { Seating }

pub type Whereabouts =
  | holding(Pass)
  | in_line(visit: Visit, ahead: Int)
  | rode(seating: Seating, time: Int)

pub fn find(day: Day, party: Party) -> Whereabouts? {
  if day.book.passes.first_where(pass => pass.party == party) is some(pass) {
    return :holding(pass)
  }

  for line in [day.lines.walk_up[..], day.lines.returning[..], day.lines.singles[..]] {
    at = line.find_where(visit => visit.party == party) else continue
    return :in_line(line[at], headcount(line[..at]))
  }

  for departure in day.departures {
    seating =
      departure.train.seatings.first_where(seated => seated.visit.party == party) else continue
    return :rode(seating, departure.time)
  }

  none
}
