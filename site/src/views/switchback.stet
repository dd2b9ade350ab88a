// Lays a line out in lanes that wind back and forth, with each party standing two abreast.
import ../rules/party { PartySize, Visit }

pub const lane_height = 25
pub const guest_pitch = 8
const party_gap = 5
const margin = 6

// The front of the line is in the top lane, at its right end if `faces_right`.
pub data Switchback { width: Int, lanes: Int, faces_right: Bool }

// A party, and the middle of the ground that it stands on.
pub data Spot { key id: Int, visit: Visit, x: Int, y: Int }

pub fn party_length(size: PartySize) -> Int { size.ceil_div(2) * guest_pitch }

// Returns a spot for as many parties as fit, from the front of the line.
pub fn Switchback.arrange(self, line: [Visit]) -> List<Spot> {
  var spots = List<Spot>(), lane = 0, filled = margin
  for visit in line {
    length = party_length(visit.party.size)
    if filled + length > @width - margin { (lane, filled) = (lane + 1, margin) }
    if lane == @lanes { break }
    middle = filled + length / 2
    x = if @starts_right(lane) { @width - middle } else { middle }
    spots.push(Spot { id: visit.party.id, visit, x, y: lane * lane_height + lane_height / 2 })
    filled += length + party_gap
  }

  spots
}

pub fn Switchback.starts_right(self, lane: Int) -> Bool { (lane % 2 == 0) == @faces_right }
