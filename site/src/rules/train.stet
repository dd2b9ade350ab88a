// A train, and how parties are fitted into its rows.
import ./party { PartySize, Visit }

pub const row_count = 5
pub const row_seats = 4
pub const train_seats = row_count * row_seats

pub type Row = Int where 0 <= it < row_count
type Seats = Int where 0 <= it <= row_seats

// Where a party sits: `in_row` of them in `row`, and `behind` of them in the next row.
pub data Seating { visit: Visit, row: Row, in_row: Seats, behind: Seats }

pub fn Seating.seats_in(self, row: Int) -> Seats {
  if row == @row { @in_row } else if row == @row + 1 { @behind } else { 0 }
}

pub type Train { pub readonly seatings: List<Seating> }
  // No row is overfilled.
  claim every row in 0..row_count { @guests_in(row) <= row_seats }
  // Everyone in a party has a seat, in a row that this train has.
  claim every seating in @seatings { is_whole(seating) }

// This counts for itself, so that a slip in `seats_in` can't hide an overfilled row.
spec fn Train.guests_in(self, row: Int) -> Int {
  @seatings.sum(
    seating => (if seating.row == row { seating.in_row } else { 0 })
      + (if seating.row + 1 == row { seating.behind } else { 0 })
  )
}

spec fn is_whole(seating: Seating) -> Bool {
  seating.in_row + seating.behind == seating.visit.party.size
    and (seating.behind == 0 or seating.row + 1 < row_count)
}

pub fn Train.new() -> Train { Train { seatings: [] } }

pub fn Train.visits(self) -> List<Visit> { @seatings.map(seating => seating.visit) }

pub spec fn Train.seatings_of(self, id: Int) -> Int {
  @seatings.count(seating => seating.visit.party.id == id)
}

pub fn Train.riders(self) -> Int { @seatings.sum(seating => seating.visit.party.size) }

fn Train.free_in(self, row: Int) -> Int {
  if row >= row_count { 0 } else { row_seats - @seatings.sum(seating => seating.seats_in(row)) }
}

// A party that's too large for a row puts two in the row behind, so that nobody sits alone.
fn split(size: PartySize) -> (Seats, Seats) {
  if size <= row_seats { (size, 0) } else { (size - 2, 2) }
}

fn Train.fits_at(self, row: Int, size: PartySize) -> Bool {
  (in_row, behind) = split(size)
  in_row <= @free_in(row) and behind <= @free_in(row + 1)
}

fn Train.row_for(self, size: PartySize) -> Row? {
  claim if result is some(row) { @fits_at(row, size) }
  claim if result is none {
    every row in 0..row_count { not @fits_at(row, size) }
  }

  for row in 0..row_count {
    if @fits_at(row, size) { return row }
  }

  none
}

pub fn Train.has_room_for(self, size: PartySize) -> Bool {
  // Any two parties fit on one train, however large they are.
  claim if @seatings.size <= 1 { result }

  // Nobody is turned away from a row that holds all of their party, or from two empty rows
  // together.
  claim every row in 0..row_count {
    if @guests_in(row) + size <= row_seats { result }
  }

  claim every row in 1..row_count {
    if @guests_in(row - 1) == 0 and @guests_in(row) == 0 { result }
  }

  @row_for(size) is not none
}

// Seats the whole party, as near to the front as it fits.
pub fn Train.seat(edit self, visit: Visit) {
  proved require @has_room_for(visit.party.size)
  claim @visits() == old @visits() + [visit]

  row = @row_for(visit.party.size) else panic("the caller found room")
  (in_row, behind) = split(visit.party.size)
  @seatings.push(Seating { visit, row, in_row, behind })
}
