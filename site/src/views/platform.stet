// The last train to leave, seen from above, with each party joined up across its seats.
import ../console
import ../rules/clock { time_text }
import ../rules/train { Seating, Train, row_count, row_seats, train_seats }

const seat_pitch = 34
const row_pitch = 48

pub view Platform() {
  live last = console.day.departures.last()
  live train = @last?.train else Train()

  <figure class="platform" class.held={console.day.is_stopped()}>
    <svg viewBox="0 0 190 272" aria-hidden="true">
      <path class="rails" d="M68 0V272M122 0V272"/>
      <path class="nose" d="M24 32Q40 10 95 2Q150 10 166 32Z"/>
      for row in 0..row_count {
        <rect class="car" x="19" y={row_y(row) - 21} width="152" height="42" rx="11"/>
        for seat in 0..row_seats {
          <circle class="seat" cx={seat_x(seat)} cy={row_y(row)} r="11"/>
        }
      }
      for index, seating in @train.seatings key seating.visit.party.id {
        <Riders seating={seating} earlier={@train.seatings[..index]}/>
      }
    </svg>
    <figcaption class="hint">
      if @last is some(last) {
        "{time_text(last.time)} train · {@train.riders()} of {train_seats} seats"
      } else {
        "No train has left yet"
      }
    </figcaption>
  </figure>
}

// Rows fill from the left, so a party sits beside those who were seated `earlier`.
view Riders(seating: Seating, earlier: [Seating]) {
  row = seating.row
  first = earlier.sum(other => other.seats_in(row))
  first_behind = earlier.sum(other => other.seats_in(row + 1))

  <g class="riders entry-{seating.visit.entry.name}" class.yours={seating.visit.party.is_yours}>
    if seating.behind > 0 {
      <path
        class="link"
        d="M{seat_x(first + 1)} {row_y(row)}L{seat_x(first_behind + 1)} {row_y(row + 1)}"
      />
      <Bench row={row + 1} first={first_behind} count={seating.behind}/>
    }
    <Bench row={row} first={first} count={seating.in_row}/>
  </g>
}

view Bench(row: Int, first: Int, count: Int) {
  <path class="bench" d="M{seat_x(first)} {row_y(row)}H{seat_x(first + count - 1)}"/>
  for seat in first..first + count {
    <circle class="rider" cx={seat_x(seat)} cy={row_y(row)} r="7"/>
  }
}

fn seat_x(seat: Int) -> Int { 44 + seat * seat_pitch }

fn row_y(row: Int) -> Int { 54 + row * row_pitch }
