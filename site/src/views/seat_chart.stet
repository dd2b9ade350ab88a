// A bar for each slot. Its seats that have left are solid, and those still to leave are striped.
import ../console
import ../rules/capacity { SlotPlan }
import ../rules/clock { Slot, slot_count, slot_minutes, slot_start, slot_text }
import ../rules/party { Entry }
import ../rules/report
import ../rules/train { train_seats }
import ./chart { DayChart }
import ./chart/band { Band }

const slot_seats = slot_minutes * train_seats

// The parts of a bar, from the bottom up.
table Use     | label: Str          | words: Str                  | tint: Literal       | is_planned: Bool {
  walk_up     | "Walk-up"           | "walked up"                 | "entry-walk_up"     | false
  return_time | "Return time"       | "came at their return time" | "entry-return_time" | false
  all_day     | "Backlog"           | "used an all-day pass"      | "entry-all_day"     | false
  single      | "Single rider"      | "rode single"               | "entry-single"      | false
  minimum     | "Kept for walk-ups" | "kept for walk-ups"         | "entry-walk_up"     | true
  promised    | "Promised"          | "promised"                  | "entry-return_time" | true
  backlog     | "Held for backlog"  | "held for the backlog"      | "entry-all_day"     | true
  free        | "Free"              | "free"                      | "free-seats"        | true
}

data Piece { key use: Use, from: Int, seats: Int }

pub view SeatChart() {
  live boarded = Entry.all.map(entry => report.boarded_by_slot(console.waits, entry))
  live plans = capacity.plan(console.day.book.passes, console.day.outlook(console.settings))
  live bars = List.filled_by(slot_count, slot => stack(@boarded, slot, @plans[slot]))
  live bands = List.filled_by(slot_count, slot => Band {
    start: slot_start(slot),
    minutes: slot_minutes,
    tip: describe(slot, @bars[slot]),
  })

  <section class="panel" id="seats">
    <hgroup>
      <h2>"Where the seats go"</h2>
      <p class="hint">"By 15-minute slot. Solid seats have left, and striped ones are planned."</p>
    </hgroup>
    <DayChart name="seats" label="Seats in each slot of the day" top={slot_seats} bands={@bands}>
      <pattern
        id="planned-stripes"
        width="7"
        height="7"
        patternUnits="userSpaceOnUse"
        patternTransform="rotate(45)"
      >
        <rect class="stripe" width="7" height="2.5"/>
      </pattern>
      for slot in 0..slot_count {
        <Bar slot={slot} pieces={@bars[slot]}/>
      }
    </DayChart>
    <ul class="legend">
      for use in Use.all {
        <li class={use.tint} class.planned={use.is_planned}>{use.label}</li>
      }
      <li class="stopped">"Stopped"</li>
    </ul>
  </section>
}

view Bar(slot: Slot, pieces: List<Piece>) {
  <g class="bar">
    for piece in pieces {
      <rect
        class="piece {piece.use.tint}"
        x={slot_start(slot) + 1}
        y={piece.from}
        width={slot_minutes - 2}
        height={piece.seats}
      />
      if piece.use.is_planned {
        <rect
          class="stripes"
          fill="url(#planned-stripes)"
          x={slot_start(slot) + 1}
          y={piece.from}
          width={slot_minutes - 2}
          height={piece.seats}
        />
      }
    }
  </g>
}

fn stack(boarded: [List<Int>], slot: Slot, plan: SlotPlan) -> List<Piece> {
  var pieces = List<Piece>(), from = 0
  for use in Use.all {
    seats = match use {
      :walk_up => boarded[Int(Entry.walk_up)][slot]
      :return_time => boarded[Int(Entry.return_time)][slot]
      :all_day => boarded[Int(Entry.all_day)][slot]
      :single => boarded[Int(Entry.single)][slot]
      :minimum => plan.walk_up
      :promised => plan.booked - plan.carried_over
      :backlog => plan.backlog
      :free => plan.free
    }

    if seats > 0 { pieces.push(Piece { use, from, seats }) }
    from += seats
  }

  pieces
}

fn describe(slot: Slot, pieces: [Piece]) -> Text {
  if pieces.is_empty() { return "{slot_text(slot)}: no seats" }
  "{slot_text(slot)}: " + pieces.map(piece => "{piece.seats} {piece.use.words}").join(", ")
}
