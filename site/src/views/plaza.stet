// The foot of the ride: a sign over each entrance, and the lines behind them.
import ../console
import ../rules/clock { slot_text }
import ./platform { Platform }
import ./queue { Queue }
import ./switchback { Switchback }

const walk_up_ground = Switchback { width: 440, lanes: 9, faces_right: true }
const return_ground = Switchback { width: 330, lanes: 7, faces_right: false }
const single_ground = Switchback { width: 330, lanes: 1, faces_right: false }

pub view Plaza() {
  <div class="plaza speed-{console.speed.name}">
    <div class="entrance entry-walk_up" id="walk-up">
      <Board label="Walk-up wait" lamps={wait_text()}/>
      <Queue name="Walk-up line" line={console.day.lines.walk_up} ground={walk_up_ground}/>
    </div>
    <Platform/>
    <div class="entrance entry-return_time" id="returns">
      <Board label="Next return time" lamps={offer_text()}/>
      <Queue name="Return line" line={console.day.lines.returning} ground={return_ground}/>
      <Queue name="Single riders" line={console.day.lines.singles} ground={single_ground}/>
    </div>
  </div>
}

view Board(label: Str, lamps: Str) {
  <p class="board"><span>{label}</span><strong>{lamps}</strong></p>
}

fn wait_text() -> Text {
  if console.posted_wait is some(wait) { "{wait} min" } else { "Closed" }
}

// The board shows what a pair would get. A larger party may have to take a later slot.
fn offer_text() -> Text {
  if not console.day.is_open() { return "Closed" }
  if not console.settings.is_issuing { return "Paused" }
  slot_text(console.day.next_slot(2, console.settings) else return "All gone")
}
