// The day that's being played, the manager's settings, and the clock that moves them along.
import storage
import ./logbook
import ./rules/crowd { Crowd }
import ./rules/day { Fault }
import ./rules/party { PartySize }
import ./rules/report
import ./rules/settings { Settings }
import ./rules/shift { Diary, Move, Shift }
import ./rules/ticket { ticket_for }

pub table Speed | label: Str | minutes_a_second: F64 {
  slow          | "1×"       | 1.0
  brisk         | "4×"       | 4.0
  fast          | "12×"      | 12.0
}

// The day waits while one of these is open.
pub type OpenDialog = guide | new_day

// A visitor takes over partway through the morning, so that there's something to see at once.
const takeover_time = 120

// Each tab plays its own day. A failed save gets no notice, which would come back every minute.
live saved = storage.slot("shift", morning(), area: :session, shows_notice: false)

var shift = Shift(@saved.value)
pub var speed = Speed.slow
pub var dialog: OpenDialog? = none

// After a reload, the day waits where it was.
var is_paused = @saved.found is not none

pub live day = @shift.day
pub live settings = @shift.settings
pub live is_playing = not @is_paused and @dialog is none and not @day.is_over()
pub live posted_wait = @day.posted_wait(@settings)
pub live waits = report.waits_of(@day.departures)
pub live tallies = report.tally_lines(@waits)
pub live standing = report.tally_standing(@waits, @day.sent_out)
pub live ticket = if @shift.your_party is some(party) { ticket_for(@day, party) } else { none }

fn morning() -> Diary {
  Diary { crowd: :busy, moves: List.filled(takeover_time, Move.let_a_minute_pass) }
}

pub fn start_day(crowd: Crowd) {
  @shift = Shift(Diary { crowd, moves: [:choose(@settings)] })
  @saved.set(@shift.diary)
  @is_paused = false
  @dialog = none
}

fn make(move: Move) {
  @shift.make(move)
  @saved.set(@shift.diary)
}

pub fn choose(chosen: Settings) { make(:choose(chosen)) }

pub fn stop(fault: Fault) { make(:stop(fault)) }

pub fn extend_stop() { make(:extend_stop) }

pub fn restart() { make(:restart) }

pub fn clear_lines() { make(:clear_lines) }

pub fn send_to_line(size: PartySize) { make(:send_to_line(size)) }

pub fn send_for_slot(size: PartySize) { make(:send_for_slot(size)) }

pub fn postpone() { make(:postpone) }

pub fn show_dialog(shown: OpenDialog?) { @dialog = shown }

pub fn toggle_pause() { @is_paused = not @is_paused }

pub fn set_speed(chosen: Speed) { @speed = chosen }

// Plays that many minutes, or as many as the day has left.
pub fn advance(minutes: Int) {
  for _ in 0..minutes {
    if @shift.day.is_over() { break }
    @shift.make(:let_a_minute_pass)
    if @shift.day.is_over() { logbook.record(@shift.day, @shift.settings) }
  }

  @saved.set(@shift.diary)
}

pub fn run_to_close() { advance(Int.max_value()) }

// The day is saved before its first move, or a reload would be taken for a new tab.
task save_at_once { @saved.set(@shift.diary) }

task keep_time {
  run while @is_playing

  var last_frame = await Window.next_frame(), minutes_due = 0.0
  loop {
    frame = await Window.next_frame()

    // A hidden tab gets no frames, so a long gap counts as a short one.
    minutes_due += min(frame - last_frame, 250.0) / 1000.0 * @speed.minutes_a_second
    last_frame = frame
    while minutes_due >= 1.0 {
      advance(1)
      minutes_due -= 1.0
    }
  }
}
