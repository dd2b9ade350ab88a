// The day that's being played, the manager's settings, and the clock that moves them along.
import ./logbook
import ./rules/crowd { Crowd }
import ./rules/day { Day, Fault }
import ./rules/party { Party, PartySize }
import ./rules/report
import ./rules/settings { Settings }
import ./rules/whereabouts

pub table Speed | label: Str | minutes_a_second: F64 {
  slow          | "1×"       | 1.0
  brisk         | "4×"       | 4.0
  fast          | "12×"      | 12.0
}

// The day waits while one of these is open.
pub type OpenDialog = guide | new_day

// A visitor takes over partway through the morning, so that there's something to see at once.
const takeover_time = 120

pub var day = morning()
pub var settings = Settings {}
pub var speed = Speed.slow
pub var dialog: OpenDialog? = none
var is_paused = false
var your_party: Party? = none

pub live is_playing = not @is_paused and @dialog is none and not @day.is_over()
pub live posted_wait = @day.posted_wait(@settings)
pub live waits = report.waits_of(@day.departures)
pub live tallies = report.tally_lines(@waits)
pub live yours = if @your_party is some(party) { whereabouts.find(@day, party) } else { none }

fn morning() -> Day {
  var started = Day(:busy)
  for _ in 0..takeover_time { started.advance(Settings {}) }
  started
}

pub fn start_day(crowd: Crowd) {
  @day = Day(crowd)
  @your_party = none
  @is_paused = false
  @dialog = none
}

pub fn choose(chosen: Settings) { @settings = chosen }

pub fn stop(fault: Fault) { @day.stop(fault) }

pub fn extend_stop(minutes: Size) { @day.extend_stop(minutes) }

pub fn restart() { @day.restart() }

pub fn send_to_line(size: PartySize) { @your_party = @day.send_to_line(size, @settings) }

pub fn send_for_slot(size: PartySize) { @your_party = @day.send_for_slot(size, @settings) }

pub fn show_dialog(shown: OpenDialog?) { @dialog = shown }

pub fn toggle_pause() { @is_paused = not @is_paused }

pub fn set_speed(chosen: Speed) { @speed = chosen }

pub fn advance(minutes: Int) {
  for _ in 0..minutes {
    if @day.is_over() { return }
    @day.advance(@settings)
    if @day.is_over() { logbook.record(@day, @settings) }
  }
}

pub fn run_to_close() {
  while not @day.is_over() { advance(1) }
}

task keep_time {
  run while @is_playing

  var last_frame = await Window.next_frame(), minutes_due = 0.0
  loop {
    frame = await Window.next_frame()

    // A hidden tab gets no frames, so a long gap counts as a short one.
    minutes_due += min(frame - last_frame, 250.0) / 1000.0 * @speed.minutes_a_second
    last_frame = frame
    while minutes_due >= 1.0 {
      advance(1)
      minutes_due -= 1.0
    }
  }
}
