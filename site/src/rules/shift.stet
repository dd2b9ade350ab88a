// The manager's shift: a day, and a diary of all that has been done to it. A day has no chance in
// it beyond its crowd, so the diary is enough to play it again.
import json { Json }
import ./crowd { Crowd }
import ./day { Day, Fault }
import ./party { Party, PartySize }
import ./settings { Settings }

// How much longer a repair takes each time that it runs over.
pub const overrun_minutes = 15

pub type Move =
  | let_a_minute_pass
  | choose(Settings)
  | stop(Fault)
  | extend_stop
  | restart
  | clear_lines
  | send_to_line(PartySize)
  | send_for_slot(PartySize)
  | postpone

pub Move is Json

pub data Diary { crowd: Crowd, moves: List<Move> }

pub Diary is Json

// Other files can change a shift only by a move, so nothing is left out of its diary.
pub type Shift {
  pub readonly diary: Diary,
  pub readonly day: Day,
  pub readonly settings: Settings = Settings {},
  pub readonly your_party: Party? = none,
}

pub fn Shift.new(diary: Diary) -> Shift {
  var shift = Shift { diary: Diary { crowd: diary.crowd, moves: [] }, day: Day(diary.crowd) }
  for move in diary.moves { shift.make(move) }
  shift
}

pub fn Shift.make(edit self, move: Move) {
  @diary.moves.push(move)
  match move {
    :let_a_minute_pass => @day.advance(@settings)
    :choose(chosen) => @settings = chosen
    :stop(fault) => @day.stop(fault)
    :extend_stop => @day.extend_stop(overrun_minutes)
    :restart => @day.restart()
    :clear_lines => @day.clear_lines(@settings)
    :send_to_line(size) => @your_party = @day.send_to_line(size, @settings)
    :send_for_slot(size) => @your_party = @day.send_for_slot(size, @settings)
    :postpone => if @your_party is some(party) { @day.postpone(party, @settings) }
  }
}
