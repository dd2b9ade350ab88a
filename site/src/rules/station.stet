// The three lines, and how they merge onto a train.
import ./party { Visit, headcount, reordering_keeps_visits, returning_guests, visits_of }
import ./train { Train }

// The loader looks this many parties down a line for one that fits a gap.
const reach = 4

// The seats on each train that go to the walk-up line first. At its most, this still leaves room
// for the largest party at the front of the return line.
pub type Minimum = Int where 4 <= it <= 14

// Who gets the seats that are left once the walk-up line has had its minimum.
pub type Merge = returns_first | take_turns | longest_wait

pub data Lines { walk_up: List<Visit> = [], returning: List<Visit> = [], singles: List<Visit> = [] }

pub spec fn Lines.everyone(self) -> [Visit] { @walk_up + @returning + @singles }

// Everyone stands in the line that they came for.
pub spec fn Lines.has_each_in_own_line(self) -> Bool {
  (every visit in @walk_up { visit.entry == :walk_up })
    and (every visit in @returning { visit.is_returning() })
    and (every visit in @singles { visit.entry == :single })
}

pub fn Lines.is_empty(self) -> Bool {
  @walk_up.is_empty() and @returning.is_empty() and @singles.is_empty()
}

pub fn Lines.guests(self) -> Int {
  headcount(@walk_up) + headcount(@returning) + headcount(@singles)
}

pub fn Lines.join(edit self, visit: Visit) {
  match visit.entry {
    :walk_up => @walk_up.push(visit)
    :return_time | :all_day => @returning.push(visit)
    :single => @singles.push(visit)
  }
}

pub fn Lines.load(edit self, minimum: Minimum, merge: Merge) -> Train {
  // Each party is either on this train or still in line. None is split, lost or seated twice.
  claim is_permutation(result.visits() + @everyone(), old @everyone())
  claim every id: Int {
    result.seatings_of(id) + visits_of(@everyone(), id) == visits_of(old @everyone(), id)
  }

  claim returning_guests(result.visits()) + returning_guests(@everyone())
    == returning_guests(old @everyone())
  claim if old @has_each_in_own_line() { @has_each_in_own_line() }

  // However large it is, the party at the front of each main line is never passed over.
  claim if old @walk_up.first() is some(front) { result.visits().has(front) }
  claim if old @returning.first() is some(front) { result.visits().has(front) }

  // Before the chosen merge shares out any seats, the walk-up line has had its minimum or has
  // nobody within reach who fits. Only one other party, from the return line, has boarded by then.
  claim Lines.board_merged called
  claim before Lines.board_merged(lines, train, chosen) {
    chosen == merge
      and (headcount(old @walk_up) - headcount(lines.walk_up) >= minimum
        or is_stuck(lines.walk_up, train))
      and lines.returning.size >= old @returning.size - 1
      and lines.singles == old @singles
  }

  var train = Train()
  _ = board_next(edit @returning, edit train)
  prove train.seatings.size <= 1  // So there's still room for the front of the walk-up line.
  board_minimum(edit @walk_up, edit train, minimum)
  @board_merged(edit train, merge)
  board_all(edit @singles, edit train)
  prove every id: Int { train.seatings_of(id) == visits_of(train.visits(), id) }
  proof reordering_keeps_visits(train.visits() + @everyone(), old @everyone())
  train
}

// Boards the first party within reach that fits, and returns how many seats it took.
fn board_next(edit line: List<Visit>, edit train: Train) -> Int {
  claim is_permutation(train.visits() + line, old train.visits() + old line)
  claim every visit in line { (old line).has(visit) }
  claim every visit in old train.visits() { train.visits().has(visit) }
  claim result == headcount(old line) - headcount(line)
  claim train.seatings.size <= old train.seatings.size + 1
  claim if result == 0 { is_stuck(line, train) }
  claim if old train.seatings.size <= 1 and old line.first() is some(front) {
    train.visits().has(front)
  }

  at = line.first_items(reach).find_where(visit => train.has_room_for(visit.party.size))
    else return 0
  visit = line.remove(at)
  train.seat(visit)
  visit.party.size
}

// None of the first four parties fits in the seats that are left.
spec fn is_stuck(line: [Visit], train: Train) -> Bool {
  every at in 0..min(4, line.size) { not train.has_room_for(line[at].party.size) }
}

fn board_minimum(edit line: List<Visit>, edit train: Train, minimum: Minimum) {
  claim is_permutation(train.visits() + line, old train.visits() + old line)
  claim every visit in line { (old line).has(visit) }
  claim every visit in old train.visits() { train.visits().has(visit) }
  claim headcount(old line) - headcount(line) >= minimum or is_stuck(line, train)
  claim if old train.seatings.size <= 1 and old line.first() is some(front) {
    train.visits().has(front)
  }

  var boarded = board_next(edit line, edit train)
  while boarded < minimum {
    seats = board_next(edit line, edit train)
    if seats == 0 { return }
    boarded += seats
  }
}

fn board_all(edit line: List<Visit>, edit train: Train) {
  claim is_permutation(train.visits() + line, old train.visits() + old line)
  claim every visit in line { (old line).has(visit) }
  claim every visit in old train.visits() { train.visits().has(visit) }

  while board_next(edit line, edit train) > 0 {}
}

// If nobody fits from the line whose turn it is, the other line gets the seats.
fn Lines.board_merged(edit self, edit train: Train, merge: Merge) {
  claim is_permutation(train.visits() + @everyone(), old train.visits() + old @everyone())
  claim if old @has_each_in_own_line() { @has_each_in_own_line() }
  claim every visit in old train.visits() { train.visits().has(visit) }

  var was_returns_turn = false
  loop {
    is_returns_turn = match merge {
      :returns_first => true
      :take_turns => not was_returns_turn
      :longest_wait => waiting_since(@returning) <= waiting_since(@walk_up)
    }

    has_boarded = if is_returns_turn {
      board_next(edit @returning, edit train) > 0 or board_next(edit @walk_up, edit train) > 0
    } else {
      board_next(edit @walk_up, edit train) > 0 or board_next(edit @returning, edit train) > 0
    }

    if not has_boarded { return }
    was_returns_turn = is_returns_turn
  }
}

fn waiting_since(line: [Visit]) -> Int { line.first()?.joined_at else Int.max_value() }
