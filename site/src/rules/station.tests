import ./party { Entry, Party, PartySize }

fn line(entry: Entry, sizes: [PartySize], joined_at: Int = 0) -> List<Visit> {
  List.filled_by(sizes.size, id => Visit { party: Party { id, size: sizes[id] }, entry, joined_at })
}

fn seats_of(train: Train, entry: Entry) -> Int {
  headcount(train.visits().filter(visit => visit.entry == entry))
}

// Loads a train from two long lines of pairs, and returns the walk-up and the return seats.
fn split_of(minimum: Minimum, merge: Merge, returns_joined_at: Int = 0) -> (Int, Int) {
  pairs = List.filled(20, PartySize(2))
  var lines = Lines {
    walk_up: line(:walk_up, pairs, joined_at: 5),
    returning: line(:return_time, pairs, joined_at: returns_joined_at),
  }

  train = lines.load(minimum, merge)
  (seats_of(train, :walk_up), seats_of(train, :return_time))
}

test "with returns first, the walk-up line gets just its minimum" {
  expect split_of(4, :returns_first) == (4, 16)
  expect split_of(14, :returns_first) == (14, 6)
}

test "taking turns halves what the minimum leaves" { expect split_of(6, :take_turns) == (12, 8) }

test "the longest wait goes first, after the minimum and the front of the return line" {
  expect split_of(6, :longest_wait, returns_joined_at: 9) == (18, 2)
  expect split_of(6, :longest_wait, returns_joined_at: 1) == (6, 14)
  expect split_of(6, :longest_wait, returns_joined_at: 5) == (6, 14)
}

test "a line gets the seats that the other one can't use" {
  entry = each(Entry.walk_up, Entry.return_time)
  var lines = Lines {}
  for visit in line(entry, [4, 4, 4, 4, 4, 4]) { lines.join(visit) }
  expect lines.load(14, each(Merge.all)).riders() == 20
}

test "single riders fill only the gaps" {
  var lines = Lines {
    walk_up: line(:walk_up, [3, 3, 4, 3, 4, 3]),
    singles: line(:single, [1, 1, 1, 1, 1]),
  }

  train = lines.load(8, :returns_first)
  expect (seats_of(train, :walk_up), seats_of(train, :single)) == (17, 3)
}

test "a small party is called forward to fill a gap, but only from near the front" {
  var near = Lines { walk_up: line(:walk_up, [4, 4, 4, 4, 6, 6, 6, 2]) }
  var far = Lines { walk_up: line(:walk_up, [4, 4, 4, 4, 6, 6, 6, 6, 2]) }
  expect near.load(8, :take_turns).riders() == 18
  expect far.load(8, :take_turns).riders() == 16
}

test "empty lines send an empty train" {
  var lines = Lines {}
  expect lines.load(8, :take_turns).riders() == 0
}
