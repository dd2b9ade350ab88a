import ./party { Party }

const running = Outlook { now: 0, running_from: 0, share: 8, in_return_line: 0 }

fn fives(count: Size, slot: clock.Slot, is_all_day: Bool = false) -> List<Pass> {
  List.filled_by(count, id => Pass { party: Party { id, size: 5 }, slot, is_all_day })
}

expect posted_wait(0, 0) == 5 and posted_wait(20, 0) == 20 and posted_wait(21, 5) == 30

test "with no promises, the line has every train to itself" {
  expect forecast(0, [], running, :returns_first) == 0
  expect forecast(190, [], running, each(Merge.all)) == 10
}

test "the rest of a repair is added to the wait" {
  expect forecast(190, [], Outlook { ..running, running_from: 25 }, :returns_first) == 35
}

test "only the promises that come due during the wait lengthen it" {
  // The first 15 trains take 285 guests. The other 90 get 9 seats a train.
  expect forecast(375, fives(30, 1), running, :returns_first) == 25
  expect forecast(375, fives(30, 2), running, :returns_first) == 19
}

test "missed slots lengthen the wait, even before they've been missed" {
  // These 120 guests take 2 seats of each train.
  expect forecast(170, fives(24, 0, is_all_day: true), running, :returns_first) == 10
  expect forecast(170, fives(24, 1), Outlook { ..running, running_from: 30 }, :returns_first) == 40
}

test "the merge decides how much a long return line matters" {
  crowded = Outlook { ..running, in_return_line: 500 }
  expect Merge.all.map(merge => forecast(135, [], crowded, merge)) == [15, 10, 15]
  expect forecast(135, fives(30, 0), running, :longest_wait) == 8
}
