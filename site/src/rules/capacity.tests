import ../helpers { fives }

// With this minimum, each slot has 15 trains with 10 seats to promise.
const at_opening = Outlook {
  now: 0,
  running_from: 0,
  minimum: 8,
  is_issuing: true,
  in_return_line: 0,
}

fn first_free(passes: [Pass], outlook: Outlook) -> List<Int> {
  plan(passes, outlook)[..5].map(slot => slot.free)
}

test "a later slot offers what the walk-up minimum and its own promises leave" {
  expect first_free(fives(4, 2), at_opening) == [0, 150, 130, 150, 150]
  expect first_free([], Outlook { ..at_opening, minimum: 14 }) == [0, 60, 60, 60, 60]
}

test "missed slots and the return line use up the earliest spare seats" {
  passes = fives(50, 0, is_all_day: true) + fives(20, 1)
  outlook = Outlook { ..at_opening, now: 10, running_from: 10, in_return_line: 7 }
  expect plan(passes, outlook)[..5].map(slot => slot.backlog) == [50, 50, 150, 7, 0]
  expect first_free(passes, outlook) == [0, 0, 0, 143, 150]
}

test "promises that a repair will run into are carried past it" {
  outlook = Outlook { ..at_opening, running_from: 40 }
  expect first_free(fives(30, 1), outlook) == [0, 0, 0, 50, 150]
  expect first_free([], outlook) == [0, 0, 0, 150, 150]
}

test "nothing is offered early if the end of the day is overpromised" {
  outlook = Outlook { ..at_opening, now: 550, running_from: 550, minimum: 14 }
  expect plan(fives(40, 39), outlook).all(slot => slot.free == 0)
}

test "while return times are paused nothing is on offer, though the plan still has free seats" {
  paused = Outlook { ..at_opening, is_issuing: false }
  expect seats_on_offer([], at_opening) == 39 * 150 and seats_on_offer([], paused) == 0
  expect plan([], paused) == plan([], at_opening)
}

// A slot can take as many seats as the tightest run of slots that ends with it.
fn slow_free(passes: [Pass], outlook: Outlook, slot: Int) -> Int {
  if slot * 15 <= outlook.now or slot * 15 < outlook.running_from { return 0 }
  var free = slow_spare(passes, outlook, 0, 39)
  for first in 0..=slot { free = min(free, slow_spare(passes, outlook, first, slot)) }
  max(0, free)
}

fn slow_spare(passes: [Pass], outlook: Outlook, first: Int, last: Int) -> Int {
  var spare = if first == 0 { 0 - outlook.in_return_line } else { 0 }
  for minute in first * 15..last * 15 + 15 {
    if minute >= outlook.running_from { spare += 18 - outlook.minimum }
  }

  for pass in passes {
    due = if pass.is_all_day { 0 } else { pass.slot }
    if first <= due <= last { spare -= pass.party.size }
  }

  spare
}

type EarlySlot = Int where 0 <= it < 8

test "the plan offers every seat that it safely can" (
  batches: List<(u8, EarlySlot, Bool)>,
  minimum: Minimum,
  now: u8,
  repair: u8,
  in_return_line: u8,
) {
  passes = batches.first_items(8)
    .flat_map(((count, slot, is_all_day)) => fives(count % 50, slot, is_all_day: is_all_day))
  outlook = Outlook {
    ..at_opening,
    now: now % 40,
    running_from: now % 40 + repair % 40,
    minimum,
    in_return_line,
  }

  for slot, planned in plan(passes, outlook)[..12] {
    expect planned.free == slow_free(passes, outlook, slot)
  }
}
