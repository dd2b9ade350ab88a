import ../helpers { fives }
import ./crowd { Crowd }
import ./day { Day, Fault }
import ./report { Tally, Wait }
import ./settings { Settings }

// Return times are paused, so that only the promises that a test gives come due.
const running = Outlook {
  now: 0,
  running_from: 0,
  minimum: 8,
  is_issuing: false,
  in_return_line: 0,
}

expect round_up(0, 0) == 5 and round_up(20, 0) == 20 and round_up(21, 5) == 30

test "with no promises, the line has every train to itself" {
  expect forecast(0, [], running, :returns_first) == 0
  expect forecast(190, [], running, each(Merge.all)) == 10
}

test "the rest of a repair is added to the wait" {
  expect forecast(190, [], Outlook { ..running, running_from: 25 }, :returns_first) == 35
}

test "only the promises that come due during the wait lengthen it" {
  // The first 15 trains take 285 guests. The other 90 get 9 seats a train.
  expect forecast(375, fives(30, 1), running, :returns_first) == 25
  expect forecast(375, fives(30, 2), running, :returns_first) == 19
}

test "missed slots lengthen the wait, even before they've been missed" {
  // These 120 guests take 2 seats of each train.
  expect forecast(170, fives(24, 0, is_all_day: true), running, :returns_first) == 10
  expect forecast(170, fives(24, 1), Outlook { ..running, running_from: 30 }, :returns_first) == 40
}

test "those with all-day passes are all expected in line by closing" {
  // The ride reopens at 20:20 to 300 of them, who take 10 seats of each train. That leaves 9.
  late = Outlook { ..running, now: 590, running_from: 620 }
  expect forecast(180, fives(60, 38, is_all_day: true), late, :returns_first) == 30 + 20
}

test "the merge decides how much a long return line matters" {
  crowded = Outlook { ..running, in_return_line: 500 }

  // Taking turns, the return line gets 8 seats a train, which leaves 11.
  expect Merge.all.map(merge => forecast(135, [], crowded, merge)) == [15, 12, 15]
  expect forecast(135, fives(30, 0), running, :longest_wait) == 8
}

test "return times that are still on offer lengthen the wait too" {
  // The first 15 trains take 285 guests. The next slot will sell out, so the other 90 get 9 a
  // train.
  issuing = Outlook { ..running, is_issuing: true }
  expect forecast(375, [], issuing, :returns_first) == 25
  expect forecast(375, fives(20, 1), issuing, :returns_first) == 25
  expect forecast(375, [], running, :returns_first) == 19

  // A slot that begins in 3 minutes sells only 30 seats. So 3 trains take 57, and the rest 17 each.
  soon = Outlook { ..issuing, now: 12, running_from: 12 }
  expect forecast(57 + 170, [], soon, :returns_first) == 13
}

// Plays a whole day, and returns the walk-up guests' waits. No sign can foresee a breakdown, so
// those who joined the line before one are left out.
fn walk_up_waits(
  crowd: Crowd,
  settings: Settings,
  breaks_at: Int? = none,
  fault: Fault = :lift,
  is_cleared: Bool = false,
) -> List<Wait> {
  var day = Day(crowd)
  while not day.is_over() {
    if breaks_at == day.now { day.stop(fault) }
    if breaks_at == day.now and is_cleared { day.clear_lines(settings) }
    day.advance(settings)
  }

  report.waits_of(day.departures)
    .filter(wait => wait.entry == :walk_up and wait.joined_at >= (breaks_at else 0))
}

fn tally_of(waits: [Wait]) -> Tally { report.tally(waits) else panic("someone stood in line") }

fn worst_overrun(waits: [Wait]) -> Int {
  waits.map(wait => wait.minutes - wait.posted).max() else panic("someone stood in line")
}

test "a low minimum or taking turns doesn't make the sign too hopeful" {
  settings = each(Settings { minimum: 4 }, Settings { minimum: 8, merge: :take_turns })
  expect tally_of(walk_up_waits(:busy, settings)).longer <= 5
}

// README.md gives the limits in these five tests.
test "with no stop, nobody waits more than a few minutes longer than the forecast" {
  set_time_limit(120s)
  settings = Settings { minimum: each(4..=14), merge: each(Merge.all) }
  waits = walk_up_waits(each(Crowd.all), settings)
  tally = tally_of(waits)
  expect tally.longer <= 40
  expect worst_overrun(waits) <= if settings.minimum == 14 { 6 } else { 5 }
  expect 0 <= tally.posted - tally.waited <= if settings.minimum < 8 { 10 } else { 6 }
}

test "the forecast follows the waits through a breakdown and its backlog" {
  set_time_limit(120s)
  (breaks_at, overrun) = each((120, 7), (307, 13), (500, 4))
  settings = Settings { minimum: each(4..=14), merge: each(Merge.all) }
  waits = walk_up_waits(each(Crowd.all), settings, breaks_at: breaks_at)
  tally = tally_of(waits)
  expect worst_overrun(waits) <= overrun and 0 <= tally.posted - tally.waited <= 11
}

test "the forecast follows the waits after a clearing" {
  set_time_limit(120s)
  (breaks_at, overrun) = each((120, 12), (307, 18), (500, 4))
  settings = Settings { minimum: each(4..=14), merge: each(Merge.all) }
  waits = walk_up_waits(each(Crowd.all), settings, breaks_at: breaks_at, is_cleared: true)
  tally = tally_of(waits)
  expect worst_overrun(waits) <= overrun and 0 <= tally.posted - tally.waited <= 9
}

test "a stop in the last hour leaves the forecast as close as on a day with none" {
  set_time_limit(120s)
  settings = Settings { minimum: each(4, 8, 14), merge: each(Merge.all) }
  (breaks_at, fault) = (each(540, 555, 570, 585), each(Fault.all))
  waits = walk_up_waits(each(Crowd.all), settings, breaks_at: breaks_at, fault: fault)

  // A true sign can be so high that nobody joins the line before closing.
  tally = report.tally(waits) else return
  expect worst_overrun(waits) <= 5
  expect -2 <= tally.posted - tally.waited <= if settings.minimum < 8 { 10 } else { 6 }
}

test "with return times paused, the forecast expects nobody back" {
  waits = walk_up_waits(each(Crowd.all), Settings { minimum: each(4, 14), is_issuing: false })
  tally = tally_of(waits)
  expect 0 <= tally.posted - tally.waited <= 3

  // The whole rush at opening reads one sign, which was set for an empty line.
  expect worst_overrun(waits) <= 12
  expect worst_overrun(waits.filter(wait => wait.joined_at > 0)) <= 5
}
