// Works out how many new return times each slot can take.
import ./clock { Slot, closing, slot_count, slot_end, slot_minutes, slot_start }
import ./pass { Pass, all_day_seats }
import ./station { Minimum }

// Parties seldom fill a train exactly, so the plan counts on only this many of its seats.
pub const planned_seats = 18

// The seats on each train that return times can have. The claims work this out for themselves, so
// that a slip here can't hide from them.
pub fn seats_to_promise(minimum: Minimum) -> Int { planned_seats - minimum }

// All that decides what may be promised, besides the passes. `running_from` is when the next train
// can leave, and `is_issuing` is false while return times are paused.
pub data Outlook {
  now: Size,
  running_from: Size,
  minimum: Minimum,
  is_issuing: Bool,
  in_return_line: Size,
} where now <= running_from

// How the seats that are still to leave in one slot are spoken for. `carried_over` is the part of
// `booked` that the slot has no room for, after a stop or a rise in the walk-up minimum.
pub data SlotPlan { walk_up: Int, booked: Int, carried_over: Int, backlog: Int, free: Int }

// The seats that return times can have before `time`, once the walk-up line has had its minimum.
pub spec fn Outlook.seats_before(self, time: Int) -> Int {
  max(0, time - @running_from) * (planned_seats - @minimum)
}

// The seats that are promised in one slot.
pub spec fn booked_in(passes: [Pass], slot: Int) -> Int {
  passes.sum(pass => if not pass.is_all_day and pass.slot == slot { pass.party.size } else { 0 })
}

// The seats that guests could come back for before a slot begins.
pub spec fn due_before(passes: [Pass], slot: Int) -> Int {
  passes.sum(pass => if pass.is_all_day or pass.slot < slot { pass.party.size } else { 0 })
}

// The rule for a new promise.
pub spec fn can_promise(passes: [Pass], outlook: Outlook, slot: Int, seats: Int) -> Bool {
  outlook.is_issuing and has_room(passes, outlook, slot, seats)
}

// The slot is still to come, and the seats fit beside the existing promises and the walk-up
// minimum: within that slot, between now and then, and over the rest of the day.
pub spec fn has_room(passes: [Pass], outlook: Outlook, slot: Int, seats: Int) -> Bool {
  (start, end) = (slot * slot_minutes, (slot + 1) * slot_minutes)
  start > outlook.now
    and start >= outlook.running_from
    and seats + booked_in(passes, slot) <= outlook.seats_before(end) - outlook.seats_before(start)
    and seats + outlook.in_return_line + due_before(passes, slot + 1) <= outlook.seats_before(end)
    and seats + outlook.in_return_line + passes.sum(pass => pass.party.size)
      <= outlook.seats_before(closing)
}

// The backlog is everyone in the return line or with an all-day pass, and any promises that their
// own slot can no longer carry. It takes the earliest spare seats, and what's left is free.
pub fn plan(passes: [Pass], outlook: Outlook) -> List<SlotPlan> {
  claim result.size == slot_count
  claim every slot in 0..slot_count {
    result[slot].free == 0 or has_room(passes, outlook, slot, result[slot].free)
  }

  per_train = seats_to_promise(outlook.minimum)
  bookings = seats_by_slot(passes)
  spare_today = spare_until_closing(passes, outlook)
  var unplaced = outlook.in_return_line + all_day_seats(passes)
  var plans = List<SlotPlan>()
  for slot in 0..slot_count {
    invariant plans.size == slot and unplaced >= 0
    invariant unplaced
      >= outlook.in_return_line
        + due_before(passes, slot)
        - outlook.seats_before(slot * slot_minutes)
    invariant every done in 0..slot {
      plans[done].free == 0 or has_room(passes, outlook, done, plans[done].free)
    }

    // What's due by the end of this slot is what was due before it, and its own bookings.
    proof due_grows_by_bookings(passes, slot)
    trains = (slot_end(slot) - outlook.running_from).clamp(0, slot_minutes)
    spare = trains * per_train - bookings[slot]
    backlog = min(unplaced, max(0, spare))
    is_bookable = slot_start(slot) > outlook.now and trains == slot_minutes
    free = if is_bookable { max(0, min(spare - backlog, spare_today)) } else { 0 }
    plans.push(SlotPlan {
      walk_up: trains * outlook.minimum,
      booked: bookings[slot],
      carried_over: max(0, -spare),
      backlog,
      free,
    })

    unplaced = max(0, unplaced - spare)
  }

  plans
}

// The plan that new return times are given from. While they're paused it has no slots, though
// `plan` goes on counting the free seats, for the chart.
pub fn slots_on_offer(passes: [Pass], outlook: Outlook) -> List<SlotPlan> {
  if outlook.is_issuing { plan(passes, outlook) } else { [] }
}

// No more guests than this can be given return times just now, however small their parties.
pub fn seats_on_offer(passes: [Pass], outlook: Outlook) -> Int {
  free = slots_on_offer(passes, outlook).sum(slot => slot.free)
  min(free, max(0, spare_until_closing(passes, outlook)))
}

fn spare_until_closing(passes: [Pass], outlook: Outlook) -> Int {
  promised = outlook.in_return_line + passes.sum(pass => pass.party.size)
  max(0, closing - outlook.running_from) * seats_to_promise(outlook.minimum) - promised
}

// The guests who are promised a coming slot beyond what its trains can carry, if they all run.
pub fn overbooked(passes: [Pass], now: Int, minimum: Minimum) -> Int {
  claim (result > 0) == any slot: Slot {
    slot_start(slot) > now and booked_in(passes, slot) > slot_minutes * (planned_seats - minimum)
  }

  var guests = 0
  for slot, booked in seats_by_slot(passes) {
    if slot_start(slot) > now {
      guests += max(0, booked - slot_minutes * seats_to_promise(minimum))
    }
  }

  guests
}

proof fn due_grows_by_bookings(passes: [Pass], slot: Int) {
  claim due_before(passes, slot + 1) == due_before(passes, slot) + booked_in(passes, slot)
}

fn seats_by_slot(passes: [Pass]) -> List<Int> {
  claim result.size == slot_count
  claim every slot in 0..slot_count { result[slot] == booked_in(passes, slot) }

  var seats = List.filled(slot_count, 0)
  for pass in passes {
    if not pass.is_all_day { seats[pass.slot] += pass.party.size }
  }

  seats
}
