// The park's day. A time is a number of minutes since the gates opened.

pub const opening_hour = 10
pub const slot_minutes = 15
pub const slot_count = 40

// The lines close at this time, and whoever is already in one still rides.
pub const closing = slot_count * slot_minutes

// A quarter of an hour in which guests can be asked to come back.
pub type Slot = Int where 0 <= it < slot_count

pub fn slot_start(slot: Slot) -> Int { slot * slot_minutes }

pub fn slot_end(slot: Slot) -> Int { (slot + 1) * slot_minutes }

// The rules for passes go by these two, so each minute of the day has to be in its own slot alone.
pub proof fn slots_divide_the_day(slot: Slot, time: Size) {
  claim (slot_start(slot) <= time < slot_end(slot)) == (time / slot_minutes == slot)
}

pub fn time_text(time: Int) -> Text {
  "{((opening_hour + time / 60) % 24).zero_pad(2)}:{(time % 60).zero_pad(2)}"
}

pub fn slot_text(slot: Slot) -> Text { "{time_text(slot_start(slot))}–{time_text(slot_end(slot))}" }

expect time_text(0) == "10:00" and time_text(closing) == "20:00"
expect time_text(14 * 60 + 5) == "00:05"
expect slot_text(7) == "11:45–12:00"
