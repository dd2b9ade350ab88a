// Steps and answers that several test files share.
import test_tabs { BrowserTab, css, open_tab }
import ./rules/clock { Slot }
import ./rules/day { Day }
import ./rules/party { Entry, Party }
import ./rules/pass { Pass }
import ./rules/settings { Settings }

// Opens the page, and holds its clock at noon.
pub fn open_paused() -> BrowserTab {
  tab = open_tab("/")
  tab.click("Pause")
  tab
}

pub fn skip(tab: BrowserTab, minutes: Int) {
  for _ in 0..minutes / 15 { tab.click("Skip 15 min") }
}

pub fn clock_of(tab: BrowserTab) -> Text { tab.texts(css(".clock")).join("") }

// The lines of your party's ticket. The second is its headline.
pub fn ticket(tab: BrowserTab) -> List<Text> {
  lines = tab.texts(css(".ticket p"))
  expect tab.texts(css(".ticket .headline")) == [lines[1]]
  lines
}

// Plays out the day, and puts its closing report away.
pub fn finish_day(tab: BrowserTab) {
  tab.click("Run to close")
  tab.click("Look back over the day")
}

// Whether something in the open dialog can be seen without scrolling.
pub fn is_in_view(tab: BrowserTab, target: Str) -> Bool {
  (box, frame) = (tab.bounding_box(target), tab.bounding_box(css("dialog")))
  0.0 <= frame.y <= box.y and box.y + box.height <= frame.y + frame.height
}

pub fn clear_for_the_lift(tab: BrowserTab) {
  tab.click("Lift motor, 50 min")
  tab.click("Clear the lines")
}

// The day that the page opens on, for a test to play alongside it.
pub fn noon() -> Day { later(Day(:busy), 120) }

pub fn later(take day: Day, minutes: Int, settings: Settings = Settings {}) -> Day {
  for _ in 0..minutes { day.advance(settings) }
  day
}

// Passes for that many parties of five.
pub fn fives(count: Size, slot: Slot, is_all_day: Bool = false) -> List<Pass> {
  List.filled_by(count, id => Pass { party: Party { id, size: 5 }, slot, is_all_day })
}

pub data Guest { entry: Entry, joined_at: Int, told: Int, waited: Int }

// Lists the riders one by one, which is a slow way to the figures that needs no weights.
pub fn guests_of(day: Day) -> List<Guest> {
  var guests = List<Guest>()
  for departure in day.departures {
    for visit in departure.train.visits() {
      waited = departure.time - visit.joined_at
      guests.grow_by(visit.party.size, Guest {
        entry: visit.entry,
        joined_at: visit.joined_at,
        told: visit.posted,
        waited,
      })
    }
  }

  guests
}

pub fn mean(guests: [Guest], figure: fn(Guest) -> Int) -> Int {
  (F64(guests.sum(figure)) / F64(guests.size)).round().to_int() else panic("there are guests")
}

// Breaks the ride at noon and plays on until two, both on the page and in the day that's returned.
pub fn play_a_breakdown(tab: BrowserTab) -> Day {
  tab.click("Stuck restraint, 25 min")
  skip(tab, 120)
  var day = noon()
  day.stop(:restraint)
  later(day, 120)
}
