// The days that have been played to the end, which this browser keeps for comparison.
import fields
import json { Json }
import storage
import ./rules/crowd { Crowd }
import ./rules/day { Day }
import ./rules/report
import ./rules/settings { Settings }
import ./rules/station { Merge }

const days_kept = 12

// `minimum` and `merge` are as they stood at closing. A day that was saved before the lines could
// be cleared has none of the last three figures.
pub data PastDay {
  number: Int,
  crowd: Crowd,
  minimum: Int,
  merge: Merge,
  stopped: Int,
  riders: Int,
  walk_up: Int?,
  returning: Int?,
  fair: Int?,
  sent_out: Int? = none,
  stood: Int? = none,
  hours_in_line: Int? = none,
}

// Saved days have the name that the minimum had at first.
pub PastDay is Json { minimum as "share" }
pub PastDay is fields.Fields

live saved = storage.slot("past-days", List<PastDay>())
pub live days = @saved.value

pub fn record(day: Day, settings: Settings) {
  waits = report.waits_of(day.departures)
  (tallies, standing) = (report.tally_lines(waits), report.tally_standing(waits, day.sent_out))
  finished = PastDay {
    number: 0,
    crowd: day.crowd,
    minimum: settings.minimum,
    merge: settings.merge,
    stopped: day.now - day.departures.size,
    riders: tallies.riders,
    walk_up: tallies.walk_up?.waited,
    returning: tallies.returning?.waited,
    fair: tallies.walk_up?.fair,
    sent_out: standing.sent_out,
    stood: standing.stood,
    hours_in_line: standing.hours,
  }

  // The day is numbered as it's saved, since another tab may have just finished one.
  @saved.change(kept => {
    number = (kept.last()?.number else 0) + 1
    kept.push(PastDay { ..finished, number })
    if kept.size > days_kept { kept.remove(0) }
  })
}
