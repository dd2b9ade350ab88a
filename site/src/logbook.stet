// The days that have been played to the end, which this browser keeps for comparison.
import fields
import json { Json }
import storage
import ./rules/crowd { Crowd }
import ./rules/day { Day }
import ./rules/report
import ./rules/settings { Settings }
import ./rules/station { Merge }

const days_kept = 12

// `share` and `merge` are as they stood at closing.
pub data PastDay {
  number: Int,
  crowd: Crowd,
  share: Int,
  merge: Merge,
  stopped: Int,
  riders: Int,
  walk_up: Int?,
  returning: Int?,
  fair: Int?,
}

pub PastDay is Json
pub PastDay is fields.Fields

live saved = storage.slot("past-days", List<PastDay>())
pub live days = @saved.value

pub fn record(day: Day, settings: Settings) {
  tallies = report.tally_lines(report.waits_of(day.departures))
  finished = PastDay {
    number: 0,
    crowd: day.crowd,
    share: settings.share,
    merge: settings.merge,
    stopped: day.now - day.departures.size,
    riders: tallies.riders,
    walk_up: tallies.walk_up?.waited,
    returning: tallies.returning?.waited,
    fair: tallies.walk_up?.fair,
  }

  // The day is numbered as it's saved, since another tab may have just finished one.
  @saved.change(kept => {
    number = (kept.last()?.number else 0) + 1
    kept.push(PastDay { ..finished, number })
    if kept.size > days_kept { kept.remove(0) }
  })
}
