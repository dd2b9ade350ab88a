// The day so far, with a row for the guests who joined a line in each hour.
import fields
import extra/data_table { column }
import ../console
import ../rules/clock { time_text }
import ../rules/report { Wait }

pub data Hour {
  joined: Text,
  riders: Int,
  posted: Int?,
  waited: Int?,
  longest: Int?,
  fair: Int?,
  returning: Int?,
}

pub Hour is fields.Fields

const columns = [
  column("joined", "Joined from"),
  column("riders", "Riders"),
  column("posted", "Sign said (min)"),
  column("waited", "Walk-up wait (min)"),
  column("longest", "Longest (min)"),
  column("fair", "Sign fair (%)"),
  column("returning", "Return wait (min)"),
]

pub view Hours() {
  live hours = hours_of(console.waits)
  live table = data_table.table(@hours, hour => hour.joined, columns)

  <data_table.Table table={@table} label="By the hour" empty="Nobody has ridden yet." cards={false}>
    view cell(hour, field) {
      if field == "riders" { {hour.riders.with_commas()} } else { {@table.cell_text(hour, field)} }
    }
  </data_table.Table>
}

fn hours_of(waits: [Wait]) -> List<Hour> {
  var hours = List<Hour>()
  for index, period in report.by_period(waits, 60) {
    if period.is_empty() { continue }
    tallies = report.tally_lines(period)
    hours.push(Hour {
      joined: time_text(index * 60),
      riders: tallies.riders,
      posted: tallies.walk_up?.posted,
      waited: tallies.walk_up?.waited,
      longest: tallies.walk_up?.longest,
      fair: tallies.walk_up?.fair,
      returning: tallies.returning?.waited,
    })
  }

  hours
}
