// The logbook's days, side by side.
import extra/data_table { column }
import ../logbook
import ./wording { merge_label, minutes_text }

const columns = [
  column("number", "Day"),
  column("crowd", "Crowd"),
  column("minimum", "Merge at closing"),
  column("stopped", "Stopped"),
  column("riders", "Riders"),
  column("walk_up", "Walk-up wait"),
  column("returning", "Return wait"),
  column("fair", "Sign fair"),
  column("sent_out", "Sent out with a pass"),
  column("hours_in_line", "Hours in line"),
]

pub view PastDays() {
  live table =
    data_table.table(logbook.days, day => "{day.number}", columns, default_sort: "-number")

  <data_table.Table
    table={@table}
    label="Past days"
    class="past-days"
    empty="Play a day to its close, and it will be listed here."
    cards={false}
  >
    view cell(day, field) {
      match field {
        "crowd" => "{day.crowd.label}"
        "minimum" => "{day.minimum} seats · {merge_label(day.merge)}"
        "stopped" => "{day.stopped} min"
        "riders" => "{day.riders.with_commas()}"
        "walk_up" => "{minutes_text(day.walk_up)}"
        "returning" => "{minutes_text(day.returning)}"
        "fair" => "{percent_text(day.fair)}"
        "sent_out" => "{count_text(day.sent_out)}{stood_text(day.stood)}"
        "hours_in_line" => "{count_text(day.hours_in_line)}"
        else => "{@table.cell_text(day, field)}"
      }
    }
  </data_table.Table>
}

fn percent_text(percent: Int?) -> Text { percent.map(count => "{count}%") else "–" }

fn count_text(count: Int?) -> Text { count.map(known => known.with_commas()) else "–" }

fn stood_text(minutes: Int?) -> Text { minutes.map(known => " · stood {known} min") else "" }
