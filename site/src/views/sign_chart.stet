// What the sign said all day, over the waits of the guests who joined the line on its word.
import ../console
import ../rules/clock { closing, time_text }
import ../rules/report { Tally }
import ./chart { DayChart }
import ./chart/band { Band }

const bar_minutes = 5

// The walk-up guests who joined in a few minutes. While any are in line, their wait is still
// growing.
data Cohort { key start: Int, tally: Tally, is_waiting: Bool }

pub view SignChart() {
  live signs = console.day.signs.first_items(closing).list()
  live cohorts = walk_up_cohorts()
  live highest = max(
    @signs.filter_map(sign => sign).max() else 1,
    @cohorts.map(cohort => cohort.tally.waited).max() else 1,
  )
  live top = @highest.ceil_div(30) * 30
  live bands = @cohorts.map(cohort => Band {
    start: cohort.start,
    minutes: bar_minutes,
    tip: describe(cohort),
  })

  <section class="panel" id="sign">
    <hgroup>
      <h2>"The sign against the real wait"</h2>
      <p class="hint">"Minutes in the walk-up line, by the time that guests joined it."</p>
    </hgroup>
    <DayChart
      name="sign"
      label="The posted and the real wait through the day"
      top={@top}
      bands={@bands}
    >
      for cohort in @cohorts {
        <g class="cohort {tone(cohort)}">
          <rect
            class="waited"
            x={cohort.start}
            width={bar_minutes - 1}
            height={cohort.tally.waited}
          />
        </g>
      }
      <path class="posted" d={step_line(@signs)}/>
    </DayChart>
    <ul class="legend">
      <li class="posted">"The sign"</li>
      <li class="within">"Waited no longer"</li>
      <li class="over">"Waited longer"</li>
      <li class="waiting">"Still in line"</li>
    </ul>
  </section>
}

fn walk_up_cohorts() -> List<Cohort> {
  line = console.day.lines.walk_up
  waits = console.waits.filter(wait => wait.entry == :walk_up)
    + line.map(visit => report.wait_until(visit, console.day.now))
  var cohorts = List<Cohort>()
  for index, period in report.by_period(waits, bar_minutes) {
    tally = report.tally(period) else continue
    is_waiting = line.any(visit => visit.joined_at / bar_minutes == index)
    cohorts.push(Cohort { start: index * bar_minutes, tally, is_waiting })
  }

  cohorts
}

fn tone(cohort: Cohort) -> Literal {
  if cohort.tally.waited > cohort.tally.posted { return "over" }
  if cohort.is_waiting { "waiting" } else { "within" }
}

fn describe(cohort: Cohort) -> Text {
  ending = if cohort.is_waiting { " so far" } else { "" }
  "Joined from {time_text(cohort.start)}: told {cohort.tally.posted} min, waited {cohort.tally.waited}{ending}"
}

// The line breaks off for the minutes in which no wait was posted.
fn step_line(signs: [Int?]) -> Text {
  var path = "", shown: Int? = none
  for time, sign in signs {
    if sign == shown { continue }
    if shown is not none { path.add("H{time}") }
    if sign is some(wait) {
      path.add(if shown is none { "M{time} {wait}" } else { "V{wait}" })
    }

    shown = sign
  }

  if shown is none { path } else { "{path}H{signs.size}" }
}

expect step_line([5, 5, 15, 10, 10]) == "M0 5H2V15H3V10H5"
expect step_line([none, 5, none, none, 5, 10, none]) == "M1 5H2M4 5H5V10H6"
