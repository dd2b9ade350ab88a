// The day's totals, and how often the sign told the truth.
import ../console
import ../rules/report { Tally, fair_margin, percent_filled }
import ./wording { minutes_text }

pub view Scorecard() {
  (tallies, standing) = (console.tallies, console.standing)

  <div class="totals-frame">
    <dl class="totals">
      <Total
        label="Riders"
        figure={tallies.riders.with_commas()}
        note={
          percent_filled(console.day.departures).map(percent => "{percent}% of seats filled")
            else "no train has left yet"
        }
      />
      <LineTotal label="Walk-up wait" tally={tallies.walk_up} class="entry-walk_up"/>
      <LineTotal label="Return wait" tally={tallies.returning} class="entry-return_time"/>
      <LineTotal label="Single-rider wait" tally={tallies.singles} class="entry-single"/>
      <Total
        label="Walked away"
        figure={console.day.turned_away.with_commas()}
        note="put off by the sign or a shut entrance"
      />
      <Total
        label="Sent out with a pass"
        figure={standing.sent_out.with_commas()}
        note={
          standing.stood.map(minutes => "stood {minutes} min on average")
            else "by clearing the lines"
        }
      />
      <Total
        label="Hours in line"
        figure={standing.hours.with_commas()}
        note="for all guests together"
      />
    </dl>
  </div>
  if tallies.walk_up is some(tally) { <Honesty tally={tally}/> }
}

view LineTotal(label: Str, tally: Tally?, ...Total) {
  note = if tally is some(known) { "average, {known.longest} at worst" } else { "no riders" }
  <Total label={label} figure={minutes_text(tally?.waited)} note={note} .../>
}

view Total(label: Str, figure: Str, note: Str, ...div) {
  <div ...>
    <dt class="hint">{label}</dt><dd class="figure">{figure}</dd><dd class="hint">{note}</dd>
  </div>
}

view Honesty(tally: Tally) {
  <div class="honesty">
    <p>
      "On average, walk-up guests were told "
      <b>"{tally.posted} min"</b>
      " and waited "
      <b>"{tally.waited} min"</b> "."
    </p>
    <div class="shares" aria-hidden="true">
      <div class="shorter" style.width="{tally.shorter}%"></div>
      <div class="fair" style.width="{tally.fair}%"></div>
      <div class="longer" style.width="{tally.longer}%"></div>
    </div>
    <ul class="legend">
      <li class="shorter">"{tally.shorter}% boarded over {fair_margin} min early"</li>
      <li class="fair">"{tally.fair}% found the sign fair"</li>
      <li class="longer">"{tally.longer}% waited longer than it said"</li>
    </ul>
  </div>
}
