// Stops and restarts the ride, clears its lines, and follows the backlog that a stop leaves.
import ../console
import ../rules/clock { closing, time_text }
import ../rules/day { Fault }
import ../rules/party { headcount }
import ../rules/pass { all_day_seats }
import ../rules/report { guests_in }
import ../rules/shift { overrun_minutes }

pub view BreakdownPanel() {
  live is_stopped = console.day.is_stopped()

  <section class="panel" class.stopped={@is_stopped}>
    <header>
      <h2>"Stop for a fault"</h2>
      <p
        role="status"
        class="status"
        class.danger={@is_stopped}
        class.success={not @is_stopped and not console.day.is_over()}
      >
        {status_text()}
      </p>
    </header>
    <div class="faults">
      for fault in Fault.all {
        <button
          class="plain fault"
          aria-label="{fault.label}, {fault.repair_minutes} min"
          disabled={@is_stopped or console.day.is_over()}
          on.click={console.stop(fault)}
        >
          <span class="mushroom">"{fault.repair_minutes}" <small>"min"</small></span>
          {fault.label}
        </button>
      }
    </div>
    <div class="repair">
      <button class="small" disabled={not @is_stopped} on.click={console.extend_stop()}>
        "Needs {overrun_minutes} min more"
      </button>
      <button class="small" disabled={not @is_stopped} on.click={console.restart()}>
        "Restart now"
      </button>
    </div>
    <ClearLines/>
    <Backlog/>
  </section>
}

fn status_text() -> Text {
  if console.day.is_stopped() { return "Reopens at {time_text(console.day.reopens_at())}" }
  if console.day.is_over() { "Closed" } else { "Running" }
}

view ClearLines() {
  live clearing = console.day.clearing(console.settings)

  <div class="clearing">
    <button
      class="small"
      aria-describedby="clearing-note"
      disabled={@clearing is none}
      on.click={console.clear_lines()}
    >
      "Clear the lines"
    </button>
    <p class="hint" id="clearing-note">
      if @clearing is some(clearing) {
        {clearing_text(headcount(clearing.sent_out), clearing.lines.guests())}
      } else {
        "Sends guests off with passes, during a stop before {time_text(closing)}."
      }
    </p>
  </div>
}

fn clearing_text(leave: Int, stay: Int) -> Text {
  leaving = if leave == 0 { "None" } else { leave.with_commas() }
  staying = if stay == 0 { "none" } else { stay.with_commas() }
  "{leaving} would get a pass, and {staying} would stay."
}

view Backlog() {
  live ridden = guests_in(console.waits.filter(wait => wait.entry == :all_day))
  live in_line = headcount(console.day.lines.returning.filter(visit => visit.entry == :all_day))
  live missed = @ridden + @in_line + all_day_seats(console.day.book.passes)

  <div class="backlog">
    if @missed == 0 {
      <p class="hint">"No slots missed. One that a breakdown runs into stays valid all day."</p>
    } else {
      <p>"Backlog: {@ridden.with_commas()} of {@missed.with_commas()} guests have ridden"</p>
      <progress aria-label="Backlog worked off" max={@missed} value={@ridden}></progress>
    }
  </div>
}
