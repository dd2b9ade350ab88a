// The two dialogs that lead to a new day: one that's asked for, and the report at closing.
import ../console
import ../rules/clock { time_text }
import ../rules/crowd { Crowd }
import ./headed_dialog { HeadedDialog }
import ./scorecard { Scorecard }

table crowd_hint(crowd: Crowd) -> Str {
  :quiet  => "Hardly a line, unless something breaks."
  :busy   => "More guests than seats for most of the day."
  :packed => "Far more guests than the ride can carry."
}

pub view NewDayButton() {
  <button on.click={console.show_dialog(:new_day)}>"New day"</button>
  if console.dialog == :new_day {
    <HeadedDialog
      heading="Start a new day"
      class="roomy"
      aria-label="Start a new day"
      on.close={console.show_dialog(none)}
    >
      <CrowdPicker/>
      <footer>
        <button on.click={console.show_dialog(none)}>"Stay with this day"</button>
      </footer>
    </HeadedDialog>
  }
}

pub view ClosingReport() {
  var is_dismissed = false

  if not @is_dismissed {
    <HeadedDialog
      heading="{console.day.crowd.label}: the lines were clear at {time_text(console.day.now)}"
      class="roomy"
      aria-label="Closing report"
      on.close={@is_dismissed = true}
    >
      <Scorecard/>
      <h3>"Open again tomorrow"</h3>
      <CrowdPicker/>
      <footer>
        <button class="primary" on.click={@is_dismissed = true}>"Look back over the day"</button>
      </footer>
    </HeadedDialog>
  }
}

view CrowdPicker() {
  <p class="hint">
    "The gates open at {time_text(0)} with your settings as they are. Each day always brings the same guests, so you can see what a change does."
  </p>
  <div class="crowds">
    for crowd in Crowd.all {
      <button class="plain crowd" aria-label={crowd.label} on.click={console.start_day(crowd)}>
        <b>{crowd.label}</b><span class="hint">{crowd_hint(crowd)}</span>
      </button>
    }
  </div>
}
