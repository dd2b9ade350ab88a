// The manager's settings for the merge and for the sign.
import ../console
import ../rules/capacity { overbooked, planned_seats, seats_to_promise }
import ../rules/settings { Settings }
import ../rules/sign { Method }
import ../rules/station { Merge }
import ../rules/train { train_seats }
import ./wording { merge_label }

table method_label(method: Method) -> Str {
  :forecast   => "Forecast"
  :last_rider => "Last rider's wait"
}

pub view MergePanel() {
  settings = console.settings

  <section class="panel">
    <h2>"Merge the lines"</h2>
    <label>
      <span class="reading">
        "Walk-up minimum" <b>"{settings.minimum} of {train_seats} seats"</b>
      </span>
      <input
        type="range"
        aria-label="Walk-up minimum"
        min="4"
        max="14"
        value={settings.minimum}
        on.input={console.choose(Settings { ..console.settings, minimum: value })}
      />
      <small class="hint">
        "That leaves {seats_to_promise(settings.minimum)} a train to promise, and {train_seats - planned_seats} for gaps."
      </small>
    </label>
    <Overbooking/>
    <fieldset>
      <legend>"After the minimum"</legend>
      <div class="segmented">
        for merge in Merge.all {
          <button
            aria-pressed={merge == settings.merge}
            on.click={console.choose(Settings { ..console.settings, merge })}
          >
            {merge_label(merge)}
          </button>
        }
      </div>
    </fieldset>
    <Switch
      label="Hand out return times"
      is_on={settings.is_issuing}
      on.flip={console.choose(Settings { ..console.settings, is_issuing: value })}
    />
    <Switch
      label="Open the single-rider line"
      is_on={settings.has_single_line}
      on.flip={console.choose(Settings { ..console.settings, has_single_line: value })}
    />
  </section>
}

view Overbooking() {
  live guests = overbooked(console.day.book.passes, console.day.now, console.settings.minimum)

  if @guests > 0 {
    <p class="overbooked alert warning" role="status">
      "Overbooked by {@guests.with_noun("guest")} at this minimum, so the return line may be slow."
    </p>
  }
}

pub view SignPanel() {
  settings = console.settings

  <section class="panel">
    <h2>"Set the sign"</h2>
    <div class="segmented" role="group" aria-label="What the sign goes by">
      for method in Method.all {
        <button
          aria-pressed={method == settings.method}
          on.click={console.choose(Settings { ..console.settings, method })}
        >
          {method_label(method)}
        </button>
      }
    </div>
    <label>
      <span class="reading">"Safety margin" <b>"+{settings.safety_margin} min"</b></span>
      <input
        type="range"
        aria-label="Safety margin"
        min="0"
        max="20"
        value={settings.safety_margin}
        on.input={console.choose(Settings { ..console.settings, safety_margin: value })}
      />
    </label>
  </section>
}

view Switch(label: Str, is_on: Bool, on.flip: Bool) {
  <label>
    <input type="checkbox" role="switch" checked={is_on} on.change={on.flip(checked)}/>{label}
  </label>
}
