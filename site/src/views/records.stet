// Today's totals, over a choice of two tables.
import widgets/tabs
import ./hours { Hours }
import ./past_days { PastDays }
import ./scorecard { Scorecard }

table Sheet | label: Str {
  hours     | "By the hour"
  past_days | "Past days"
}

pub view Records(...section) {
  var sheet = Sheet.hours

  <section class="panel" ...>
    <hgroup>
      <h2>"What guests have endured"</h2>
      <p class="hint">
        "A guest's wait is counted once they've boarded. Hours in line also counts those who were sent out."
      </p>
    </hgroup>
    <Scorecard/>
    <tabs.Tabs
      id="records"
      aria-label="Tables"
      items={Sheet.all}
      selected={@sheet}
      on.select={@sheet = value}
    >
      view label(choice) { {choice.label} }
    </tabs.Tabs>
    <tabs.Panel id="records">
      match @sheet {
        :hours => <Hours/>
        :past_days => <PastDays/>
      }
    </tabs.Panel>
  </section>
}
