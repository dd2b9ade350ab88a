// A frame for anything that's plotted across the day. What's inside it is drawn in its own units:
// x is the time, and y goes up from 0 to `top`.
import markup
import widgets/list_keys
import ../console
import ../rules/clock { closing, time_text }

// A stretch of the day, and the figures that show while the pointer or the focus is on it.
pub data Band { key start: Int, minutes: Int, tip: Text }

pub view DayChart(name: Literal, label: Str, top: Int, bands: [Band], children: view()) {
  <div class="chart">
    <div class="y-axis" aria-hidden="true">
      for third in reverse 0..=3 { <span>"{top * third / 3}"</span> }
    </div>
    <svg
      viewBox="0 {-top} {closing} {top}"
      preserveAspectRatio="none"
      role="group"
      aria-label={label}
    >
      <g transform="scale(1 -1)">
        for third in 1..3 { <path class="grid" d="M0 {top * third / 3}H{closing}"/> }
        for index, stop in console.day.stops key index {
          <rect class="stop" x={stop.from} width={stop.until - stop.from} height={top}/>
        }
        children()
        <Bands name={name} top={top} bands={bands}/>
        <path class="now" d="M{console.day.now} 0V{top}"/>
      </g>
    </svg>
    <div class="x-axis" aria-hidden="true">
      for time in 0..=closing by 120 { <span>{time_text(time)}</span> }
    </div>
  </div>
}

// A chart is one stop for Tab, and the arrow keys move along it.
view Bands(name: Literal, top: Int, bands: [Band]) {
  var visited: Size = 0

  // A new day can have fewer bands than the last one did.
  live tab_stop = if @visited < bands.size { @visited } else { 0 }

  fn press(event: KeyEvent, from: Size) {
    move = list_keys.move_for(event.key, :row) else return
    to = list_keys.item_after(move, from, bands.size, :stop, _ => true) else return
    event.prevent_default()
    Window.focus("{name}-band-{to}")
  }

  for index, band in bands {
    <rect
      id="{name}-band-{index}"
      class="band"
      x={band.start}
      width={band.minutes}
      height={top}
      role="img"
      aria-label={band.tip}
      data-tip={markup.attribute_text(band.tip)}
      tabindex={if index == @tab_stop { 0 } else { -1 }}
      on.focus={@visited = index}
      on.keydown={press(event, index)}
    />
  }
}
