// A frame for anything that's plotted across the day. What's inside it is drawn in its own units:
// x is the time, and y goes up from 0 to `top`.
import widgets/floating { Placement }
import widgets/list_keys
import ../console
import ../rules/clock { closing, time_text }

// A stretch of the day, and the figures that show while the pointer or the focus is on it.
pub data Band { key start: Int, minutes: Int, tip: Text }

// One band of one chart.
data Spot { chart: Literal, start: Int }

// Only the place is kept, and never its figures, so that they can't fall behind the day.
var pointed: Spot? = none
var focused: Spot? = none
live shown = if @pointed is none { @focused } else { @pointed }

// The wait lets the pointer cross from a band to its figures.
action point_at(spot: Spot?) {
  restart if running

  await sleep(50ms)
  @pointed = spot
}

fn focus_on(spot: Spot) {
  @pointed = none
  @focused = spot
}

pub view DayChart(name: Literal, label: Str, top: Int, bands: [Band], children: view()) {
  <div class="chart">
    <div class="y-axis" aria-hidden="true">
      for third in reverse 0..=3 { <span>"{top * third / 3}"</span> }
    </div>
    <svg
      viewBox="0 {-top} {closing} {top}"
      preserveAspectRatio="none"
      role="group"
      aria-label={label}
    >
      <g transform="scale(1 -1)">
        for third in 1..3 { <path class="grid" d="M0 {top * third / 3}H{closing}"/> }
        for index, stop in console.day.stops key index {
          <rect class="stop" x={stop.from} width={stop.until - stop.from} height={top}/>
        }
        children()
        <g on.pointerleave={point_at(none)}><Bands name={name} top={top} bands={bands}/></g>
        <path class="now" d="M{console.day.now} 0V{top}"/>
      </g>
    </svg>
    <div class="x-axis" aria-hidden="true">
      for time in 0..=closing by 120 { <span>{time_text(time)}</span> }
    </div>
  </div>
  if @shown is some(spot)
      and spot.chart == name
      and bands.find_where(band => band.start == spot.start) is some(index) {
    <Figures key={spot.start} spot={spot} index={index} tip={bands[index].tip}/>
  }
}

// Stet's tooltips read their text just once, and hide at any key, so a chart draws its own.
view Figures(spot: Spot, index: Int, tip: Str) {
  task hide_on_escape {
    await Window.wait_for_key("Escape")
    @pointed = none
    @focused = none
  }

  <floating.Panel
    id="{spot.chart}-figures"
    anchor={:element("#{spot.chart}-band-{index}")}
    placement={Placement { align: :center }}
  >
    <div role="tooltip" on.pointerenter={point_at(spot)} on.pointerleave={point_at(none)}>
      {tip}
    </div>
  </floating.Panel>
}

// A chart is one stop for Tab, and the arrow keys move along it.
view Bands(name: Literal, top: Int, bands: [Band]) {
  var visited: Size = 0

  // A new day can have fewer bands than the last one did.
  live tab_stop = if @visited < bands.size { @visited } else { 0 }

  fn press(event: KeyEvent, from: Size) {
    move = list_keys.move_for(event.key, :row) else return
    to = list_keys.item_after(move, from, bands.size, :stop, _ => true) else return
    event.prevent_default()
    Window.focus("{name}-band-{to}")

    // The band may have had the focus already, from a click.
    focus_on(Spot { chart: name, start: bands[to].start })
  }

  for index, band in bands {
    spot = Spot { chart: name, start: band.start }
    <rect
      id="{name}-band-{index}"
      class="band"
      x={band.start}
      width={band.minutes}
      height={top}
      role="img"
      aria-label={band.tip}
      tabindex={if index == @tab_stop { 0 } else { -1 }}
      on.pointerenter={if not event.touch { point_at(spot) }}
      on.focus={
        @visited = index

        // A click or a tap gives the focus too, but its figures mustn't outstay the pointer.
        if not Window.find(":focus-visible", "id").is_empty() { focus_on(spot) }
      }
      on.blur={@focused = none}
      on.keydown={press(event, index)}
    />
  }
}
