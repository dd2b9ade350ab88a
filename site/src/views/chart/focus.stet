// A chart's bands, which take the pointer and the keyboard's focus. A chart is one stop for Tab,
// and the arrow keys move along it.
import widgets/list_keys
import ./band { Band, BandId }
import ./figures

pub view Bands(chart: Literal, top: Int, bands: [Band]) {
  var visited: Size = 0

  // A new day can have fewer bands than the last one did.
  live tab_stop = if @visited < bands.size { @visited } else { 0 }

  fn press(event: KeyEvent, from: Size) {
    move = list_keys.move_for(event.key, :row) else return
    to = list_keys.item_after(move, from, bands.size, :stop, _ => true) else return
    event.prevent_default()
    next = BandId { chart, start: bands[to].start }
    Window.focus(next.element())

    // The band may have had the focus already, from a click.
    figures.focus_on(next)
  }

  <g on.pointerleave={figures.point_at(none)}>
    for index, band in bands {
      id = BandId { chart, start: band.start }
      <rect
        id={id.element()}
        class="band"
        x={band.start}
        width={band.minutes}
        height={top}
        role="img"
        aria-label={band.tip}
        tabindex={if index == @tab_stop { 0 } else { -1 }}
        on.pointerenter={if not event.touch { figures.point_at(id) }}
        on.focus={
          @visited = index

          // A click or a tap gives the focus too, but its figures mustn't outstay the pointer.
          if not Window.find(":focus-visible", "id").is_empty() { figures.focus_on(id) }
        }
        on.blur={figures.lose_focus()}
        on.keydown={press(event, index)}
      />
    }
  </g>
}
