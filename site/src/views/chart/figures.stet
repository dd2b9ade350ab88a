// The figures that float by the band that the pointer or the focus is on. Stet's tooltips read
// their text just once, and hide at any key, so a chart draws its own.
import widgets/floating { Placement }
import ./band { Band, BandId }

// Only the band is kept, and never its figures, so that they can't fall behind the day.
var pointed: BandId? = none
var focused: BandId? = none
live shown = if @pointed is none { @focused } else { @pointed }

// The wait lets the pointer cross from a band to its figures.
pub action point_at(id: BandId?) {
  restart if running

  await sleep(50ms)
  @pointed = id
}

pub fn focus_on(id: BandId) {
  @pointed = none
  @focused = id
}

pub fn lose_focus() { @focused = none }

pub view Figures(chart: Literal, bands: [Band]) {
  if @shown is some(id)
      and id.chart == chart
      and bands.first_where(band => band.start == id.start) is some(band) {
    <Floating key={id.start} id={id} tip={band.tip}/>
  }
}

view Floating(id: BandId, tip: Str) {
  task hide_on_escape {
    await Window.wait_for_key("Escape")
    @pointed = none
    @focused = none
  }

  <floating.Panel
    id="{id.chart}-figures"
    anchor={:element("#{id.element()}")}
    placement={Placement { align: :center }}
  >
    <div role="tooltip" on.pointerenter={point_at(id)} on.pointerleave={point_at(none)}>{tip}</div>
  </floating.Panel>
}
