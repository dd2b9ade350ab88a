// The stretches of the day that a chart has figures for.

// `tip` has the figures that show while the pointer or the focus is on the band.
pub data Band { key start: Int, minutes: Int, tip: Text }

// One band of one chart. It's known by its start, since its place in the list can change.
pub data BandId { chart: Literal, start: Int }

pub fn BandId.element(self) -> HtmlName { "{@chart}-band-{@start}" }
