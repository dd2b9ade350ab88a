// The coaster against a sky that follows the time of day. It's scenery, so its trains keep a pace
// that the eye can follow, and not the clock's.
import ../console
import ../rules/clock { closing }
import ./track { ground, points }

const train_count = 3
const train_length = 63.0
const lap_ms = 9000.0
const sunset_begins = 400

const rail = "M" + points.map(point => "{point.x.to_fixed(1)} {point.y.to_fixed(1)}").join("L")

const supports =
  track.support_tops().map(top => "M{top.x.to_fixed(1)} {top.y.to_fixed(1)}V{ground}").join("")

pub view Skyline() {
  live now = min(console.day.now, closing)
  live dusk = F64(max(0, @now - sunset_begins)) / F64(closing - sunset_begins)

  <div class="skyline">
    <svg viewBox="0 0 1000 166" preserveAspectRatio="xMinYMax slice" aria-hidden="true">
      <Sky now={@now} dusk={@dusk}/>
      <Park/>
      <rect class="shade" width="1000" height="166" opacity={@dusk * 0.4}/>
      <path class="supports" d={supports}/>
      <path class="track" d={rail}/>
      <path class="bulbs" d={rail} opacity={@dusk}/>
      <Trains/>
      <path class="posts" d="M30 126V158M80 126V158M130 126V158"/>
      <path class="roof" d="M16 129L32 109H128L144 129Z"/>
      <text x="80" y="123.5">"KESTREL"</text>
    </svg>
    if console.day.is_stopped() and console.day.stops.last() is some(stop) {
      <p class="notice">"{stop.fault.label} · {stop.until - console.day.now} min to go"</p>
    } else if console.day.stops.is_empty() and console.day.is_open() {
      <p class="nudge wide-only">"Press a red button, and watch the day recover →"</p>
    }
  </div>
}

view Sky(now: Int, dusk: F64) {
  // The sun is highest at one o'clock, and touches the hills at closing.
  from_peak = F64(now - 180) / F64(closing - 180)

  <linearGradient id="day-sky" x2="0" y2="1">
    <stop stop-color="#3f9fe8"/><stop offset="1" stop-color="#cdeefc"/>
  </linearGradient>
  <linearGradient id="dusk-sky" x2="0" y2="1">
    <stop stop-color="#2a2466"/>
    <stop offset="0.5" stop-color="#d65f86"/>
    <stop offset="0.85" stop-color="#ffc069"/>
  </linearGradient>
  <rect class="day-sky" width="1000" height="166"/>
  <rect class="dusk-sky" width="1000" height="166" opacity={dusk}/>
  <circle class="sun" cx={400 + now * 2 / 3} cy={26.0 + 86.0 * from_peak * from_peak} r="14"/>
  for index, height in [34, 62, 26, 50] key index {
    <path class="cloud" d="M{(index * 290 + now / 2 + 90) % 1160 - 100} {height}h62m-44 -8h22"/>
  }
}

view Park() {
  <path class="far-hills" d="M0 118Q110 76 250 112T520 108T790 112T1000 104V166H0Z"/>
  <path class="near-hills" d="M0 140Q160 116 340 136T680 134T1000 132V166H0Z"/>
  for index in 0..22 {
    <path
      class="tree"
      d="M{170 + index * 39 + index * index * 7 % 23} {128 + index * 5 % 11}l-9 30h18z"
    />
  }
  <rect class="lawn" y={ground} width="1000" height="8"/>
}

view Trains() {
  var laps = 0.3

  task roll {
    run while console.is_playing and not console.day.is_stopped()

    var last_frame = await Window.next_frame()
    loop {
      frame = await Window.next_frame()
      @laps += min(frame - last_frame, 50.0) / lap_ms
      last_frame = frame
    }
  }

  // A train is a few dashes in a stroke along the track, so that it bends with it.
  for train in 0..train_count {
    front = track.distance_after(@laps + F64(train) / F64(train_count))
    <g class="train" stroke-dashoffset={train_length - front}>
      <path class="cars" d={rail}/><path class="heads" d={rail}/>
    </g>
  }
}
