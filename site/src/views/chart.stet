// A frame for anything that's plotted across the day. What's inside it is drawn in its own units:
// x is the time, and y goes up from 0 to `top`.
import ../console
import ../rules/clock { closing, time_text }
import ./chart/band { Band }
import ./chart/figures { Figures }
import ./chart/focus { Bands }

pub view DayChart(name: Literal, label: Str, top: Int, bands: [Band], children: view()) {
  <div class="chart">
    <div class="y-axis" aria-hidden="true">
      for third in reverse 0..=3 { <span>"{top * third / 3}"</span> }
    </div>
    <svg
      viewBox="0 {-top} {closing} {top}"
      preserveAspectRatio="none"
      role="group"
      aria-label={label}
    >
      <g transform="scale(1 -1)">
        for third in 1..3 { <path class="grid" d="M0 {top * third / 3}H{closing}"/> }
        for index, stop in console.day.stops key index {
          <rect class="stop" x={stop.from} width={stop.until - stop.from} height={top}/>
        }
        children()
        <Bands chart={name} top={top} bands={bands}/>
        <path class="now" d="M{console.day.now} 0V{top}"/>
      </g>
    </svg>
    <div class="x-axis" aria-hidden="true">
      for time in 0..=closing by 120 { <span>{time_text(time)}</span> }
    </div>
  </div>
  <Figures chart={name} bands={bands}/>
}
