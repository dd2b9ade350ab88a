// The ride's name, the park's clock and the buttons that move it.
import icons { Icon }
import ../console { Speed }
import ../rules/clock { time_text }
import ./guide { GuideButton }
import ./new_day { NewDayButton }

pub view TopBar() {
  live is_over = console.day.is_over()

  <header>
    <div class="name">
      <Icon name={icons.roller_coaster}/>
      <div>
        <h1>"The Kestrel"</h1><p class="hint">"Ride return times · {console.day.crowd.label}"</p>
      </div>
    </div>
    <p class="clock" role="timer" aria-label="Park time">{time_text(console.day.now)}</p>
    <div class="transport">
      <button class="primary play" disabled={@is_over} on.click={console.toggle_pause()}>
        if console.is_playing {
          <Icon name={icons.pause}/>"Pause"
        } else {
          <Icon name={icons.play}/>"Play"
        }
      </button>
      <div class="segmented" role="group" aria-label="Speed">
        for speed in Speed.all {
          <button aria-pressed={speed == console.speed} on.click={console.set_speed(speed)}>
            {speed.label}
          </button>
        }
      </div>
      <button class="ghost" disabled={@is_over} on.click={console.advance(15)}>
        "Skip 15 min"
      </button>
      <button class="ghost" disabled={@is_over} on.click={console.run_to_close()}>
        "Run to close"
      </button>
      <NewDayButton/>
      <GuideButton/>
    </div>
  </header>
}
