import widgets/tooltips
import ./console
import ./views/breakdown { BreakdownPanel }
import ./views/desk { MergePanel, SignPanel }
import ./views/guide
import ./views/kiosk { Kiosk }
import ./views/new_day { ClosingReport }
import ./views/plaza { Plaza }
import ./views/records { Records }
import ./views/seat_chart { SeatChart }
import ./views/sign_chart { SignChart }
import ./views/skyline { Skyline }
import ./views/top_bar { TopBar }

view Page() {
  <div class="console dark" on.keydown={guide.press(event)}>
    <TopBar/>
    <main>
      <section class="ride" aria-label="The ride">
        <Skyline/>
        <Plaza/>
      </section>
      <div class="desk">
        <BreakdownPanel/>
        <MergePanel/>
        <SignPanel/>
        <Kiosk/>
      </div>
      <div class="figures">
        <SeatChart/>
        <SignChart/>
        <Records class="full-width"/>
      </div>
    </main>
    if console.day.is_over() { <ClosingReport/> }
    <tooltips.Tooltips delay={50ms}/>
  </div>
}
