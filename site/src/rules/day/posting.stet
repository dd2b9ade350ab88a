// What the sign at the walk-up entrance says.
part of day

// The sign posts a wait just while the walk-up and single-rider entrances are open. So this is also
// how to tell whether anyone can join those lines.
pub fn Day.posted_wait(self, settings: Settings) -> Int? {
  claim if @now >= closing or @is_shut() {
    result is none
  } else if settings.method == :last_rider {
    result == sign.round_up(@last_walk_up_wait, settings.safety_margin)
  } else {
    (ahead, outlook) = (headcount(@lines.walk_up), @outlook(settings))
    wait = sign.forecast(ahead, @book.passes, outlook, settings.merge)
    result == sign.round_up(wait, settings.safety_margin)
  }

  if not @is_open() or @is_shut() { return none }
  estimate = match settings.method {
    :forecast =>
      sign.forecast(headcount(@lines.walk_up), @book.passes, @outlook(settings), settings.merge)
    :last_rider => @last_walk_up_wait
  }

  sign.round_up(estimate, settings.safety_margin)
}
