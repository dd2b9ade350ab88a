// What the sign at the walk-up entrance says.
part of day

pub fn Day.can_join_line(self) -> Bool { @is_open() and not @is_shut() }

pub fn Day.posted_wait(self, settings: Settings) -> Int {
  claim if settings.method == :last_rider {
    result == sign.posted_wait(@last_walk_up_wait, settings.padding)
  } else {
    (ahead, outlook) = (headcount(@lines.walk_up), @outlook(settings))
    wait =
      sign.forecast(ahead, @book.passes, outlook, settings.merge, is_issuing: settings.is_issuing)
    result == sign.posted_wait(wait, settings.padding)
  }

  estimate = match settings.method {
    :forecast => sign.forecast(
      headcount(@lines.walk_up),
      @book.passes,
      @outlook(settings),
      settings.merge,
      is_issuing: settings.is_issuing,
    )
    :last_rider => @last_walk_up_wait
  }

  sign.posted_wait(estimate, settings.padding)
}

// The sign shows no wait while the entrances are shut.
pub fn Day.sign(self, settings: Settings) -> Int? {
  claim if @is_shut() { result is none } else { result == @posted_wait(settings) }

  if @is_shut() { none } else { @posted_wait(settings) }
}
