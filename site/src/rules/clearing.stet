// Clearing the lines during a stop: who leaves with a pass, and who has to stay.
import ./book { Book }
import ./capacity { Outlook, seats_on_offer }
import ./clock { closing, slot_start }
import ./party { Visit, headcount, visits_of }
import ./pass { Pass, has_sent_out, passes_of }
import ./promises { all_day_from, fit_from, keeps_to_the_plan }
import ./station { Lines }

// The book and the lines as a clearing leaves them, and the parties that it sends out.
pub data Clearing { book: Book, lines: Lines, sent_out: List<Visit> }

pub fn clear(take book: Book, lines: Lines, outlook: Outlook) -> Clearing {
  proved require outlook.now < closing and lines.has_each_in_own_line()

  // Each party either keeps its waiting time or is sent out, and is then given one pass.
  claim is_permutation(result.sent_out + result.lines.everyone(), lines.everyone())
  claim every visit in result.sent_out { has_sent_out(result.book.passes, visit.party) }
  claim every id: Int {
    passes_of(result.book.passes, id)
      == passes_of(old book.passes, id) + visits_of(result.sent_out, id)
  }

  claim every visit in result.sent_out {
    visit.is_returning()
      or every stayer in result.lines.everyone() { stayer.joined_at <= visit.joined_at }
  }

  claim result.lines.returning.is_empty() and result.lines.has_each_in_own_line()
  claim result.book.passes.starts_with(old book.passes)
  claim all_day_from(old book.passes.size, result.book.passes, lines.returning)
  claim fit_from(old book.passes.size + lines.returning.size, result.book.passes, Outlook {
    ..outlook,
    in_return_line: 0,
  })

  claim keeps_to_the_plan(old book.passes, result.book.passes, outlook)

  // No new pass has run out already.
  claim every pass in result.book.passes {
    (old book.passes).has(pass) or pass.is_all_day == (slot_start(pass.slot) <= outlook.now)
  }

  book.issue_all_day(lines.returning, outlook.now)

  // The return line's seats are now held by its passes, so they mustn't be counted twice.
  emptied = Outlook { ..outlook, in_return_line: 0 }

  // The sort is stable, so a tie goes to the walk-up line, and then by place in line.
  waiting = (lines.walk_up + lines.singles).sorted_by(visit => visit.joined_at)
  staying = issue_to_back(edit book, waiting, emptied)

  var left = Lines {}
  for at, visit in waiting[..staying] {
    invariant is_permutation(left.everyone(), waiting[..at]) and left.returning.is_empty()

    left.join(visit)
  }

  Clearing { book, lines: left, sent_out: lines.returning + waiting[staying..] }
}

// Gives return times to as long a run at the back of `waiting` as can all have one, and returns how
// many parties that leaves in front. A longer run can pack the slots better than a shorter one, so
// each length is tried in turn.
fn issue_to_back(edit book: Book, waiting: [Visit], outlook: Outlook) -> Size {
  claim result <= waiting.size
  claim adds_times_for(waiting[result..], old book.passes, book.passes, outlook)

  // A run with more guests than there are seats isn't tried. That matters with thousands in line,
  // since the page works this out in every minute of a stop.
  seats = seats_on_offer(book.passes, outlook)
  var guests = headcount(waiting)
  for staying, visit in waiting {
    if guests <= seats and with_times_for(waiting[staying..], copy book, outlook) is some(fuller) {
      book = fuller
      return staying
    }

    guests -= visit.party.size
  }

  waiting.size
}

// The book once each party in turn has taken the kiosk's offer, or none if there's none for one.
fn with_times_for(visits: [Visit], take book: Book, outlook: Outlook) -> Book? {
  claim if result is some(fuller) {
    adds_times_for(visits, old book.passes, fuller.passes, outlook)
  }

  for at, visit in visits {
    invariant adds_times_for(visits[..at], old book.passes, book.passes, outlook)

    _ = try book.issue(visit.party, outlook, closing, is_sent_out: true)
  }

  book
}

// Each of these parties gains one return time, out of what was left, and nothing else changes.
spec fn adds_times_for(visits: [Visit], before: [Pass], after: [Pass], outlook: Outlook) -> Bool {
  after.starts_with(before)
    and fit_from(before.size, after, outlook)
    and (every visit in visits { has_sent_out(after, visit.party) })
    and (every id: Int {
      passes_of(after, id) == passes_of(before, id) + visits_of(visits, id)
    })
    and keeps_to_the_plan(before, after, outlook)
}
