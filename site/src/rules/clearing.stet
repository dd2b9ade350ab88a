// Clearing the lines during a stop: who leaves with a pass, and who has to stay.
import ./book { Book }
import ./capacity { Outlook }
import ./clock { closing, slot_start }
import ./party { Visit, visits_of }
import ./pass { has_sent_out, passes_of }
import ./promises { all_day_from, fit_from, spares_the_minimum }
import ./settings { Settings }
import ./station { Lines }

// The book and the lines as a clearing leaves them, and the parties that it sends out.
pub data Clearing { book: Book, lines: Lines, sent_out: List<Visit> }

pub fn clear(take book: Book, lines: Lines, outlook: Outlook, settings: Settings) -> Clearing {
  proved require outlook.now < closing
    and lines.is_sorted_by_entry()
    and outlook.share == settings.share

  // Each party either keeps its waiting time or is sent out, and is then given one pass.
  claim is_permutation(result.sent_out + result.lines.everyone(), lines.everyone())
  claim every visit in result.sent_out { has_sent_out(result.book.passes, visit.party) }
  claim every id: Int {
    passes_of(result.book.passes, id)
      == passes_of(old book.passes, id) + visits_of(result.sent_out, id)
  }

  claim result.lines.returning.is_empty() and result.lines.is_sorted_by_entry()
  claim result.book.passes.starts_with(old book.passes)
  claim all_day_from(old book.passes.size, result.book.passes, lines.returning)
  claim fit_from(old book.passes.size + lines.returning.size, result.book.passes, Outlook {
    ..outlook,
    in_return_line: 0,
  })

  claim spares_the_minimum(old book.passes, result.book.passes, settings)

  // No new pass has run out already.
  claim every pass in result.book.passes {
    (old book.passes).has(pass) or pass.is_all_day == (slot_start(pass.slot) <= outlook.now)
  }

  var clearing = Clearing { book, lines: Lines {}, sent_out: lines.returning }
  clearing.book.issue_all_day(lines.returning, outlook.now)

  // The return line's seats are now held by its passes, so they mustn't be counted twice.
  emptied = Outlook { ..outlook, in_return_line: 0 }

  // Free seats only dwindle, so once a size has been refused, no party as large need ask. That
  // matters with thousands in line, since the page works this out in every minute of a stop.
  var refused_size = Int.max_value()

  // The sort is stable, so a tie goes to the walk-up line, and then by place in line.
  waiting = (lines.walk_up + lines.singles).sorted_by(visit => visit.joined_at)
  spec promised = clearing.book.passes
  for at, visit in waiting {
    invariant is_permutation(
      clearing.sent_out + clearing.lines.everyone(),
      lines.returning + waiting[..at],
    )
    invariant every sent in clearing.sent_out { has_sent_out(clearing.book.passes, sent.party) }
    invariant clearing.lines.returning.is_empty() and clearing.book.passes.starts_with(promised)
    invariant fit_from(promised.size, clearing.book.passes, emptied)

    may_ask = settings.is_issuing and visit.party.size < refused_size
    if may_ask
        and clearing.book.issue(visit.party, emptied, closing, is_sent_out: true) is not none {
      clearing.sent_out.push(visit)
    } else {
      clearing.lines.join(visit)
      refused_size = min(refused_size, visit.party.size)
    }
  }

  clearing
}
