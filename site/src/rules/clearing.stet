// Clearing the lines during a stop: who leaves with a pass, and who has to stay.
import ./book { Book }
import ./capacity { Outlook }
import ./clock { closing }
import ./party { Visit }
import ./settings { Settings }
import ./station { Lines }

// The book and the lines as a clearing leaves them, and the parties that it sends out.
pub data Clearing { book: Book, lines: Lines, sent_out: List<Visit> }

pub fn clear(take book: Book, lines: Lines, outlook: Outlook, settings: Settings) -> Clearing {
  require outlook.now < closing

  var clearing = Clearing { book, lines: Lines {}, sent_out: lines.returning }
  clearing.book.issue_all_day(lines.returning, outlook.now)

  // The return line's seats are now held by its passes, so they mustn't be counted twice.
  emptied = Outlook { ..outlook, in_return_line: 0 }

  // Free seats only dwindle, so once a size has been refused, no party as large need ask. That
  // matters with thousands in line, since the page works this out in every minute of a stop.
  var refused_size = Int.max_value()

  // The sort is stable, so a tie goes to the walk-up line, and then by place in line.
  for visit in (lines.walk_up + lines.singles).sorted_by(visit => visit.joined_at) {
    may_ask = settings.is_issuing and visit.party.size < refused_size
    if may_ask
        and clearing.book.issue(visit.party, emptied, closing, is_sent_out: true) is not none {
      clearing.sent_out.push(visit)
    } else {
      clearing.lines.join(visit)
      refused_size = min(refused_size, visit.party.size)
    }
  }

  clearing
}
