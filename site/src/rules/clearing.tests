import ./party { Entry, Party, PartySize }

// Only the day's last slot is on offer, and with this share it has 60 seats to promise.
const late = Outlook { now: 570, running_from: 585, share: 14, in_return_line: 0 }
const generous = Settings { share: 14 }

fn visit(id: Int, size: PartySize, entry: Entry, joined_at: Int) -> Visit {
  Visit { party: Party { id, size }, entry, joined_at }
}

fn book_with_free(seats: Int) -> Book {
  var book = Book()
  for id in seats..60 {
    _ = book.issue(Party { id: 100 + id, size: 1 }, late, closing)
  }

  book
}

fn ids(visits: [Visit]) -> List<Int> { visits.map(visit => visit.party.id) }

test "the return line gets all-day passes, even if return times are paused or all gone" {
  (book, is_issuing) = (book_with_free(0), each(true, false))
  lines = Lines { returning: [visit(1, 6, :return_time, 560), visit(2, 2, :all_day, 565)] }
  cleared =
    clear(book, lines, Outlook { ..late, in_return_line: 8 }, Settings { ..generous, is_issuing })
  expect cleared.lines.is_empty() and cleared.sent_out == lines.returning
  expect cleared.book.passes[60..].map(pass => (pass.party.id, pass.is_all_day))
    == [(1, true), (2, true)]
}

test "the longest standing go first, and a tie goes to the walk-up line and then by place" {
  lines = Lines {
    walk_up: [visit(9, 1, :walk_up, 551), visit(3, 1, :walk_up, 551), visit(4, 1, :walk_up, 553)],
    singles: [visit(5, 1, :single, 550), visit(2, 1, :single, 551), visit(1, 1, :single, 552)],
  }

  seats = each(0..=6)
  expect ids(clear(book_with_free(seats), lines, late, generous).sent_out)
    == [5, 9, 3, 2, 1, 4][..seats]
}

test "a party that's too large for what's left stays as it was, and those behind it are tried" {
  (six, five) = (visit(1, 6, :walk_up, 550), visit(3, 5, :walk_up, 552))
  lines = Lines { walk_up: [six, visit(2, 2, :walk_up, 551), five, visit(4, 3, :walk_up, 553)] }
  cleared = clear(book_with_free(5), lines, late, generous)
  expect ids(cleared.sent_out) == [2, 4] and cleared.lines == Lines { walk_up: [six, five] }
}

test "the return line's seats are kept for it, and counted once" {
  lines = Lines {
    returning: [visit(1, 4, :return_time, 569)],
    singles: List.filled_by(10, id => visit(2 + id, 1, :single, 550)),
  }

  cleared = clear(book_with_free(10), lines, Outlook { ..late, in_return_line: 4 }, generous)
  expect ids(cleared.lines.singles) == [8, 9, 10, 11]
}
