import ./party { Entry, Party, PartySize }

// Only the day's last slot is on offer, and with this minimum it has 60 seats to promise.
const late = Outlook {
  now: 570,
  running_from: 585,
  minimum: 14,
  is_issuing: true,
  in_return_line: 0,
}

fn visit(id: Int, size: PartySize, entry: Entry, joined_at: Int) -> Visit {
  Visit { party: Party { id, size }, entry, joined_at }
}

fn book_with_free(seats: Int) -> Book {
  var book = Book()
  for id in seats..60 {
    _ = book.issue(Party { id: 100 + id, size: 1 }, late, closing)
  }

  book
}

fn ids(visits: [Visit]) -> List<Int> { visits.map(visit => visit.party.id) }

test "the return line gets all-day passes, even if return times are paused or all gone" {
  (book, is_issuing) = (book_with_free(0), each(true, false))
  lines = Lines { returning: [visit(1, 6, :return_time, 560), visit(2, 2, :all_day, 565)] }
  cleared = clear(book, lines, Outlook { ..late, is_issuing, in_return_line: 8 })
  expect cleared.lines.is_empty() and cleared.sent_out == lines.returning
  expect cleared.book.passes[60..].map(pass => (pass.party.id, pass.is_all_day))
    == [(1, true), (2, true)]
}

test "the longest standing stay first, and a tie goes to the walk-up line and then by place" {
  lines = Lines {
    walk_up: [visit(9, 1, :walk_up, 551), visit(3, 1, :walk_up, 551), visit(4, 1, :walk_up, 553)],
    singles: [visit(5, 1, :single, 550), visit(2, 1, :single, 551), visit(1, 1, :single, 552)],
  }

  seats = each(0..=6)
  expect ids(clear(book_with_free(seats), lines, late).sent_out) == [5, 9, 3, 2, 1, 4][6 - seats..]
}

fn walk_ups(sizes: [PartySize]) -> List<Visit> {
  List.filled_by(sizes.size, id => visit(id, sizes[id], :walk_up, 500 + id))
}

test "a party that's too large for what's left stays as it was, and so do all in front of it" {
  walk_up = walk_ups([1, 2, 5, 3])
  (seats, staying) = each((2, 4), (3, 3), (7, 3), (8, 2), (10, 1), (11, 0))
  cleared = clear(book_with_free(seats), Lines { walk_up }, late)
  expect cleared.sent_out == walk_up[staying..]
  expect cleared.lines == Lines { walk_up: walk_up[..staying] }
}

// The day's last three slots are on offer.
const evening = Outlook { ..late, now: 550, running_from: 555 }

// A book in which those three have this many seats left. Less than none is an overbooked slot.
fn book_with_gaps(gaps: [Int]) -> Book {
  var book = Book()
  for at, gap in reverse gaps {
    outlook = Outlook { ..evening, running_from: 555 + 15 * at, minimum: 4 }
    for id in gap..60 {
      _ = book.issue(Party { id: 100 * (at + 2) + id, size: 1 }, outlook, closing)
    }
  }

  book
}

test "everyone goes if they all fit, even where all but the first wouldn't" {
  (book, walk_up) = (book_with_gaps([4, 7, 5]), walk_ups([1, 4, 5, 3, 3]))
  expect ids(clear(book, Lines { walk_up }, evening).sent_out) == [0, 1, 2, 3, 4]
  expect ids(clear(book, Lines { walk_up: walk_up[1..] }, evening).sent_out) == [2, 3, 4]
}

type Gap = Int where -6 <= it <= 12

test "however the last seats are scattered, no more parties stay than have to" (
  gaps: (Gap, Gap, Gap),
  sizes: List<PartySize>,
) {
  (book, walk_up) = (book_with_gaps([gaps.0, gaps.1, gaps.2]), walk_ups(sizes))
  var fewest = walk_up.size, passes = copy book.passes
  for staying in reverse 0..walk_up.size {
    var tried = copy book
    for sent in walk_up[staying..] {
      _ = tried.issue(sent.party, evening, closing, is_sent_out: true)
    }

    if tried.passes.size == book.passes.size + walk_up.size - staying {
      fewest = staying
      passes = tried.passes
    }
  }

  cleared = clear(book, Lines { walk_up }, evening)
  expect cleared.lines.walk_up == walk_up[..fewest] and cleared.book.passes == passes
}

test "the return line's seats are kept for it, and counted once" {
  lines = Lines {
    returning: [visit(1, 4, :return_time, 569)],
    singles: List.filled_by(10, id => visit(2 + id, 1, :single, 550)),
  }

  cleared = clear(book_with_free(10), lines, Outlook { ..late, in_return_line: 4 })
  expect ids(cleared.lines.singles) == [2, 3, 4, 5]
}
