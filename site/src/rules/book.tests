// With this share, each slot has 60 seats to promise.
const outlook = Outlook { now: 0, running_from: 0, share: 14, in_return_line: 0 }

fn book_of_fours(count: Int) -> Book {
  var book = Book()
  for id in 0..count { _ = book.issue(Party { id, size: 4 }, outlook, closing) }
  book
}

fn run_minute(edit book: Book, now: Int, is_stopped: Bool) {
  if is_stopped { book.rescue(now) }
  book.drop_lapsed(now + 1)
}

test "a party gets the first slot that holds all of it" {
  book = book_of_fours(14)
  expect book.next_slot(4, outlook) == 1
  expect book.next_slot(5, outlook) == 2
}

test "a party that won't wait for the next slot gets no pass" {
  var book = book_of_fours(15)
  expect book.issue(Party { id: 99, size: 2 }, outlook, 29) is none
  expect book.issue(Party { id: 99, size: 2 }, outlook, 30) == 2
}

test "the day sells out" { expect book_of_fours(600).passes.size == 39 * 15 }

test "a pass works once, and only in its slot" {
  var book = book_of_fours(1)
  expect book.admit(14, _ => true).is_empty() and book.admit(30, _ => true).is_empty()
  expect book.admit(each(15, 29), _ => true).size == 1
  expect book.admit(29, _ => true).is_empty()
}

test "an unused pass lapses if the ride ran all through its slot" {
  var book = book_of_fours(1)
  for now in 0..29 { run_minute(edit book, now, now < 15) }
  expect book.passes.size == 1
  run_minute(edit book, 29, false)
  expect book.passes.is_empty()
}

test "one stopped minute in its slot keeps a pass valid until closing" {
  stopped_at = each(15, 29)
  var book = book_of_fours(1)
  for now in 0..closing - 1 { run_minute(edit book, now, now == stopped_at) }
  expect book.admit(closing - 1, _ => true).size == 1
}
