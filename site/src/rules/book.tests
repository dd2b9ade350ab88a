// With this minimum, each slot has 60 seats to promise.
const outlook = Outlook {
  now: 0,
  running_from: 0,
  minimum: 14,
  is_issuing: true,
  in_return_line: 0,
}

fn book_of_fours(count: Int) -> Book {
  var book = Book()
  for id in 0..count { _ = book.issue(Party { id, size: 4 }, outlook, closing) }
  book
}

fn run_minute(edit book: Book, now: Int, is_stopped: Bool) {
  if is_stopped { book.rescue(now) }
  book.drop_lapsed(now + 1)
}

test "a party gets the first slot that holds all of it" {
  book = book_of_fours(14)
  expect book.next_slot(4, outlook) == 1
  expect book.next_slot(5, outlook) == 2
}

test "a party that won't wait for the next slot gets no pass" {
  var book = book_of_fours(15)
  expect book.issue(Party { id: 99, size: 2 }, outlook, 29) is none
  expect book.issue(Party { id: 99, size: 2 }, outlook, 30) == 2
}

test "the day sells out" { expect book_of_fours(600).passes.size == 39 * 15 }

test "a pass works once, and only in its slot" {
  var book = book_of_fours(1)
  expect book.admit(14, _ => true).is_empty() and book.admit(30, _ => true).is_empty()
  expect book.admit(each(15, 29), _ => true).size == 1
  expect book.admit(29, _ => true).is_empty()
}

test "an unused pass lapses if the ride ran all through its slot" {
  var book = book_of_fours(1)
  for now in 0..29 { run_minute(edit book, now, now < 15) }
  expect book.passes.size == 1
  run_minute(edit book, 29, false)
  expect book.passes.is_empty()
}

test "one stopped minute in its slot keeps a pass valid until closing" {
  stopped_at = each(15, 29)
  var book = book_of_fours(1)
  for now in 0..closing - 1 { run_minute(edit book, now, now == stopped_at) }
  expect book.admit(closing - 1, _ => true).size == 1
}

test "a pass is put off only if the later slot holds all of its party" {
  // Slots 1 and 2 are full, and slot 3 has four seats left.
  var book = book_of_fours(44)
  (first, second) = (copy book.passes[0], copy book.passes[1])
  expect book.postpone(first, outlook)
  expect book.passes == book_of_fours(44).passes[1..] + [Pass { ..first, slot: 3 }]
  before = copy book
  expect book.obstacle(second, outlook) == :no_room
  expect not book.postpone(second, outlook) and book == before
  expect book.next_slot(4, outlook) == 1
}

test "a party's own seats don't stand in the way of its later time" {
  // The return line takes all the other seats up to the end of slot 3.
  book = book_of_fours(1)
  late = Outlook { ..outlook, in_return_line: 4 * 60 - 4 }
  expect book.obstacle(book.passes[0], late) is none
  expect book.obstacle(book.passes[0], Outlook { ..late, in_return_line: 4 * 60 - 3 }) == :no_room
}

test "a pass can be put off into the day's last slot, and no further" {
  var book = book_of_fours(1)
  while book.postpone(copy book.passes[0], outlook) {}
  expect book.passes.map(pass => pass.slot) == [39]
  expect book.obstacle(book.passes[0], outlook) == :past_closing
}

test "a pass isn't put off into a repair, while return times are paused, or once it's all-day" {
  var book = book_of_fours(1)
  pass = copy book.passes[0]
  expect book.obstacle(pass, Outlook { ..outlook, running_from: 45 }) is none
  expect book.obstacle(pass, Outlook { ..outlook, running_from: 46 }) == :repair
  expect book.obstacle(pass, Outlook { ..outlook, is_issuing: false }) == :paused
  book.rescue(15)
  expect book.obstacle(book.passes[0], outlook) == :all_day
}
