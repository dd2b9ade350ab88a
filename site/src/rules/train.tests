import ./party { Party }

fn train_of(sizes: [PartySize]) -> Train {
  var train = Train()
  for id, size in sizes {
    if train.has_room_for(size) {
      train.seat(Visit { party: Party { id, size }, entry: :walk_up })
    }
  }

  train
}

fn row_loads(train: Train) -> List<Int> {
  List.filled_by(row_count, row => row_seats - train.free_in(row))
}

test "a small party takes the first row that holds all of it" {
  expect row_loads(train_of([3, 2, 2, 1, 4])) == [4, 4, 4, 0, 0]
}

test "a large party takes two rows, and nobody in it sits alone" {
  expect row_loads(train_of([5, 6])) == [3, 2, 4, 2, 0]
}

test "a large party doesn't hang off the back of the train" {
  train = train_of([4, 4, 4, 4])
  expect train.has_room_for(4) and not train.has_room_for(5)
}

test "scattered seats are no use to a pair" {
  train = train_of([3, 3, 3, 3, 3])
  expect train.has_room_for(1) and not train.has_room_for(2)
}

test "the rows hold exactly the riders" (sizes: List<PartySize>) {
  train = train_of(sizes)
  expect row_loads(train).sum() == train.riders()
  expect row_loads(train).all(load => load <= 4)
}
