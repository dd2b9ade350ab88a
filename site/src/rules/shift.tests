test "whatever the manager has done, the saved diary brings back the same shift" (
  crowd: Crowd,
  moves: List<Move>,
) {
  var shift = Shift(Diary { crowd, moves: [] })
  for move in moves { shift.make(move) }
  expect Shift(json.decode<Diary>(json.encode(shift.diary))) == shift
}
