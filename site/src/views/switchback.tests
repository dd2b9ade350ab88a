import ../rules/party { Party }

test "a line turns at the end of a lane, and stops when the lanes are full" {
  line = List.filled_by(9, id => Visit { party: Party { id, size: 4 }, entry: :walk_up })
  spots = Switchback { width: 60, lanes: 2, faces_right: true }.arrange(line)
  expect spots.map(spot => (spot.x, spot.y)) == [(46, 12), (25, 12), (14, 37), (35, 37)]
}
