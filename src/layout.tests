test spread {
  [], 100_000                         => []
  [5000, 9000], 100_000               => [5000, 9000]
  [5000, 5000, 5000, 20_000], 100_000 => [3600, 5000, 6400, 20_000]
  [0, 100_000], 100_000               => [700, 99_300]
  [0, 0, 0], 1000                     => [700, 2100, 3500]
}

test "labels keep their order, and never overlap or leave the column" (
  wanted: List<u16>,
  room: u16,
) {
  placed = spread(wanted.sorted().map(y => Int(y)), room)
  expect placed.size == wanted.size
  var edge = 0
  for y in placed {
    expect y - label_height / 2 >= edge
    edge = y + label_height / 2
  }

  expect edge <= max(Int(room), wanted.size * label_height)
}
