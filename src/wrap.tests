type Piece = (Int, (Int, Int), (Int, Int))

fn plot(x: Offset, y: Height) -> Plot { Plot { point: Point { x, y }, is_joined: true } }

fn pieces(plots: [Plot]) -> List<Piece> {
  strokes(plots).map(
    stroke => (
      Int(stroke.lap),
      (Int(stroke.from.x), Int(stroke.from.y)),
      (Int(stroke.to.x), Int(stroke.to.y)),
    )
  )
}

test "a curve that leaves by one edge comes back from the other at the same depth" {
  expect pieces([plot(width - 10, 0), plot(width + 30, 100)])
    == [(0, (width - 10, 0), (width, 25)), (1, (0, 25), (30, 100))]
  expect pieces([plot(10, 0), plot(-30, 100)])
    == [(-1, (width, 25), (width - 30, 100)), (0, (10, 0), (0, 25))]
}

test "a curve along an edge doesn't wrap" {
  x = each(0, width)
  expect pieces([plot(x, 0), plot(x, 100)]) == [(0, (x, 0), (x, 100))]
}

test "nothing is drawn over a missing reading or a gap" {
  expect pieces([plot(1, 0), Plot { point: none, is_joined: true }, plot(2, 9)]) == []
  expect pieces([plot(1, 0), Plot { ..plot(2, 9), is_joined: false }]) == []
  expect pieces([]) == []
}

test "put back in their laps, the strokes join up from one reading to the next" (
  a: Point,
  b: Point,
) {
  var path = strokes([plot(a.x, a.y), plot(b.x, b.y)])
  if b.x < a.x { path.reverse() }
  var pen = a
  for stroke in path {
    expect Point { x: stroke.from.x + stroke.lap * width, y: stroke.from.y } == pen
    pen = Point { x: stroke.to.x + stroke.lap * width, y: stroke.to.y }
  }

  expect pen == b
}
