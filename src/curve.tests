import ./depth { Distance }

// The readings are 10 pixels apart, and a value is its own distance across the track in pixels.
fn drawn(values: [F64?]) -> List<Text> {
  samples = List.filled_by(values.size, index => Sample {
    row: index,
    measured: Distance(index * 10),
    vertical: Distance(index * 10),
    is_joined: index > 0,
    values: [values[index]],
  })

  trace =
    Trace(samples, 0, Scale { kind: :linear, left: 0.0, right: 220.0 }, Axis(0, 1000, :ft, 1152))
  lines = trace.draw("red").text().lines().map(line => Text(line))
  lines[1..lines.size - 1]
}

test "a curve that wraps is lifted from the edge, and goes on in another stroke" {
  expect drawn([100.0, 200.0, 240.0, 200.0]) == [
    "<path class='on-scale' stroke='red' d='M100 0L200 10L220 15M220 25L200 30'/>",
    "<path class='wrapped' stroke='red' d='M0 15L20 20L0 25'/>",
  ]
}

test "a second wrap has a third stroke" {
  expect drawn([-210.0, -230.0]) == [
    "<path class='wrapped-again' stroke='red' d='M220 5L210 10'/>",
    "<path class='wrapped' stroke='red' d='M10 0L0 5'/>",
  ]
}

test "a lone reading is a dot" {
  expect drawn([5.0, none, 230.0]) == [
    "<circle cx='5' cy='0' r='1.6' stroke='red' fill='red'/>",
    "<circle cx='10' cy='20' r='1.6' stroke='red' fill='none'/>",
  ]
}

test "a wild spike is an arrow at the edge, and no line" {
  expect drawn([1.0, 2.0, 1e9, 3.0, 4.0]) == [
    "<path class='on-scale' stroke='red' d='M1 0L2 10M3 30L4 40'/>",
    "<path class='beyond' fill='red' d='M220 17l5 3l-5 3z'/>",
  ]
}
