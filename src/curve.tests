import ./depth { Distance }

// The readings are 10 pixels apart, and a value is its own distance across the track in pixels.
// There's a gap in the depths above each reading whose position is in `gaps`.
fn drawn(values: [F64?], gaps: [Int] = [], depth_scale: Int = 1152) -> List<Text> {
  samples = List.filled_by(values.size, index => Sample {
    row: index,
    measured: Distance(index * 10),
    vertical: Distance(index * 10),
    is_joined: index > 0 and not gaps.has(index),
  })

  trace = Trace(
    samples,
    samples.map(sample => Row { measured: sample.measured, values: [values[sample.row]] }),
    0,
    Scale { kind: :linear, left: 0.0, right: 220.0 },
    Axis(0, 1000, :ft, depth_scale),
  )
  lines = trace.draw("red").text().lines().map(line => Text(line))
  lines[1..lines.size - 1]
}

test "a curve that wraps is lifted from the edge, and goes on in another stroke" {
  expect drawn([100.0, 200.0, 240.0, 200.0]) == [
    "<path class='on-scale' stroke='red' d='M100 0L200 10L220 15M220 25L200 30'/>",
    "<path class='wrapped' stroke='red' d='M0 15L20 20L0 25'/>",
  ]
}

test "a second wrap has a third stroke" {
  expect drawn([-210.0, -230.0]) == [
    "<path class='wrapped-again' stroke='red' d='M220 5L210 10'/>",
    "<path class='wrapped' stroke='red' d='M10 0L0 5'/>",
  ]
}

test "a lone reading is a dot" {
  expect drawn([5.0, none, 230.0]) == [
    "<circle cx='5' cy='0' r='1.6' stroke='red' fill='red'/>",
    "<circle cx='10' cy='20' r='1.6' stroke='red' fill='none'/>",
  ]
}

test "a wild spike is an arrow at the edge, and no line" {
  expect drawn([1.0, 2.0, 1e9, 3.0, 4.0]) == [
    "<path class='on-scale' stroke='red' d='M1 0L2 10M3 30L4 40'/>",
    "<path class='beyond' fill='red' d='M220 17l5 3l-5 3z'/>",
  ]
}

test "no line crosses a gap in the depths, and a reading between two gaps is a dot" {
  expect drawn([1.0, 2.0, 3.0, 4.0, 5.0], gaps: [2, 3]) == [
    "<path class='on-scale' stroke='red' d='M1 0L2 10M4 30L5 40'/>",
    "<circle cx='3' cy='20' r='1.6' stroke='red' fill='red'/>",
  ]
}

test "arrows point off their own side, and are thinned out where they'd cover each other" {
  // At this scale, the readings are 2 pixels apart.
  expect drawn([-1e9, -1e9, -1e9, 1e9], depth_scale: 5760) == [
    "<path class='beyond' fill='red' d='M0 -3l-5 3l5 3z'/>",
    "<path class='beyond' fill='red' d='M0 1l-5 3l5 3z'/>",
    "<path class='beyond' fill='red' d='M220 3l5 3l-5 3z'/>",
  ]
}

test "a dot that has wrapped from the left is hollow too" {
  expect drawn([-10.0]) == ["<circle cx='210' cy='0' r='1.6' stroke='red' fill='none'/>"]
}
