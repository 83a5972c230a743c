import ./depth { Depth }

fn labels(axis: Axis) -> List<Distance> {
  axis.ticks().filter(tick => tick.is_major).map(tick => tick.depth)
}

expect labels(Axis(1502.3, 1511, :m, 200)) == [1500, 1505, 1510, 1515]
expect labels(Axis(-1, 12, :ft, 200)) == [-50, 0, 50]
expect labels(Axis(5, 5, :m, 200)) == [5, 10]

test "the chart is true to scale at 96 pixels to the inch" {
  expect Axis(0, 100, :ft, 240).y(20) == 9600
  expect Axis(0, 100, :m, 1000).y(25.4) == 9600
}

expect Axis(0, 100_000, :m, 1) fails Invalid { .. }

expect Axis(0, 10, :ft, 223_372_807) fails Invalid { .. }

type Ratio = Int where it >= 80  // No well is too tall at these scales.

test "any well has its place on the axis" (a: Depth, b: Depth, unit: DepthUnit, ratio: Ratio) {
  // Beyond these, even 200,000 units of depth take less than 12 pixels.
  if ratio > (if unit == :m { 63_018_383 } else { 19_208_003 }) {
    expect Axis(min(a, b), max(a, b), unit, ratio) fails Invalid { .. }
    return
  }

  axis = Axis(min(a, b), max(a, b), unit, ratio)
  expect axis.height() >= 5000
  expect axis.y(min(a, b)) <= axis.y(max(a, b)) <= axis.height()
}
