fn rows_at(depths: [Depth]) -> List<Row> { depths.map(measured => Row { measured, values: [] }) }

fn well_of(stations: Str, depths: [Depth]) -> Well {
  rows = rows_at(depths)
  Well(rows, survey.read("MD,INC\n{stations}"), usual_max_gap(rows))
}

expect usual_max_gap(rows_at([7])) == 0
expect usual_max_gap(rows_at([0, 0.1524, 0.3048, 50])) == 0.2286

test "each sample is at its vertical depth" {
  expect well_of("0,60", [10, 11]).samples.map(sample => sample.vertical) == [5, 5.5]
}

test "a lost row is a gap, but an uneven step isn't" {
  well = well_of("0,0", [0, 1, 2, 4, 5, 6.4])
  expect well.samples.map(sample => sample.is_joined) == [false, true, true, false, true, true]
  expect (well.gaps, well.left_out) == (1, 0)
}

test "a hole that climbs is only counted again once it's deeper than before" {
  // It levels out at 100, climbs until 300, and is back at its deepest by 500.
  well = well_of("0,60\n200,120\n400,60", [0, 100, 200, 300, 400, 500, 600])
  expect well.samples.map(sample => (sample.measured, sample.is_joined))
    == [(0, false), (100, true), (500, false), (600, true)]
  expect (well.gaps, well.left_out) == (0, 3)
}

test "a vertical depth is traced back to the hole, where there are readings" {
  well = well_of("0,60", [10, 11, 12, 20])
  expect (well.measured_at(5), well.measured_at(5.75)) == (10, 11.5)
  expect well.measured_at(each(4.9, 8, 10.1)) is none
}
