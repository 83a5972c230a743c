import ./readings { usual_max_gap }

fn rows_at(depths: [Depth]) -> List<Row> { depths.map(measured => Row { measured, values: [] }) }

fn well_of(stations: Str, depths: [Depth]) -> Well {
  rows = rows_at(depths)
  Well(rows, survey.read("MD,INC\n{stations}"), usual_max_gap(rows))
}

expect usual_max_gap(rows_at([7])) == 0
expect usual_max_gap(rows_at([0, 0.1524, 0.3048, 50])) == 0.2286

test "each sample is at its vertical depth" {
  expect well_of("0,60", [10, 11]).samples.map(sample => sample.vertical) == [5, 5.5]
}

test "a lost row is a gap, but an uneven step isn't" {
  well = well_of("0,0", [0, 1, 2, 4, 5, 6.4])
  expect well.samples.map(sample => sample.is_joined) == [false, true, true, false, true, true]
  expect (well.gaps, well.left_out) == (1, 0)
}

test "a hole that climbs is only counted again at its shallowest or deepest so far" {
  // It levels out at 100, is back at its first depth by 200, and climbs until 300. Then it falls,
  // and is back at its deepest by 500.
  well = well_of("0,60\n200,120\n400,60", [0, 100, 200, 300, 400, 500, 600])
  expect well.samples.map(sample => (sample.measured, sample.is_joined))
    == [(300, false), (200, true), (0, false), (100, true), (500, false), (600, true)]
  expect (well.gaps, well.left_out) == (0, 1)
}

test "a vertical depth is traced back to the hole, where there are readings" {
  well = well_of("0,60", [10, 11, 12, 20])
  expect (well.measured_at(5), well.measured_at(5.75)) == (10, 11.5)
  expect well.measured_at(each(4.9, 8, 10.1)) is none
}

test "a level stretch is traced back to where it begins" {
  expect well_of("0,90", [10, 11, 12]).measured_at(0) == 10
}

test "a level stretch in a rising hole is traced back to where it begins too" {
  well = well_of("0,90\n20,90\n40,120", [10, 20, 30])
  expect well.samples.map(sample => sample.measured) == [30, 20, 10]
  expect well.measured_at(0) == 10
}

test "a gap among left-out readings is counted if a later reading counts" {
  stations = "0,60\n200,120\n400,60"
  expect well_of(stations, [0, 50, 100, 150, 450, 500, 550]).gaps == 1
  expect well_of(stations, [0, 50, 100, 150, 450]).gaps == 0
}

test "the usual step is the median, whichever steps come first" {
  expect usual_max_gap(rows_at([0, 9, 10, 12, 14, 14.5])) == 3
  expect usual_max_gap(rows_at([0, 1, 50])) == 1.5  // Of two, the longer may be a gap.
}

type Step = Int where 1 <= it <= 4

// The hole dives and climbs by turns, and each reading's value is its own position.
test "matches a model that compares each reading with all those before it" (steps: List<Step>) {
  path = survey.read("MD,INC\n0,40\n6,130\n12,40\n18,130\n24,90\n28,90\n34,20")
  depths: List<Depth> = List.filled_by(steps.size, at => Distance(steps[..at].sum(step => step)))
  rows = List.filled_by(depths.size, at => Row { measured: depths[at], values: [F64(at)] })
  verticals = depths.map(measured => path.vertical_depth(measured))
  kept = List.filled_by(rows.size, at => at).filter(at => {
    verticals[..at].all(before => before <= verticals[at])
      or verticals[..at].all(before => before >= verticals[at])
  })

  top_down = kept.sorted_by(at => {
    is_rising = verticals[..at].any(before => before > verticals[at])
    (verticals[at].units, if is_rising { -at } else { at })
  })

  var expected = List<Sample>()
  for at in top_down {
    is_joined = expected.last() is some(above)
      and (above.row - at).abs() == 1
      and steps[min(above.row, at)] <= 3
    expected.push(Sample { row: at, measured: depths[at], vertical: verticals[at], is_joined })
  }

  well = Well(rows, path, 3)
  expect well.rows == rows and well.samples == expected
  expect well.gaps == steps[..kept.last() else 0].count(step => step > 3)
  expect well.left_out == rows.size - kept.size
}
