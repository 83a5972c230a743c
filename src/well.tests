import ./readings { usual_max_gap }

fn rows_at(depths: [Depth]) -> List<Row> { depths.map(measured => Row { measured, values: [] }) }

fn well_of(stations: Str, depths: [Depth]) -> Well {
  rows = rows_at(depths)
  Well(rows, survey.read("MD,INC\n{stations}"), usual_max_gap(rows))
}

expect usual_max_gap(rows_at([7])) == 0
expect usual_max_gap(rows_at([0, 0.1524, 0.3048, 50])) == 0.2286

test "each sample is at its vertical depth" {
  expect well_of("0,60", [10, 11]).samples.map(sample => sample.vertical) == [5, 5.5]
}

test "a lost row is a gap, but an uneven step isn't" {
  well = well_of("0,0", [0, 1, 2, 4, 5, 6.4])
  expect well.samples.map(sample => sample.is_joined) == [false, true, true, false, true, true]
  expect (well.gaps, well.left_out) == (1, 0)
}

test "a hole that climbs is only counted again once it's deeper than before" {
  // It levels out at 100, climbs until 300, and is back at its deepest by 500.
  well = well_of("0,60\n200,120\n400,60", [0, 100, 200, 300, 400, 500, 600])
  expect well.samples.map(sample => (sample.measured, sample.is_joined))
    == [(0, false), (100, true), (500, false), (600, true)]
  expect (well.gaps, well.left_out) == (0, 3)
}

test "a vertical depth is traced back to the hole, where there are readings" {
  well = well_of("0,60", [10, 11, 12, 20])
  expect (well.measured_at(5), well.measured_at(5.75)) == (10, 11.5)
  expect well.measured_at(each(4.9, 8, 10.1)) is none
}

test "a level stretch is traced back to where it begins" {
  expect well_of("0,90", [10, 11, 12]).measured_at(0) == 10
}

test "the usual step is the median, whichever steps come first" {
  expect usual_max_gap(rows_at([0, 9, 10, 12, 14, 14.5])) == 3
  expect usual_max_gap(rows_at([0, 1, 50])) == 1.5  // Of two, the longer may be a gap.
}

type Step = Int where 1 <= it <= 4

// The hole dives and climbs by turns, and each reading's value is its own position.
test "matches a model that compares each reading with all those before it" (steps: List<Step>) {
  path = survey.read("MD,INC\n0,40\n6,130\n12,40\n18,130\n24,90\n28,90\n34,20")
  depths: List<Depth> = List.filled_by(steps.size, at => Distance(steps[..at].sum(step => step)))
  rows = List.filled_by(depths.size, at => Row { measured: depths[at], values: [F64(at)] })
  verticals = depths.map(measured => path.vertical_depth(measured))
  is_kept = List.filled_by(rows.size, at => verticals[..at].all(above => above <= verticals[at]))

  var expected = List<Sample>(), gaps = 0
  for at, row in rows {
    if not is_kept[at] { continue }
    has_neighbor = at > 0 and is_kept[at - 1]
    is_joined = has_neighbor and steps[at - 1] <= 3
    if has_neighbor and not is_joined { gaps += 1 }
    expected.push(Sample {
      row: at,
      measured: row.measured,
      vertical: verticals[at],
      is_joined,
      values: row.values,
    })
  }

  well = Well(rows, path, 3)
  expect well.samples == expected
  expect (well.gaps, well.left_out) == (gaps, is_kept.count(kept => not kept))
}
