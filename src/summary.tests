// Generated holes that rise and fall, with tops anywhere. Their printed summaries are compared with
// a slow model, which judges each hundredth of depth by itself.
import ./config
import ./depth { Distance }
import ./log_file
import ./report
import ./study { Study }
import ./survey
import ./tops

// The hole is level at each reading, and has this inclination halfway from the one before.
table Way | inclination: Int {
  steep   | 10
  down    | 60
  level   | 90
  up      | 135
}

// Lengths are in thousandths, so that a step may round to no thickness.
table Step | length: Int {
  tiny     | 4
  short    | 40
  medium   | 90
  longest  | 150
  gap      | 152
}

table Rock | gamma: Text | is_good: Bool {
  sand     | "30"        | true
  clean    | "10"        | true
  marginal | "60"        | true
  shale    | "90"        | false
  missing  | ""          | false
}

type Porosity = Int where -5 <= it <= 400  // in thousandths
data Reading { way: Way, step: Step, rock: Rock, porosity: Porosity? }
type Readings = List<Reading> where 1 <= it.size <= 12
type Minimum = Length where 0 <= it <= 0.15

// The hole starts at 0.2, so that it can rise.
type TopDepth = Length where 0 <= it <= 0.8
type TopDepths = List<TopDepth> where 1 <= it.size <= 5

data Hole { readings: Readings, tops: TopDepths, minimum: Minimum }

fn Hole.study(self) -> Study {
  var stations = "MD,INC\n0,0\n0.314,90", log = "MD,GR,PHI", end = 314
  for reading in @readings {
    end += reading.step.length
    (halfway, along) = (F64(end - reading.step.length / 2) / 1000.0, F64(end) / 1000.0)
    stations.add("\n{halfway},{reading.way.inclination}\n{along},90")
    porosity = reading.porosity.map(value => F64(value) / 1000.0) else -999.25
    log.add("\n{along},{reading.rock.gamma},{porosity}")
  }

  settings = config.read("""
    \{"cutoffs": [\{"curve": "GR", "max": 60}], "max_gap": 0.15, "min_thickness": {@minimum},
     "averages": ["phi"]}
    """)
  path = survey.read(stations)
  lines = List.filled_by(@tops.size, at => "T{at},{@tops[at]}")
  formations = tops.read("NAME,TVD\n{lines.join("\n")}", path)
  Study("Test", log_file.read(log, settings), path, settings, formations)
}

// The summary's cells, without its heading or the well's name.
fn printed(result: Study) -> List<List<Text>> {
  report.summary_as_csv(result)
    .lines()[1..]
    .map(line => line.split(',').map(cell => Text(cell))[1..])
}

fn length(cell: Str) -> Length { Length.read(cell) else panic("{cell} isn't a length") }
fn hundredths(depth: Distance) -> Int { (depth.units + 50).floor_div(100) }

// Each zone's name, top and base, and then the total's.
fn Hole.zones(self, well: Well) -> List<(Text, Int, Int)> {
  depths = well.samples.map(sample => hundredths(sample.vertical)).sorted()
  var found = List<(Text, Int, Int)>()
  if @tops.all(top => depths[0] < top.units) { found.push(("(above)", depths[0], 0)) }
  for mark in 0..=80 {
    for at, top in @tops {
      if top.units != mark { continue }
      if not found.is_empty() { found[found.size - 1].2 = mark }
      found.push(("T{at}", mark, max(mark, depths[depths.size - 1])))
    }
  }

  found + [("Total", found[0].1, found[found.size - 1].2)]
}

// The counted readings on either side of the hundredth that starts at `mark`.
fn ends(well: Well, mark: Int) -> (Int, Int)? {
  above = try well.samples.last_where(sample => hundredths(sample.vertical) <= mark)
  below = try well.samples.first_where(sample => hundredths(sample.vertical) > mark)
  (above.row, below.row)
}

fn Hole.is_logged(self, well: Well, mark: Int) -> Bool {
  (a, b) = ends(well, mark) else return false
  part = @readings[min(a, b)..max(a, b) + 1]
  part.all(reading => reading.rock != :missing) and part[1..].all(reading => reading.step != :gap)
}

fn is_net(result: Study, mark: Int) -> Bool {
  result.layers.any(layer => layer.top.units <= mark < layer.base.units)
}

test "the zones and their thicknesses are the model's" (hole: Hole) {
  result = hole.study()
  expected = hole.zones(result.well).map(((name, top, base)) => {
    marks = List.filled_by(base - top, at => top + at)
    logged = marks.count(mark => hole.is_logged(result.well, mark))
    net = marks.count(mark => is_net(result, mark))
    ratio = if logged == 0 {
      Text("")
    } else {
      Ratio.units((net * 2000 + logged) / (logged * 2)).text()
    }

    lengths: List<Int> = [top, base, marks.size, logged, net]
    [name] + lengths.map(size => Length.units(size).text()) + [ratio]
  })

  expect printed(result).map(row => copy row[..7]) == expected
}

// The sum of the porosities at both ends of its step, for each hundredth of net rock that has them.
fn Hole.porosities(self, result: Study, top: Int, base: Int) -> List<Int> {
  List
    .filled_by(base - top, at => top + at)
    .filter(mark => is_net(result, mark))
    .filter_map(mark => {
      (a, b) = ends(result.well, mark) else panic("net rock is between two readings")
      (try @readings[a].porosity) + (try @readings[b].porosity)
    })
}

type FourPlaces = Decimal(4)

fn Hole.means(self, result: Study) -> List<Text> {
  @zones(result.well).map(((_, top, base)) => {
    sums = @porosities(result, top, base)
    FourPlaces.from_ratio(sums.sum(), sums.size * 2000, :half_up)?.text() else ""
  })
}

test "each mean is the model's, which is worked out exactly" (hole: Hole) {
  result = hole.study()
  expect printed(result).map(row => row[7]) == hole.means(result)
}

// A generated top seldom falls inside a step of a long layer.
fn one_winding_layer(top: Int) -> Hole {
  ways: List<Way> = [:level, :down, :down, :up, :up, :up, :steep, :steep, :steep, :steep]
  readings = List.filled_by(ways.size, at => {
    Reading { way: ways[at], step: :longest, rock: :sand, porosity: at * at * 4 }
  })

  Hole { readings, tops: [Length.units(top), 0.4], minimum: 0 }
}

test "the means are the model's wherever a top cuts a layer, in a hole that turns up past its start" {
  hole = one_winding_layer(each(0..=80))
  result = hole.study()
  expect result.layers.size == 1 and result.well.left_out > 0
  expect printed(result).map(row => row[7]) == hole.means(result)
}

test "there's a note just if a mean leaves out some net rock" (hole: Hole) {
  result = hole.study()
  is_skipped = result.layers.any(layer => {
    (top, base) = (layer.top.units, layer.base.units)
    hole.porosities(result, top, base).size < base - top
  })

  expect result.notes.count(note => note.contains("means of phi")) == if is_skipped { 1 } else { 0 }
}

test "the printed Net adds up to the table's total, and is within Logged, which is within Gross" (
  hole: Hole,
) {
  result = hole.study()
  rows = printed(result)
  total = report.as_text(result).words().last() else panic("there's no table")
  expect rows[..rows.size - 1].sum(row => length(row[5])) == length(total)
  expect rows[rows.size - 1][5] == total
  expect rows.all(row => 0 <= length(row[5]) <= length(row[4]) <= length(row[3]))
}

fn narrowed(whole: Study, name: Str) -> Study {
  var result = copy whole
  result.narrow(name)
  result
}

test "a zone's row is the same by itself, and Total repeats it" (hole: Hole) {
  result = hole.study()
  rows = printed(result)
  for row in rows[..rows.size - 1] {
    expect printed(narrowed(result, row[0])) == [row, [Text("Total")] + copy row[1..]]
  }
}

// The MD at a cut is on the line between the readings on either side, if they're neighbors.
fn is_md_at(cell: Str, well: Well, mark: Int) -> Bool {
  depth = Distance.units(mark * 100)
  level = well.samples.filter(sample => sample.vertical == depth).map(sample => sample.measured)
  if level.min() is some(first) { return length(cell).units == hundredths(first) }
  above = well.samples.last_where(sample => sample.vertical < depth) else return false
  below = well.samples.first_where(sample => sample.vertical > depth) else return false
  if (above.row - below.row).abs() > 1 { return cell.is_empty() }
  part = F64(depth - above.vertical) / F64(below.vertical - above.vertical)
  along = F64(above.measured) + part * F64(below.measured - above.measured)
  (F64(length(cell)) - along).abs() <= 0.0051
}

// Checks each zone's table against the whole well's, a hundredth of depth at a time.
fn check_zone_tables(result: Study) {
  (whole, summary) = (report.rows(result), printed(result))
  for zone in summary[..summary.size - 1] {
    cells = report.rows(narrowed(result, zone[0]))
    (rows, total) = (cells[1..cells.size - 1], cells[cells.size - 1][5])
    expect total == zone[5] and rows.sum(row => length(row[5])) == length(total)

    top = length(zone[1]).units
    marks = List.filled_by(length(zone[3]).units, at => top + at)
    var next = 0
    for full in whole[1..whole.size - 1] {
      inside = marks.filter(mark => length(full[3]).units <= mark < length(full[4]).units)
      if inside.is_empty() { continue }
      (row, edges) = (rows[next], [inside[0], inside[inside.size - 1] + 1])
      next += 1
      expect row[0] == full[0] and length(row[5]).units == inside.size
      for side, edge in edges {
        expect length(row[3 + side]).units == edge
        if row[3 + side] == full[3 + side] {
          expect row[1 + side] == full[1 + side]
        } else {
          expect is_md_at(row[1 + side], result.well, edge)
        }
      }
    }

    expect next == rows.size
  }
}

test "a zone's table has the whole well's rows, cut to the zone, and adds up to its Net" (
  hole: Hole,
) {
  check_zone_tables(hole.study())
}

test "a zone's table is right wherever a top cuts a layer, in a hole that turns up past its start" {
  check_zone_tables(one_winding_layer(each(0..=80)).study())
}

test "a cut has no MD where the hole climbed between the readings on either side" {
  result = one_winding_layer(80).study()
  at = try result.well.samples[1..].find_where(sample => not sample.is_joined)
  cut = hundredths(result.well.samples[at].vertical) + 1
  row = report.rows(narrowed(one_winding_layer(cut).study(), "T0"))[1]
  expect row[1] == "" and length(row[3]).units == cut
}
