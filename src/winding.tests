// Generated holes that rise and fall, and often come back to the very same depth. Their tables and
// charts are compared with a slow model of the rules.
import ./depth { Depth, Distance, Length, rounded }
import ./picture { Picture, is_near }
import ./survey { Survey }

// The hole is level at each reading, and has this inclination halfway from the one before.
table Way | inclination: Int {
  down    | 60
  level   | 90
  up      | 120
}

table Step | length: Int {
  short    | 2
  medium   | 4
  longest  | 6
  gap      | 8
}

// Most rock is good, so that layers are often long.
table Rock | gamma: Text | is_good: Bool {
  sand     | "30"        | true
  low      | "-998.9"    | true
  suspect  | "-999"      | true
  absurd   | "-99999"    | true
  marginal | "60"        | true
  shale    | "90"        | false
  missing  | ""          | false
}

data Reading { way: Way, step: Step, rock: Rock }
type Readings = List<Reading> where 1 <= it.size <= 12
type Minimum = Length where 0 <= it <= 2

// The curve AT is ten pixels further right at each reading, and is shaded as far as EDGE.
const team = """
  "max_gap": 6, "depth_scale": 20, "null_values": [],
  "cutoffs": [\{"curve": "GR", "max": 60}], "tracks": [\{
    "curves": [
      \{"curve": "AT", "left": 0, "right": 22, "color": "#000001"},
      \{"curve": "EDGE", "left": 0, "right": 22}
    ],
    "shading": [\{"curve": "AT", "left_of": "EDGE"}]
  }]
  """

data Hole {
  readings: Readings,
  path: Survey,
  measured: List<Int>,
  vertical: List<Depth>,
  page: Picture,
}

fn drill(readings: Readings, minimum: Minimum = 0, tops_csv: Str = "") -> Hole {
  var stations = "0,90", log = "MD,GR,AT,EDGE", measured = List<Int>(), end = 0
  for at, reading in readings {
    end += reading.step.length
    stations.add("\n{end - reading.step.length / 2},{reading.way.inclination}\n{end},90")
    log.add("\n{end},{reading.rock.gamma},{at},20")
    measured.push(end)
  }

  path = survey.read("MD,INC\n{stations}")
  Hole {
    readings,
    measured,
    vertical: measured.map(along => path.vertical_depth(Distance(along))),
    page: picture.draw(log, stations, "\{\"min_thickness\": {minimum}, {team}}", tops_csv),
    path,
  }
}

fn Hole.has_been_above(self, at: Int) -> Bool { @vertical[..at].any(each => each < @vertical[at]) }
fn Hole.has_been_below(self, at: Int) -> Bool { @vertical[..at].any(each => each > @vertical[at]) }

// A level start belongs to the way that the hole goes next.
fn Hole.is_rising(self, at: Int) -> Bool {
  if @has_been_above(at) or @has_been_below(at) { return @has_been_below(at) }
  at + 1 < @readings.size and @is_rising(at + 1)
}

// The readings that count, from the top down.
fn Hole.counted(self) -> List<Int> {
  List
    .filled_by(@readings.size, at => Int(at))
    .filter(at => not (@has_been_above(at) and @has_been_below(at)))
    .sorted_by(at => (@vertical[at].units, if @is_rising(at) { -1 - at } else { at }))
}

fn Hole.is_good_between(self, a: Int, b: Int) -> Bool {
  part = @readings[min(a, b)..max(a, b) + 1]
  part.all(reading => reading.rock.is_good) and part[1..].all(reading => reading.step != :gap)
}

fn Hole.is_thick_enough(self, a: Int, b: Int, minimum: Length) -> Bool {
  thickness: Length = rounded(@vertical[a]) - rounded(@vertical[b])
  thickness.abs() >= minimum and thickness != 0
}

// The readings at the top and base of each layer.
fn Hole.layers(self, minimum: Length) -> List<(Int, Int)> {
  var runs = List<(Int, Int)>()
  for at in @counted() {
    if runs.last() is some((_, above)) and @is_good_between(above, at) {
      runs[runs.size - 1].1 = at
    } else {
      runs.push((at, at))
    }
  }

  runs.filter(((top, base)) => @is_thick_enough(top, base, minimum))
}

// The pairs of readings that a curve joins, each with the shallower first.
fn Hole.joins(self) -> List<(Int, Int)> {
  order = @counted()
  List
    .filled_by(order.size - 1, at => (order[at], order[at + 1]))
    .filter(((a, b)) => (a - b).abs() == 1 and @readings[max(a, b)].step != :gap)
}

fn Hole.y(self, at: Int) -> F64 { @page.ruler().y(F64(@vertical[at])) }

test "unbroken good rock is in one layer, if the hole was breaking new depth either way" (
  readings: Readings,
  minimum: Minimum,
) {
  hole = drill(readings, minimum)
  rows = hole.page.layer_rows()
  for first in 0..readings.size {
    for last in first..readings.size {
      if not hole.is_good_between(first, last) or not hole.is_thick_enough(first, last, minimum) {
        continue
      }

      run = List.filled_by(last - first + 1, at => first + at)
      if run.any(at => hole.has_been_above(at)) and run.any(at => hole.has_been_below(at)) {
        continue
      }

      ends = [first, last].map(at => rounded(hole.vertical[at]))
      expect rows.any(row => ends.all(end => row.top <= end <= row.base))
    }
  }
}

test "all of the hole from a layer's top to its base is good, and no depth is counted twice" (
  readings: Readings,
) {
  hole = drill(readings)
  rows = hole.page.layer_rows()
  for index, row in rows {
    [top, base] = [row.top_md, row.base_md].filter_map(
      end => hole.measured.find_where(at => Length(at) == end)
    ) else panic("a layer ends at two readings")
    expect hole.is_good_between(top, base)
    expect row.top < row.base and rows[..index].all(above => above.base <= row.top)
  }
}

test "the table and the flags have just the model's layers" (readings: Readings, minimum: Minimum) {
  hole = drill(readings, minimum)
  expected = hole.layers(minimum)
  (rows, flags) = (hole.page.layer_rows(), hole.page.find("flags", "flag"))
  expect rows.size == expected.size and flags.size == expected.size
  for index, (top, base) in expected {
    row = rows[index]
    expect row.number == index + 1
    expect (row.top_md, row.base_md) == (Length(hole.measured[top]), Length(hole.measured[base]))
    expect (row.top, row.base) == (rounded(hole.vertical[top]), rounded(hole.vertical[base]))
    expect is_near(flags[index].spot().y, hole.y(top))
    expect is_near(flags[index].spot().y + flags[index].size("height"), hole.y(base))
  }
}

test "the note counts just the readings that are left out" (readings: Readings) {
  hole = drill(readings)
  left_out = readings.size - hole.counted().size
  notes = hole.page.find("chart", "note").filter(note => note.text().contains("climbs"))
  expect notes.size == min(left_out, 1)
  expect notes.all(note => note.text().contains("leaves out {left_out} reading"))
}

// Whether a reading is between two of a layer's own along the hole, or is one of them.
fn Hole.is_along_layer(self, at: Int, minimum: Length) -> Bool {
  order = @counted()
  @layers(minimum).any(((top, base)) => {
    (some(first), some(last)) = (order.find(top), order.find(base)) else panic("they both count")
    members = order[first..last + 1]
    members.any(member => member <= at) and members.any(member => member >= at)
  })
}

test "a note gives the first value along any layer that looks like a null" (
  readings: Readings,
  minimum: Minimum,
) {
  hole = drill(readings, minimum)
  first = List.filled_by(readings.size, at => at).first_where(at => {
    readings[at].rock is :suspect | :absurd and hole.is_along_layer(at, minimum)
  })

  notes = hole.page.find("chart", "note").filter(note => note.text().contains("null_values"))
  if first is some(at) {
    start = "GR is {readings[at].rock.gamma} in a layer, at MD {hole.measured[at]} m."
    expect notes.size == 1 and notes[0].text().starts_with(start)
  } else {
    expect notes.is_empty()
  }
}

// Which reading a spot on the curve AT is, or none if it isn't at one.
fn Hole.reading_at(self, spot: picture.Spot) -> Int? {
  at = try ((spot.x - @page.body("track 1").spot().x) / 10.0).round().to_int(0, @readings.size - 1)
  if is_near(spot.y, @y(at)) { at } else { none }
}

test "each counted reading is drawn at its depth, and joined just to its neighbors" (
  readings: Readings,
) {
  hole = drill(readings)
  joins = hole.joins()
  marks = hole.page.shapes.filter(shape => shape.attribute("stroke") == "#000001")
  lines = marks[1..].flat_map(path => path.lines())  // The first is the header's sample.
  expect lines.map(((from, to)) => (hole.reading_at(from) else -1, hole.reading_at(to) else -1))
    == joins

  dots = marks.filter(shape => shape.source.starts_with("<circle")).map(dot => {
    spot = picture.Spot { x: dot.origin.x + dot.size("cx"), y: dot.origin.y + dot.size("cy") }
    hole.reading_at(spot) else -1
  })

  expect dots == hole.counted().filter(at => not joins.any(((a, b)) => at == a or at == b))
}

test "shading runs just between the readings that a curve joins" (readings: Readings) {
  hole = drill(readings)
  var shaded = List<(Int, Int)>()
  for polygon in hole.page.shapes.filter(shape => shape.source.starts_with("<polygon")) {
    side = polygon.corners().filter_map(corner => hole.reading_at(corner))
    for at in 1..side.size { shaded.push((side[at - 1], side[at])) }
  }

  expect shaded == hole.joins()
}

test "an MD label gives where the hole first reached its depth, wherever a curve runs" (
  readings: Readings,
) {
  hole = drill(readings)
  labels = hole.page.depth_marks("middle faint")
  for mark in hole.page.depth_marks("middle strong") {
    first = hole.counted().filter(at => F64(hole.vertical[at]) == mark.depth).min()
    var expected = first.map(at => F64(hole.measured[at]))
    for (a, b) in hole.joins() {
      part = (mark.depth - F64(hole.vertical[a])) / F64(hole.vertical[b] - hole.vertical[a])
      if 0.0 < part < 1.0 {
        expected = F64(hole.measured[a]) + part * F64(hole.measured[b] - hole.measured[a])
      }
    }

    label = labels.first_where(label => label.y == mark.y)
    expect (label is none) == (expected is none)
    if label is some(found) and expected is some(along) {
      expect (found.depth - along).abs() <= 0.051
    }
  }
}

// A top is at a reading or up to 3 past one, or just before the first or after the last. A nudge of
// a hundredth along the hole often makes less difference than rounding does.
type Place = Int where 0 <= it <= 12
type Past = Int where 0 <= it <= 3
data Pick { after: Place, past: Past, is_nudged: Bool }
type Picks = List<Pick> where 1 <= it.size <= 5

fn Pick.measured(self, readings: Readings) -> Depth {
  whole = readings.first_items(@after).sum(reading => reading.step.length) + @past
  Distance.units(whole * 10_000 + if @is_nudged { 100 } else { 0 })
}

// Each top is named by its place in the file.
fn drill_with_tops(readings: Readings, picks: Picks) -> Hole {
  rows = List.filled_by(picks.size, at => "T{at},{picks[at].measured(readings)}")
  drill(readings, tops_csv: "NAME,MD\n{rows.join("\n")}")
}

fn Hole.notes_on_tops(self) -> List<Text> {
  @page.texts("chart", "note").filter(text => text.starts_with("The top "))
}

test "a zone never holds rock from before its top along the hole without a note" (
  readings: Readings,
  picks: Picks,
) {
  hole = drill_with_tops(readings, picks)
  cells = hole.page.find("summary", "end")
  for index, pick in picks {
    row = cells.find_where(cell => cell.text() == "T{index}") else panic("each top has a row")
    (top, base) = (cells[row + 1].number(), cells[row + 2].number())
    holds_earlier_rock = hole.counted().any(at => {
      Distance(hole.measured[at]) < pick.measured(readings)
        and top < F64(rounded(hole.vertical[at])) <= base
    })

    if holds_earlier_rock { expect hole.notes_on_tops().size == 1 }
  }
}

test "one note names the first top along the hole that's shallower than a reading before it" (
  readings: Readings,
  picks: Picks,
) {
  hole = drill_with_tops(readings, picks)
  due = List.filled_by(picks.size, index => index).filter(index => {
    along = picks[index].measured(readings)
    List.filled_by(readings.size, at => at).any(at => {
      Distance(hole.measured[at]) < along
        and rounded(hole.path.vertical_depth(along)) < rounded(hole.vertical[at])
    })
  })

  notes = hole.notes_on_tops()
  if due.min_by(index => (picks[index].measured(readings).units, index)) is some(first) {
    expect notes.size == 1 and notes[0].contains("T{first}")
  } else {
    expect notes.is_empty()
  }
}
