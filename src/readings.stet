// The measurements as they were logged, against distance along the hole.
import ./depth { Depth, Distance }
import ./input { Invalid, at_line }

// There's a value for each curve that was asked for, which is none where it wasn't measured.
pub data Row { measured: Depth, values: List<F64?> }

pub data Readings {
  rows: List<Row>,                // from the top of the hole down
  units: List<Text>,              // one for each curve, and blank if the file doesn't say
  depth_units: List<Text> = [],   // each one that the header states
  stated_ends: List<Depth> = [],  // where the header says that the log starts and stops
  well_name: Text = "",
}

// The median step from one reading to the next.
pub fn usual_step(rows: [Row]) -> Distance {
  if rows.size < 2 { return 0 }
  var steps: List<Distance> =
    List.filled_by(rows.size - 1, i => rows[i + 1].measured - rows[i].measured)
  steps.sort()
  steps[(steps.size - 1) / 2]
}

// One and a half times the median step, which allows for jitter but notices one lost row.
pub fn usual_max_gap(rows: [Row]) -> Distance { (usual_step(rows) * 3).div(2, :down) }

// No null is taken for a measurement.
pub spec fn has_no_null(rows: [Row], null_values: [F64]) -> Bool {
  every row in rows {
    every value in row.values {
      if value is some(number) {
        every null in null_values { number != null }
      }
    }
  }
}

pub spec fn runs_down(rows: [Row]) -> Bool {
  every i in 1..rows.size { rows[i - 1].measured < rows[i].measured }
}

spec fn runs_up(rows: [Row]) -> Bool {
  every i in 1..rows.size { rows[i - 1].measured > rows[i].measured }
}

// Collects the wanted curves from a file's rows. Other columns aren't read, so they can hold text.
pub type Collector {
  pub readonly depth_column: Size,
  pub readonly columns: List<Size>,
  curves: List<Text>,
  pub readonly null_values: List<F64>,
  rows: List<Row>,
}
  claim has_no_null(@rows, @null_values)
  claim runs_down(@rows) or runs_up(@rows)

pub fn Collector.new(
  header: [Text],
  depth_column: Size,
  curves: [Text],
  null_values: [F64],
) -> Collector {
  Collector {
    depth_column,
    columns: curves.map(curve => input.require_column(header, [curve])),
    curves,
    null_values,
    rows: [],
  }
}

fn Collector.read_value(self, cell: Str, curve: Str, line: Int) -> F64? {
  if input.is_missing(cell) { return none }
  value = input.read_number(cell, curve, line)
  if @null_values.has(value) { none } else { value }
}

pub fn Collector.add_row(edit self, cells: [Text], line: Int) {
  measured = input.read_depth(cells[@depth_column], line)

  // A null such as 0 or 9999 can also be a real depth. If it isn't, it's out of order, or else at
  // an end of the log, which `finish` checks.
  if measured < 0 and @null_values.has(F64(measured)) { fail at_line(line, "the depth is missing") }

  // Tools log on their way up as often as on their way down, so either order will do.
  if @rows.last() is some(previous) {
    if measured == previous.measured { fail at_line(line, "the depth is repeated") }
    if @rows.size >= 2 and (measured > previous.measured) != is_downward(@rows) {
      fail at_line(line, "the depth is out of order")
    }
  }

  values = List.filled_by(@columns.size, at => @read_value(cells[@columns[at]], @curves[at], line))
  @rows.push(Row { measured, values })
}

fn is_downward(rows: [Row]) -> Bool { rows[0].measured < rows[1].measured }

// Whether the step down to row `below` is like the others. With no others, there's no telling.
fn is_in_step(rows: [Row], below: Int) -> Bool {
  rows.size >= 3 and rows[below].measured - rows[below - 1].measured <= usual_max_gap(rows)
}

pub fn Collector.finish(take self) -> List<Row> {
  claim if succeeds { runs_down(result) and has_no_null(result, old @null_values) }

  var rows = take @rows
  if rows.is_empty() { fail Invalid { message: "there are no readings" } }
  if rows.size >= 2 and not is_downward(rows) { rows.reverse() }
  for (end, below) in [(0, 1), (rows.size - 1, rows.size - 1)] {
    if @null_values.has(F64(rows[end].measured)) and not is_in_step(rows, below) {
      fail Invalid { message: "the depth of the first or last row is missing" }
    }
  }

  rows
}

pub fn read_csv(text: Str, curves: [Text], null_values: [F64]) -> Readings {
  claim if succeeds {
    runs_down(result.rows) and has_no_null(result.rows, null_values)
  }

  var (header, reader) = input.open_csv(text)
  depth_column = input.require_column(header, input.depth_names)
  var collector = Collector(header, depth_column, curves, null_values)
  while input.next_row(edit reader, header) { collector.add_row(reader.row, reader.line) }
  Readings { rows: collector.finish(), units: curves.map(_ => Text("")) }
}
