// Reads the Log ASCII Standard, versions 1.2 and 2.0, with or without wrapped rows.
import ./depth
import ./input { Invalid, at_line }
import ./las_field { Field }
import ./readings { Collector, Readings, has_no_null, runs_down }

type Kind = measured_depth | vertical_depth | measurement

// `depth_units` has the units that it states, should it turn out to be the depth.
data Curve { name: Text, unit: Text, kind: Kind, depth_units: List<Text> }

data Header {
  is_version_1: Bool = false,
  is_wrapped: Bool = false,
  null_value: F64? = none,
  well_name: Text = "",
  depth_units: List<Text> = [],
  ends: List<F64> = [],
  curves: List<Curve> = [],
}

fn is_skipped(line: Str) -> Bool { line.is_blank() or line.trim_start().starts_with("#") }

// The letter after a ~ says what a section holds.
fn section_letter(line: Str) -> u8? {
  title = try line.trim_start().strip_prefix("~")
  (try title.get(0)).lower_ascii()
}

// Comments may come first, but then a LAS file always opens a section.
pub fn is_las(text: Str) -> Bool {
  text.split('\n').first_where(line => not is_skipped(line)) is some(first)
    and section_letter(first) is not none
}

// DEPT and DEPTH are distance along the hole unless their line says otherwise, and MD always is.
fn kind_of(curve: Field) -> Kind {
  if not input.is_named(curve.name, input.depth_names) { return :measurement }
  is_vertical = curve.name.upper_ascii() is "DEPT" | "DEPTH" and curve.is_described_as_vertical()
  if is_vertical { :vertical_depth } else { :measured_depth }
}

fn Header.add_line(edit self, section: u8, text: Str, line: Int) {
  if section is not ('v' | 'w' | 'c') { return }
  field = las_field.read(text) else fail at_line(line, "expected NAME.UNIT VALUE : DESCRIPTION")
  if section == 'c' { @add_curve(field) } else { @add_setting(field, line) }
}

fn Header.add_curve(edit self, field: Field) {
  @curves.push(Curve {
    name: field.name,
    unit: field.unit,
    kind: kind_of(field),
    depth_units: field.depth_units(),
  })
}

fn Header.add_setting(edit self, field: Field, line: Int) {
  field.check_dot(line)
  name = field.name.upper_ascii()
  if name == "VERS" {
    version = input.read_number(field.value, "VERS", line)
    if version >= 3.0 { fail at_line(line, "only LAS 1.2 and 2.0 can be read") }
    @is_version_1 = version < 2.0
  } else if name == "WRAP" {
    @is_wrapped = field.value.equals_no_case_ascii("YES")
  } else if name == "NULL" {
    if field.null_value(line) is some(value) { @null_value = value }
  } else if name is "STRT" | "STOP" | "STEP" {
    @depth_units.append(field.depth_units())
    if name != "STEP" and field.depth() is some(end) { @ends.push(end) }
  } else if name == "WELL" {
    @well_name = if @is_version_1 { field.description } else { field.value }
  }
}

// The standard puts the depth first, so a later curve with such a name is just another curve.
fn Header.depth_column(self) -> Size {
  column = @curves.find_where(curve => curve.kind == :measured_depth) else fail @no_depth()
  if column > 0 and @curves.count(curve => curve.kind == :measured_depth) > 1 {
    fail input.repeated_column(input.depth_names)
  }

  column
}

fn Header.no_depth(self) -> Invalid {
  vertical = @curves.first_where(curve => curve.kind == :vertical_depth)
    else return input.missing_column(@curves.map(curve => curve.name), input.depth_names)
  Invalid {
    message: "the depths in {vertical.name} are vertical, and no curve gives distance along the hole",
  }
}

// Returns the header, and the index of the line after ~A.
fn read_header(lines: [Str]) -> (Header, Size) {
  var header = Header {}, section: u8 = 0
  for index, line in lines {
    if section_letter(line) is some(letter) {
      if letter == 'a' { return (header, index + 1) }
      section = letter
    } else if not is_skipped(line) {
      header.add_line(section, line, index + 1)
    }
  }

  fail Invalid { message: "there's no ~A section with the readings" }
}

pub fn read(text: Str, curves: [Text], null_values: [F64]) -> Readings {
  claim if succeeds {
    runs_down(result.rows) and has_no_null(result.rows, null_values)
  }

  lines = text.trim_suffix("\u{1a}").lines()  // Files from DOS end with this mark.
  (header, start) = read_header(lines)
  var nulls = copy null_values
  if header.null_value is some(value) { nulls.push(value) }

  names = header.curves.map(curve => curve.name)
  var collector = Collector(names, header.depth_column(), curves, nulls)
  var cells = List<Text>()
  width = header.curves.size
  for index in start..lines.size {
    if is_skipped(lines[index]) { continue }
    is_new_row = cells.is_empty()
    for word in lines[index].words() { cells.push(word) }
    if cells.size == width {
      collector.add_row(cells, index + 1)
      cells.clear()
    } else if cells.size > width or not header.is_wrapped {
      fail at_line(index + 1, "expected {width} values, but found {cells.size}")
    } else if is_new_row and cells.size > 1 {
      // Without this check, one lost value would shift all the later ones into the wrong curves.
      fail at_line(index + 1, "a wrapped row must begin with its depth on a line of its own")
    }
  }

  if not cells.is_empty() { fail Invalid { message: "the last row is incomplete" } }
  units = collector.columns.map(column => header.curves[column].unit)
  depth_units = header.depth_units + header.curves[collector.depth_column].depth_units
  stated_ends =
    header.ends.filter(end => not nulls.has(end)).filter_map(end => depth.from_float(end))
  Readings {
    rows: collector.finish(),
    units,
    depth_units,
    stated_ends,
    well_name: header.well_name,
  }
}
