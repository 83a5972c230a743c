import ./config
import ./depth { Depth, Distance }
import ./log_file
import ./readings { Row }

const sample = """
  # Exported for the tests
  ~Version information
   VERS.   2.0 : CWLS log ASCII standard
   WRAP.   NO  : One line per depth
  ~Well information
   STRT.M  100.0 : First depth
   NULL.   -1.5  : Null value
   WELL.   Tern 7: Well
  ~Curve information
   DEPT.M        : Depth
   GR  .GAPI     : Gamma ray
   RT  .OHM.M    : Resistivity
  ~Other
   Free text, with no fields
  ~A  DEPT  GR  RT
   100.0   45.5   -1.5
   100.5\t-999.25   20
  """

fn read_both(text: Str) -> Readings { read(text, ["RT", "GR"], [-999.25]) }

const expected_rows: List<Row> = [
  Row { measured: 100, values: [none, 45.5] },
  Row { measured: 100.5, values: [20.0, none] },
]

test "reads the name, units and rows, with either line ending" {
  text = sample.replace("\n", each("\n", "\r\n"))
  expect is_las(text)
  expect read_both(text + each("", "\n\u{1a}")) == Readings {
    rows: expected_rows,
    units: ["OHM.M", "GAPI"],
    depth_units: ["M", "M"],
    stated_ends: [100],
    well_name: "Tern 7",
  }
}

expect not is_las("DEPTH,GR\n1,2")
expect not is_las("")

test "version 1.2 has the well's name after the colon" {
  text = sample.replace("2.0 :", "1.2 :").replace("Tern 7: Well", "WELL: Tern 7")
  expect read_both(text).well_name == "Tern 7"
}

fn wrapped() -> Text {
  sample.replace("NO  :", "YES :").replace("100.0   ", "100.0\n").replace("100.5\t", "100.5\n")
}

expect read_both(wrapped()).rows == expected_rows

fn refusal(text: Str) -> Text {
  _ = read_both(text) catch e { return e.message }
  "accepted"
}

test refusal {
  sample.replace("2.0 :", "3.0 :")       => "line 3: only LAS 1.2 and 2.0 can be read"
  sample.replace("GR  .GAPI", "GR GAPI") => "line 11: expected NAME.UNIT VALUE : DESCRIPTION"
  sample.replace("~A", "~O")             => "there's no ~A section with the readings"
  sample.replace("45.5", "")             => "line 16: expected 3 values, but found 2"
  sample.replace("45.5", "45 5")         => "line 16: expected 3 values, but found 4"
  wrapped() + "\n101.0"                  => "the last row is incomplete"
  wrapped().replace("45.5", "")          => "line 19: a wrapped row must begin with its depth on a line of its own"
}

test "comments and blank lines among the readings are skipped" {
  expect read_both(sample.replace("100.5\t", "# 100.2 1 1\n\n100.5\t")).rows == expected_rows
}

type Logged = List<(u8, i16?, i16?)> where it.size > 0

test "any readings come back as they were written, in each format and direction" (
  logged: Logged,
  is_upward: Bool,
) {
  var rows = List<Row>(), lines = List<Text>(), measured: Depth = -20
  for (step, gamma, resistivity) in logged.first_items(40) {
    measured += Distance.units((Int(step) + 1) * 1524)
    values: List<F64?> = [resistivity.map(n => F64(n) / 100.0 + 0.001), gamma.map(n => F64(n))]
    rows.push(Row { measured, values })
    lines.push("{measured},{values[1] else -999.25},{values[0] else -999.25}")
  }

  if is_upward { lines.reverse() }
  written = lines.join("\n")
  header = sample.cut_text("~A").0 + "~A\n"
  expect read_both(header + written.replace(",", " ")).rows == rows
  expect read_both(header.replace("NO  :", "YES :") + written.replace(",", "\n")).rows == rows
  expect readings.read_csv("MD,GR,RT\n{written}", ["RT", "GR"], [-999.25]).rows == rows
}

fn depth_of_first_row(text: Str) -> Depth {
  found = if is_las(text) { read(text, ["GR"], []) } else { readings.read_csv(text, ["GR"], []) }
  found.rows[0].measured
}

// Each column's value is its own position, from 1.
test "the depth is the only column with such a name, or else a LAS file's first curve" {
  choices = ["DEPT", "md", "Depth", "TVD"]
  names = [choices[each(0..4)], choices[each(0..4)], "GR", choices[each(0..4)]]
  candidates = [0, 1, 3].filter(at => names[at] != "TVD")
  las_text = "~C\n{names.map(name => "{name}. :\n").join("")}~A\n1 2 3 4"
  csv_text = "{names.join(",")}\n1,2,3,4"
  for (text, may_have_two) in [(las_text, names[0] != "TVD"), (csv_text, false)] {
    if candidates.size == 1 or may_have_two {
      expect depth_of_first_row(text) == Distance(candidates[0] + 1)
    } else {
      expect depth_of_first_row(text) fails Invalid { .. }
    }
  }
}

test "the unit of a second depth curve isn't taken for the depth's" {
  expect read("~C\nDEPT.M :\nMD.FT :\nGR. :\n~A\n1 3.3 30", ["GR"], []).depth_units == ["M"]
}

test "a NULL that's any way of writing a missing value adds no null, and takes none away" {
  missing = each("", "\t", "NaN", "nan", "NAN")
  expect readings.read_csv("MD,GR\n1,{missing}", ["GR"], []).rows[0].values == [none]

  line = "NULL. {missing} : Null value"
  rows = read_both(sample.replace("NULL.   -1.5  : Null value", line).replace("45.5", "0")).rows
  expect rows.map(row => row.values) == [[-1.5, 0.0], [20.0, none]]
  expect read_both(sample.replace(" WELL.", "{line}\n WELL.")).rows == expected_rows
}

// If one of these were taken for a blank, the file's nulls would pass as measurements.
test "a NULL that can't be read is refused" {
  line = each("NULL. none :", "NULL. -1,5 :", "NULL.-1.5 :", "NULL.9999:")
  expect refusal(sample.replace("NULL.   -1.5  :", line)).starts_with("line 7: NULL is ")
}

table Spelling | word: Text | unit: Text {
  m            | "M"        | "m"
  metres       | "metres"   | "m"
  f            | "f"        | "ft"
  ft           | "FT"       | "ft"
  feet         | "Feet"     | "ft"
}

// Words that look like a unit in some way, but aren't one.
table Filler | word: Text {
  nothing    | ""
  code       | "MD"
  longer     | "FTP"
  unknown    | "yd"
}

// A line that's about depth. `before` and `after` are beside its number, and `described` is after
// its colon.
data DepthLine {
  at_dot: Spelling?,
  before: Spelling?,
  after: Spelling?,
  filler: Filler,
  described: Spelling?,
  is_tight: Bool,
}

fn DepthLine.written(self, name: Str, number: Str) -> Text {
  [at_dot, before, after, described] = [@at_dot, @before, @after, @described].map(
    spelling => spelling?.word else ""
  ) else panic("there are four")
  value = "{before}\t{number} {@filler.word} {after}"
  "{name}.{at_dot} {value}{if @is_tight { "" } else { " " }}: in {described} : as logged"
}

fn DepthLine.stated(self) -> List<Spelling> {
  if @at_dot is some(spelling) { [spelling] } else { [@before, @after].filter_map(each => each) }
}

fn read_for_team(text: Str, unit: Str) -> Readings {
  team = "\{\"cutoffs\": [\{\"curve\": \"GR\"}], \"depth_unit\": \"{unit}\"}"
  log_file.read(text, config.read(team))
}

test "wherever a line about depth states a unit, the file is read just if that's the team's" (
  line: DepthLine,
) {
  for name in ["STRT", "stop", "STEP", "DEPT", "GR", "ELEV"] {
    lines = ["STRT", "stop", "STEP", "ELEV", "DEPT", "GR"].map(other => {
      if other == name { line.written(name, "7.5") } else { "{other}. :" }
    })

    text = "~W\n{lines[..4].join("\n")}\n~C\n{lines[4..].join("\n")}\n~A\n1 30"
    for unit in ["m", "ft"] {
      if name is "GR" | "ELEV" or line.stated().all(spelling => spelling.unit == unit) {
        expect read_for_team(text, unit).rows == [Row { measured: 1, values: [30.0] }]
      } else {
        expect read_for_team(text, unit) fails Invalid { .. }
      }
    }
  }
}

test "a STRT or STOP with a unit beside its number still says how far the log reaches" (
  line: DepthLine,
) {
  loose = DepthLine { ..line, at_dot: none }
  if loose.stated().is_empty() { return }
  ends = "{loose.written("STRT", "-7.5")}\n{loose.written("STOP", "20")}"
  text = "~W\n{ends}\n{loose.written("STEP", "1")}\n~C\nDEPT. :\n~A\n1"
  expect read(text, [], []).stated_ends == [-7.5, 20]
}

// What may be typed after a name, in place of its dot or before it.
table Mark | text: Text {
  space    | " "
  tab      | "\t"
  colon    | ":"
  equals   | "="
}

type Marks = List<Mark> where it.size <= 4

fn typed(marks: Marks) -> Text { marks.map(mark => mark.text).join("") }

test "however a NULL's number is set off, it's never a measurement" (marks: Marks) {
  null = each("-99.25", "-99", "9999.25")
  for middle in ["", ".", ". ", ". : ", ".: ", ". :"] {
    for ending in ["", " ", " : Null value", " : Null value."] {
      line = "NULL{typed(marks)}{middle}{null}{ending}"
      found = read("~W\n{line}\n~C\nDEPT. :\nGR. :\n~A\n1 {null}", ["GR"], []) catch e {
        expect e.message.starts_with("line 2: ")
        continue
      }

      expect found.rows[0].values == [none]
    }
  }
}

fn with_line(line: Str) -> Text { sample.replace(" WELL.", "{line}\n WELL.") }

test "a NULL, STRT, STOP or STEP is read just if its dot comes next, spaces aside" (marks: Marks) {
  for name in ["NULL", "STRT", " stop", "Step"] {
    dotted = refusal(with_line("{name}{typed(marks)}. -1.5 :"))
    expect if typed(marks).is_blank() {
      dotted == "accepted"
    } else {
      dotted.starts_with("line 8: ")
    }

    for rest in ["-1.5 :", "1.5 :", " 15 : As logged.", " FT. 15 :", " -15 :"] {
      expect refusal(with_line("{name}{typed(marks)}{rest}")).starts_with("line 8: expected ")
    }
  }
}

test "other lines are let be, even if they begin like one that needs its dot" {
  line = each(
    "NULLS. 45.5 :",
    "STOP_DATE 2020.01 :",
    "STEP2.FT 0.5 :",
    "STEP2 .FT 0.5 :",
    "NULL2. 45.5 :",
    "STRT-X.FT 1 :",
    "ELEV 12.5 :",
    "NULL. : 45.5 is real",
    "NULL. NaN : 45.5",
    "NULL. -1.5 : 45.5",
  )
  expect read_both(with_line(line)) == read_both(sample)
}

// The owner has settled these, and README.md gives them as limits.
test "a NULL or a unit that's written in one of these ways isn't seen" {
  line = each("NULL. : 45.5 (null)", "NULL.=45.5 :", "STRT. 100FT :")
  expect read_both(with_line(line)) == read_both(sample)
}

test "a version 1.2 well name is just what follows the last colon" {
  text = sample.replace("2.0 :", "1.2 :").replace("Tern 7: Well", "WELL: Tern 7: ST2")
  expect read_both(text).well_name == "ST2"
}

table Description | text: Text                       | says_vertical: Bool {
  blank           | ""                               | false
  measured        | "Measured depth"                 | false
  upright         | "Depth in a vertical hole"       | false
  short           | "tvd"                            | true
  subsea          | "1 Depth (TVDSS)"                | true
  long            | "True VERTICAL Depth"            | true
  with_colon      | "Vertical depth: from the floor" | true
}

table Mnemonic | word: Text {
  dept         | "DEPT"
  depth        | "Depth"
  md           | "MD"
  other        | "TIME"
}

data Column { mnemonic: Mnemonic, description: Description }
type Columns = List<Column> where 1 <= it.size <= 4

fn Column.is_vertical(self) -> Bool { @mnemonic is :dept | :depth and @description.says_vertical }

// Each column's value is its own position, and its unit is named after that.
fn with_columns(names: [Text], columns: Columns) -> Text {
  lines = List.filled_by(names.size, at => "{names[at]}.U{at} : {columns[at].description.text}")
  "~C\n{lines.join("\n")}\n~A\n{List.filled_by(names.size, at => "{at}").join(" ")}"
}

fn reading_of(text: Str) -> Readings? {
  read(text, [], []) catch _ { none }
}

test "a curve that's described as vertical depth is never the depth, any more than one named TVD" (
  columns: Columns,
) {
  text = with_columns(columns.map(column => column.mnemonic.word), columns)
  renamed: List<Text> =
    columns.map(column => if column.is_vertical() { "TVD" } else { column.mnemonic.word })
  expect reading_of(text) == reading_of(with_columns(renamed, columns))

  has_measured = columns.any(column => column.mnemonic != :other and not column.is_vertical())
  found = read(text, [], []) catch e {
    expect e.message.contains("vertical")
      == (not has_measured and columns.any(column => column.is_vertical()))
    return
  }

  at = F64(found.rows[0].measured).to_int() else panic("it's a column's position")
  expect not columns[at].is_vertical() and found.depth_units == ["U{at}"]
}

test "a curve of vertical depths can still be asked for by its own name" {
  found = read("~C\nDEPTH.M : TVD\nMD.M :\n~A\n100 200", ["DEPTH"], [])
  expect found.rows == [Row { measured: 200, values: [100.0] }]
}
