import ./depth { Depth, Distance }
import ./readings { Row }

const sample = """
  # Exported for the tests
  ~Version information
   VERS.   2.0 : CWLS log ASCII standard
   WRAP.   NO  : One line per depth
  ~Well information
   STRT.M  100.0 : First depth
   NULL.   -1.5  : Null value
   WELL.   Tern 7: Well
  ~Curve information
   DEPT.M        : Depth
   GR  .GAPI     : Gamma ray
   RT  .OHM.M    : Resistivity
  ~Other
   Free text, with no fields
  ~A  DEPT  GR  RT
   100.0   45.5   -1.5
   100.5\t-999.25   20
  """

fn read_both(text: Str) -> Readings { read(text, ["RT", "GR"], [-999.25]) }

const expected_rows: List<Row> = [
  Row { measured: 100, values: [none, 45.5] },
  Row { measured: 100.5, values: [20.0, none] },
]

test "reads the name, units and rows, with either line ending" {
  text = sample.replace("\n", each("\n", "\r\n"))
  expect is_las(text)
  expect read_both(text + each("", "\n\u{1a}")) == Readings {
    rows: expected_rows,
    units: ["OHM.M", "GAPI"],
    depth_units: ["M", "M"],
    stated_ends: [100],
    well_name: "Tern 7",
  }
}

expect not is_las("DEPTH,GR\n1,2")
expect not is_las("")

test "version 1.2 has the well's name after the colon" {
  text = sample.replace("2.0 :", "1.2 :").replace("Tern 7: Well", "WELL: Tern 7")
  expect read_both(text).well_name == "Tern 7"
}

fn wrapped() -> Text {
  sample.replace("NO  :", "YES :").replace("100.0   ", "100.0\n").replace("100.5\t", "100.5\n")
}

expect read_both(wrapped()).rows == expected_rows

fn refusal(text: Str) -> Text {
  _ = read_both(text) catch e { return e.message }
  "accepted"
}

test refusal {
  sample.replace("2.0 :", "3.0 :")       => "line 3: only LAS 1.2 and 2.0 can be read"
  sample.replace("GR  .GAPI", "GR GAPI") => "line 11: expected NAME.UNIT VALUE : DESCRIPTION"
  sample.replace("~A", "~O")             => "there's no ~A section with the readings"
  sample.replace("45.5", "")             => "line 16: expected 3 values, but found 2"
  sample.replace("45.5", "45 5")         => "line 16: expected 3 values, but found 4"
  wrapped() + "\n101.0"                  => "the last row is incomplete"
  wrapped().replace("45.5", "")          => "line 19: a wrapped row must begin with its depth on a line of its own"
}

test "comments and blank lines among the readings are skipped" {
  expect read_both(sample.replace("100.5\t", "# 100.2 1 1\n\n100.5\t")).rows == expected_rows
}

type Logged = List<(u8, i16?, i16?)> where it.size > 0

test "any readings come back as they were written, in each format and direction" (
  logged: Logged,
  is_upward: Bool,
) {
  var rows = List<Row>(), lines = List<Text>(), measured: Depth = -20
  for (step, gamma, resistivity) in logged.first_items(40) {
    measured += Distance.units((Int(step) + 1) * 1524)
    values: List<F64?> = [resistivity.map(n => F64(n) / 100.0 + 0.001), gamma.map(n => F64(n))]
    rows.push(Row { measured, values })
    lines.push("{measured},{values[1] else -999.25},{values[0] else -999.25}")
  }

  if is_upward { lines.reverse() }
  written = lines.join("\n")
  header = sample.cut_text("~A").0 + "~A\n"
  expect read_both(header + written.replace(",", " ")).rows == rows
  expect read_both(header.replace("NO  :", "YES :") + written.replace(",", "\n")).rows == rows
  expect readings.read_csv("MD,GR,RT\n{written}", ["RT", "GR"], [-999.25]).rows == rows
}
