// What the readers of the input files share.
import csv
import ./depth { Depth, max_depth }

// A mistake in an input, in words for the person who has to mend it.
pub data Invalid { message: Text }

pub fn at_line(line: Int, message: Str) -> Invalid { Invalid { message: "line {line}: {message}" } }

// Old LAS files often have Latin-1 in their headers, so a line that isn't UTF-8 is read as that.
pub fn decode(file: [u8]) -> Text {
  bytes = file.strip_prefix("\u{feff}") else file
  if bytes.utf8() is some(text) { return text }
  bytes.split('\n')
    .map(line => if line.utf8() is some(text) { Text(text) } else { Text.from_latin1(line) })
    .join("\n")
}

pub const depth_names: List<Text> = ["MD", "DEPT", "DEPTH"]

// Whether a column goes by one of `names`, in any case.
pub fn is_named(heading: Str, names: [Text]) -> Bool {
  names.any(name => name.equals_no_case_ascii(heading.trim()))
}

pub fn missing_column(header: [Text], names: [Text]) -> Invalid {
  Invalid {
    message: "no column is named {names.join(" or ")}. The columns are: {header.join(", ")}",
  }
}

pub fn repeated_column(names: [Text]) -> Invalid {
  Invalid { message: "more than one column is {names.join(" or ")}" }
}

// Finds the column that goes by one of `names`. Two of them would be ambiguous.
pub fn find_column(header: [Text], names: [Text]) -> Size? {
  var found: Size? = none
  for column, heading in header {
    if not is_named(heading, names) { continue }
    if found is not none { fail repeated_column(names) }
    found = column
  }

  found
}

pub fn require_column(header: [Text], names: [Text]) -> Size {
  find_column(header, names) else fail missing_column(header, names)
}

pub fn is_missing(cell: Str) -> Bool { cell.is_blank() or cell.trim().equals_no_case_ascii("nan") }

pub fn read_number(cell: Str, what: Str, line: Int) -> F64 {
  cell.trim().to_float()
    else fail at_line(line, "{what} is \"{cell.trim()}\", which isn't a number")
}

pub fn read_depth(cell: Str, line: Int) -> Depth {
  depth.from_float(read_number(cell, "the depth", line))
    else fail at_line(line, "the depth must be within {max_depth.with_commas()} of the surface")
}

// Moves to the next row that has something in it. Spreadsheets leave rows of only commas.
fn advance(edit reader: csv.Reader) -> Bool {
  loop {
    has_row = reader.next() catch e { fail at_line(e.line, "{e.kind.message()}") }
    if not has_row { return false }
    if reader.row.any(cell => not cell.is_blank()) { return true }
  }
}

// Returns the header, and a reader for the rows. csv.named_reader would refuse a repeated name even
// among the columns that aren't wanted.
pub fn open_csv(text: Str) -> (List<Text>, csv.Reader) {
  var reader = csv.reader(text, ',')
  header: List<Text> = if advance(edit reader) { reader.row } else { [] }
  (header, reader)
}

pub fn next_row(edit reader: csv.Reader, header: [Text]) -> Bool {
  claim if succeeds and result { reader.row.size == header.size }

  if not advance(edit reader) { return false }
  if reader.row.size != header.size {
    fail at_line(reader.line, "expected {header.size} values, but found {reader.row.size}")
  }

  true
}
