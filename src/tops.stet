// Reads the tops of the formations.
import unicode
import ./depth { Depth, Length, rounded }
import ./input { Invalid, at_line }
import ./survey { Survey }

// `measured` is none if the file gave the vertical depth itself.
pub data Top { name: Text, measured: Depth?, vertical: Length }

// The summary has these two rows of its own.
pub const above_name = "(above)"
pub const total_name = "Total"

// `taken` has the key of each name so far.
fn read_name(cell: Str, edit taken: Set<Text>, line: Int) -> Text {
  name = unicode.trim(cell)
  if name.is_empty() { fail at_line(line, "the name is blank") }
  if [above_name, total_name].any(reserved => reserved.equals_no_case_ascii(name)) {
    fail at_line(line, "a top can't be named \"{name}\", which is a row of the summary")
  }

  if not taken.add(unicode.name_key(name)) { fail at_line(line, "the name \"{name}\" is repeated") }
  name
}

// Returns the tops in the file's order.
pub fn read(text: Str, survey: Survey) -> List<Top> {
  var (header, reader) = input.open_csv(text)
  name_column = input.require_column(header, ["NAME"])
  measured_column = input.find_column(header, ["MD"])
  depth_column = measured_column else input.require_column(header, ["MD", "TVD"])

  var tops = List<Top>(), taken = Set<Text>()
  while input.next_row(edit reader, header) {
    name = read_name(reader.row[name_column], edit taken, reader.line)
    given = input.read_depth(reader.row[depth_column], reader.line)
    if given < 0 { fail at_line(reader.line, "a top's depth can't be negative") }
    tops.push(
      if measured_column is none {
        Top { name, measured: none, vertical: rounded(given) }
      } else {
        Top { name, measured: given, vertical: rounded(survey.vertical_depth(given)) }
      }
    )
  }

  if tops.is_empty() { fail Invalid { message: "there are no tops" } }
  tops
}
