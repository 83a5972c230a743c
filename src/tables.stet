// Draws the tables below the columns. A table's first row is its heading, and its last is a total.
//
// They're sized in two ways. The layers' cells are all numbers of a known size, so their columns
// are the same on every chart. The summary has the team's own names for zones and curves, so its
// columns have to fit them. Sizing both alike would move one table's cells.
import markup
import ./layout { gutter, line_height }
import ./svg { label, rule, text_width }

pub data Table { parts: List<Html>, width: Int, height: Int }

const even_width = 10_400

pub fn with_even_columns(rows: [List<Text>]) -> Table {
  draw(rows, List.filled_by(rows[0].size, column => (column + 1) * even_width))
}

// Each column is as wide as its widest cell.
pub fn with_fitted_columns(rows: [List<Text>]) -> Table {
  var edges = List<Int>(), x = 0
  for column in 0..rows[0].size {
    x += gutter + (rows.map(row => text_width(row[column])).max() else panic("there's a heading"))
    edges.push(x)
  }

  draw(rows, edges)
}

// `edges` has where each column ends.
fn draw(rows: [List<Text>], edges: [Int]) -> Table {
  width = edges[edges.size - 1]
  var parts = List<Html>(), y = 0
  for index, row in rows {
    if index == 1 or index == rows.size - 1 {
      parts.push(rule((0, y + 500), (width, y + 500), "major"))
    }

    y += line_height
    class = if index == 0 or index == rows.size - 1 { "end strong" } else { "end" }
    for column, cell in row {
      if not cell.is_empty() { parts.push(label(edges[column], y, class, cell)) }
    }
  }

  Table { parts, width, height: y }
}
