// The table of layers.
import ./layers
import ./study { Study }

// The cells of the heading, a row for each layer, and the total.
pub fn rows(study: Study) -> List<List<Text>> {
  unit = study.config.depth_unit.name
  var cells: List<List<Text>> = [
    ["Layer", "Top MD", "Base MD", "Top TVD", "Base TVD", "Thickness ({unit})"],
  ]

  for index, layer in study.layers {
    cells.push([
      "{index + 1}",
      layers.rounded(study.well.samples[layer.first].measured).text(),
      layers.rounded(study.well.samples[layer.last].measured).text(),
      layer.top.text(),
      layer.base.text(),
      layer.thickness().text(),
    ])
  }

  cells.push(["Total", "", "", "", "", layers.total(study.layers).text()])
  cells
}

pub fn as_text(study: Study) -> Text {
  cells = rows(study)
  widths = List.filled_by(cells[0].size, column => {
    cells.map(row => row[column].size).max() else panic("there's always a heading")
  })

  var text = ""
  for row in cells {
    text.add(List.filled_by(row.size, column => row[column].pad_start(widths[column])).join("  "))
    text.add("\n")
  }

  text
}
