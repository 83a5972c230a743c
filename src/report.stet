// The table of layers, and the summary of zones.
import csv
import ./config { Config }
import ./depth { distance, rounded }
import ./listing { End }
import ./study { Study }
import ./summary { Figures, Summary }
import ./well { Well }

// A cut has no MD if the hole climbed between the samples on either side of it.
fn measured_cell(well: Well, end: End) -> Text {
  match end {
    :sample(at) => rounded(well.samples[at].measured).text()
    :cut(vertical) =>
      well.measured_at(distance(vertical)).map(along => rounded(along).text()) else ""
  }
}

// The cells of the heading, a row for each layer, and the total.
pub fn rows(study: Study) -> List<List<Text>> {
  unit = study.config.depth_unit.name
  var cells: List<List<Text>> = [
    ["Layer", "Top MD", "Base MD", "Top TVD", "Base TVD", "Thickness ({unit})"],
  ]

  for entry in study.listed {
    cells.push([
      "{entry.number}",
      measured_cell(study.well, entry.top_end()),
      measured_cell(study.well, entry.base_end()),
      entry.top.text(),
      entry.base.text(),
      entry.thickness().text(),
    ])
  }

  cells.push(["Total", "", "", "", "", listing.total(study.listed).text()])
  cells
}

pub fn as_text(study: Study) -> Text {
  cells = rows(study)
  widths = List.filled_by(cells[0].size, column => {
    cells.map(row => row[column].size).max() else panic("there's always a heading")
  })

  var text = ""
  for row in cells {
    text.add(List.filled_by(row.size, column => row[column].pad_start(widths[column])).join("  "))
    text.add("\n")
  }

  text
}

// The cells of the heading, a row for each zone, and the total.
pub fn summary_rows(summary: Summary, config: Config) -> List<List<Text>> {
  unit = config.depth_unit.name
  heading: List<Text> = [
    "Zone",
    "Top TVD",
    "Base TVD",
    "Gross ({unit})",
    "Logged ({unit})",
    "Net ({unit})",
    "N/G",
  ]
  [heading + config.averages]
    + summary.zones.map(figures => summary_row(figures))
    + [summary_row(summary.total)]
}

fn summary_row(figures: Figures) -> List<Text> {
  zone = figures.zone
  cells: List<Text> = [
    zone.name,
    zone.top.text(),
    zone.base.text(),
    zone.gross().text(),
    figures.logged.text(),
    figures.net.text(),
    figures.net_to_gross()?.text() else "",
  ]

  cells + figures.means.map(mean => mean.text())
}

pub fn summary_as_csv(study: Study) -> Text {
  summary = study.summary else panic("--zones needs tops")
  var writer = csv.Writer.for_programs(',', line_ending: :lf)
  for index, row in summary_rows(summary, study.config) {
    writer.write_row([if index == 0 { Text("Well") } else { study.title }] + row)
  }

  writer.take_text()
}
