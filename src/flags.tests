import ./made_up { MadeUp }
import ./picture { is_near }

// The first and last reading of each run that passes the made-up team's cutoff.
fn runs_of_sand(well: MadeUp) -> List<(Int, Int)> {
  var runs = List<(Int, Int)>()
  for at in 0..well.readings.size {
    if not (well.value("GR", at) is some(gamma) and gamma <= 60.0) { continue }
    if well.is_joined(at) and runs.last() is some((_, last)) and last == at - 1 {
      runs[runs.size - 1].1 = at
    } else {
      runs.push((at, at))
    }
  }

  runs.filter(((first, last)) => first < last)
}

test "each layer's flag and band are at its depths, by the TVD labels" (well: MadeUp) {
  page = well.chart()
  (runs, ruler) = (runs_of_sand(well), page.ruler())
  (flags, bands) = (page.find("flags", "flag"), page.find("columns", "band"))
  expect flags.size == runs.size and bands.size == runs.size
  for index, (first, last) in runs {
    for bar in [flags[index], bands[index]] {
      expect is_near(bar.spot().y, ruler.y(well.vertical(first)))
      expect is_near(bar.spot().y + bar.size("height"), ruler.y(well.vertical(last)))
    }

    expect flags[index].size("width") > 0.0
    expect bands[index].spot().x + bands[index].size("width") == flags[index].spot().x
  }
}

test "each flag leads to its own thickness, and by its number to its row of the table" (
  well: MadeUp,
) {
  page = well.chart()
  (runs, flags) = (runs_of_sand(well), page.find("flags", "flag"))
  table_rows = page.layer_rows()
  expect table_rows.size == runs.size
  for index, (first, last) in runs {
    middle = flags[index].spot().y + flags[index].size("height") / 2.0
    leader = page.find("flags", "leader")
        .map(path => path.lines())
        .first_where(lines => is_near(lines[0].0.y, middle))
      else panic("a flag has no leader")
    baseline = leader[leader.size - 1].1.y + 4.0
    [thickness, number] = page.labels("flags")
        .filter(text => is_near(text.spot().y, baseline))
        .map(text => text.text())
      else panic("a leader ends at two labels")

    row = table_rows[index]
    expect number == "#{row.number}" and row.number == index + 1
    expect thickness == "{row.thickness} {well.unit.name}"
    expect (F64(row.top_md), F64(row.base_md)) == (well.measured(first), well.measured(last))
    expect (F64(row.top) - well.vertical(first)).abs() <= 0.0051
    expect (F64(row.base) - well.vertical(last)).abs() <= 0.0051
  }
}

test "the page is large enough for all that's on it, even many thin layers' labels" {
  rows = List.filled_by(120, at => "{F64(at) / 10.0},{if at % 3 == 0 { 99 } else { 30 }},20")
  team = `{"cutoffs": [{"curve": "GR", "max": 60}], "tracks": [TRACK, TRACK, TRACK]}`.replace(
    "TRACK",
    `{"curves": [{"curve": "RT", "left": 0, "right": 50}]}`,
  )
  page = picture.draw("MD,GR,RT\n{rows.join("\n")}", "0,0", team)
  (sheet, column) = (page.shapes[0], page.body("flags"))
  labels = page.find("flags", "thickness")
  bottom = column.spot().y + column.size("height")
  expect labels.size == 40 and labels.all(text => column.spot().y < text.spot().y < bottom)
  expect page.find("table", "end strong").all(cell => bottom < cell.spot().y < sheet.size("height"))
  expect column.spot().x + column.size("width") < sheet.size("width")
  expect sheet.attribute("viewBox") == "0 0 {sheet.size("width")} {sheet.size("height")}"

  frames = ["depths", "track 1", "track 2", "track 3", "flags"].map(name => page.body(name))
  for at in 1..frames.size {
    expect frames[at - 1].spot().x + frames[at - 1].size("width") < frames[at].spot().x
  }
}
