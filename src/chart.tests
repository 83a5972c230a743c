// These tests read the finished SVG back, as its reader would.
import ./made_up { MadeUp }
import ./picture { Picture, is_near, length, number }
import ./teams

// At 1:200, this is how many pixels a meter takes.
const meter = 96.0 / 0.0254 / 200.0

fn straight_page(rows: [Text], inclination: Int) -> Picture {
  picture.draw("MD,GR,RT\n{rows.join("\n")}", "0,{inclination}\n999,{inclination}", teams.usual)
}

type Inclination = Int where 0 <= it <= 89

test "the labels, the table and both totals agree exactly" (
  beds: List<(u8, Bool)>,
  inclination: Inclination,
) {
  var rows: List<Text> = ["0,99,20"]
  for (size, is_sand) in beds.first_items(30) {
    for _ in 0..size % 16 {
      rows.push("{F64(rows.size) * 0.1524},{if is_sand { 30 } else { 99 }},20")
    }
  }

  page = straight_page(rows, inclination)
  labels = page.texts("flags", "thickness").map(text => length(text.trim_suffix(" m")))
  total = labels.sum(thickness => thickness)
  expect labels.all(thickness => thickness >= 0.5)
  expect page.find("flags", "flag").size == labels.size
  expect page.texts("chart", "thickness")[0].starts_with("Total {total} m in ")
  expect page.layer_rows().map(row => row.thickness) == labels
  expect page.layer_rows().map(row => row.base - row.top) == labels
  expect page.rows("table").last()?.map(cell => cell.text()).join("|") == "Total|{total}"
}

test "a flag is level with its rock" {
  page = straight_page(["0,99,20", "2,30,20", "4,30,20", "6,30,20", "8,30,9"], 60)
  [flag] = page.find("flags", "flag") else panic("there's one layer")
  expect (flag.spot().y - page.body("flags").spot().y - meter).abs() < 0.02
  expect (flag.size("height") - 2.0 * meter).abs() < 0.02
  expect page.texts("chart", "thickness") == ["Total 2.00 m in 1 qualifying layer"]
  expect page.texts("chart", "plain") == ["Cutoffs: GR ≤ 60, RT ≥ 10, thickness ≥ 0.50 m"]
}

type Gamma = Int where -400 <= it <= 600
type Gammas = List<Gamma?> where 1 <= it.size <= 12

// Whether a spot on the gamma track, in that stroke, is on the line between two readings.
fn is_on_curve(gammas: [Gamma?], class: Str, x: F64, y: F64) -> Bool {
  laps: List<Int> = match class {
    "on-scale" => [0]
    "wrapped" => [-1, 1]
    else => [-3, -2, 2, 3]
  }

  for end in 1..gammas.size {
    (some(a), some(b)) = (gammas[end - 1], gammas[end]) else continue
    part = y / meter - F64(end - 1)
    expected = (F64(a) + F64(b - a) * part) / 150.0 * 220.0
    slack = 0.02 + F64(b - a).abs() * 0.002  // Heights are rounded to a hundredth of a pixel.
    if -0.001 <= part <= 1.001
        and laps.any(lap => (x + F64(lap) * 220.0 - expected).abs() <= slack) {
      return true
    }
  }

  false
}

test "every line that's drawn follows the readings, in the right stroke" (gammas: Gammas) {
  rows = List.filled_by(gammas.size, at => "{at},{gammas[at].map(value => "{value}") else ""},20")
  page = straight_page(rows, 0)
  corner = page.body("track 1").spot()
  for class in ["on-scale", "wrapped", "wrapped-again"] {
    samples = if class == "on-scale" { 1 } else { 0 }  // The header's sample comes first.
    for (from, to) in page.find("track 1", class)[samples..].flat_map(path => path.lines()) {
      for part in [0.0, 0.3, 0.5, 1.0] {
        x = from.x * (1.0 - part) + to.x * part - corner.x
        y = from.y * (1.0 - part) + to.y * part - corner.y
        expect -0.001 <= x <= 220.001 and is_on_curve(gammas, class, x, y)
      }
    }
  }
}

test "the TVD labels are true to the stated scale, and level with each track's grid" (
  well: MadeUp,
) {
  page = well.chart()
  (marks, ruler) = (page.depth_marks("middle strong"), page.ruler())
  expect marks.all(mark => is_near(mark.y, ruler.y(mark.depth)))
  expect ruler.first.depth <= well.vertical(0) + 0.0001
  expect ruler.last.depth >= well.vertical(well.readings.size - 1) - 0.0001

  inches = (ruler.last.depth - ruler.first.depth)
    * if well.unit == :m { 1.0 / 0.0254 } else { 12.0 }
  expect is_near(ruler.last.y - ruler.first.y, inches * 96.0 / F64(well.zoom.ratio))
  expect page.source.contains(">True vertical depth in {well.unit.name}, at 1:{well.zoom.ratio}<")

  for track in ["track 1", "track 2"] {
    level = page.find(track, "major").map(rule => rule.line()).filter(((a, b)) => a.y == b.y)
    expect level.map(((left, _)) => left.y) == marks.map(mark => mark.y)
  }
}

test "an MD label gives the length of hole at its depth, wherever there are readings" (
  well: MadeUp,
) {
  page = well.chart()
  labels = page.depth_marks("middle faint")
  for mark in page.depth_marks("middle strong") {
    along = mark.depth / well.slope()
    label = labels.first_where(label => label.y == mark.y)
    if label is some(found) { expect (found.depth - along).abs() <= 0.051 }
    for at in 1..well.readings.size {
      if well.measured(at - 1) + 0.001 < along < well.measured(at) - 0.001 {
        expect (label is not none) == well.is_joined(at)
      }
    }
  }
}

test "each heading in the column of depths is over its own labels" {
  page = picture.draw("MD,GR,RT\n20,1,1\n30,1,1", "0,60", teams.usual)
  labels = page.labels("depths")
  expect labels
      .group_by(label => label.attribute("x"))
      .values()
      .map(column => column.map(label => label.text()).join(" "))
    == ["MD (m) 20.0 30.0", "TVD (m) 10 15"]
}

fn plain_page() -> Picture {
  picture.draw("MD,GR,RT\n1,30,20\n2,30,20", "0,0", teams.usual)
}

fn amount(style: Map<Text, Text>, name: Str) -> F64 { number(style.get(name) else "1") }

// How long a dash looks, and the space after it. A round end sticks out by half the line's width.
fn dash_and_space(style: Map<Text, Text>) -> (F64, F64) {
  pattern = style.get("stroke-dasharray") else panic("the stroke is solid")
  [dash, space] =
    pattern.words().map(word => number(word)) else panic("{pattern} isn't two lengths")
  ends = if style.has("stroke-linecap") { amount(style, "stroke-width") } else { 0.0 }
  (dash + ends, space - ends)
}

test "a curve is solid on scale, dashed once it wraps, and dotted when it wraps again" {
  page = plain_page()
  expect not page.style("on-scale").has("stroke-dasharray")
  (dash, after_dash) = dash_and_space(page.style("wrapped"))
  (dot, after_dot) = dash_and_space(page.style("wrapped-again"))
  expect 3.0 <= dash <= 8.0 and after_dash >= 1.5
  expect 1.0 <= dot <= 2.0 and after_dot >= 0.9
}

// Dashes run together where a noisy curve is drawn small, and a short piece has no room for one.
test "a wrapped curve is paler too, so it still differs where its dashes don't show" {
  page = plain_page()
  expect amount(page.style("on-scale"), "stroke-opacity") == 1.0
  expect amount(page.style(each("wrapped", "wrapped-again")), "stroke-opacity") <= 0.6
}

// A path that's filled, as it is by default, would be closed by a false line.
test "a curve is a visible line in its own color, and is never filled" {
  style = plain_page().style(each("on-scale", "wrapped", "wrapped-again"))
  expect style.get("fill") == "none" and not style.has("stroke")
  expect amount(style, "stroke-width") >= 1.0 and amount(style, "stroke-opacity") >= 0.4
}

test "flags and shading show, and are paler where they're behind the curves or have wrapped" {
  page = plain_page()
  opacity = ["flag", "shade", "shade-wrapped", "band"].map(
    class => amount(page.style(class), "fill-opacity")
  )
  expect opacity[0] > opacity[1]
    and opacity[1] >= opacity[2] * 2.0
    and opacity[2] > opacity[3] > 0.0
  expect page.style("flag").get("fill") is some(color) and color.starts_with("#")
  expect page.style("frame").get("fill") == "none"
}

test "the key has each stroke beside its meaning" {
  samples = plain_page().shapes
    .filter(shape => shape.column == "key")
    .chunks(2)
    .map(pair => "{pair[0].class()}: {pair[1].text()}")
  expect samples == [
    "on-scale: on scale",
    "wrapped: wrapped once",
    "wrapped-again: wrapped again",
    ": too far to wrap",
    "cutoff: cutoff",
  ]
}

test "what was assumed is noted on the chart" {
  expect plain_page().texts("chart", "note")
    == ["The survey ends at 0 m. Below that, the hole is taken to go straight on."]
  slanted = picture.draw("MD,GR,RT\n1,30,20\n2,30,20", "0,60\n9,60", teams.usual)
  expect slanted.texts("chart", "note")
    == ["The survey has no azimuth column (AZI), so the hole is taken to keep one bearing."]
}

test "the table reads across in rows, under headings in the team's unit" {
  in_feet = teams.usual_with(`"depth_unit": "ft"`)
  page = picture.draw("MD,GR,RT\n10,30,20\n12,30,20", "0,60", in_feet)
  expect page.rows("table").map(row => row.map(cell => cell.text()).join("|")) == [
    "Layer|Top MD|Base MD|Top TVD|Base TVD|Thickness (ft)",
    "1|10.00|12.00|5.00|6.00|1.00",
    "Total|1.00",
  ]

  by_column = page.labels("table").group_by(cell => cell.attribute("x")).values()
  expect by_column.map(column => column.size) == [3, 2, 2, 2, 2, 3]
  expect page.source.contains(">Total 1.00 ft in 1 qualifying layer<")
}

test "labels are anchored where they're placed, and a cutoff's mark doesn't look like a curve" {
  page = plain_page()
  expect ["middle", "end"].all(class => page.style(class).get("text-anchor") == class)
  expect 0.1 <= amount(page.style("cutoff"), "opacity") <= 0.3
  expect amount(page.style("cutoff"), "stroke-width") >= 2.5
}

fn page_with_tops(tops_csv: Str) -> Picture {
  averaging = teams.usual_with(`"averages": ["rt"]`)
  picture.draw("MD,GR,RT\n1,30,20\n2,30,40\n3,90,1", "0,0", averaging, tops_csv)
}

test "the summary is below the table of layers, and only if there are tops" {
  page = page_with_tops("NAME,MD\nA & B,1.5\nC,2")
  rows = page.rows("summary")
  expect rows.map(row => row.map(cell => cell.text()).join("|")) == [
    "Zone|Top TVD|Base TVD|Gross (m)|Logged (m)|Net (m)|N/G|rt",
    "(above)|1.00|1.50|0.50|0.50|0.50|1.000|30.0000",
    "A &amp; B|1.50|2.00|0.50|0.50|0.50|1.000|30.0000",
    "C|2.00|3.00|1.00|1.00|0.00|0.000",
    "Total|1.00|3.00|2.00|2.00|1.00|0.500|30.0000",
  ]

  expect page.find("table", "end strong").all(cell => cell.spot().y + 20.0 < rows[0][0].spot().y)
  expect rows[4][0].spot().y < page.shapes[0].size("height")
  expect not plain_page().shapes.any(shape => shape.column is "summary" | "zones")
}

test "the summary and the page widen for a long name" {
  page = page_with_tops("NAME,MD\n{"W".repeat(100)},1")
  row = page.rows("summary")[1]
  expect row[0].spot().x > 100.0 * 11.0
    and row[row.size - 1].spot().x < page.shapes[0].size("width")
  for at in 1..row.size {
    expect row[at].spot().x - row[at - 1].spot().x > F64(row[at].text().size) * 7.0
  }
}

const two_sands = "MD,GR,RT\n1,30,20\n2,30,20\n3,90,20\n11,30,20\n12,30,20\n13,30,20\n14,90,20"

fn zone_page(tops_csv: Str) -> Picture {
  picture.draw(two_sands, "0,0\n99,0", teams.usual, "NAME,TVD\n{tops_csv}", only: "ness")
}

test "a zone's chart is headed by its name and total, and has its table and summary" {
  page = zone_page("Thin,10.2\nNess,10.5\nEtive,14.5\nDunlin,14.8")
  expect page.texts("chart", "strong") == ["Zone Ness, from 10.50 to 14.50 m"]
  expect page.texts("chart", "thickness") == ["Total 2.00 m in 1 qualifying layer"]
  expect page.texts("table", "end") == ["2", "11.00", "13.00", "11.00", "13.00", "2.00"]
  expect page.texts("flags", "small end faint") == ["#2"]
  expect page.rows("summary")[1..].map(row => row.map(cell => cell.text()).join("|"))
    == ["Ness|10.50|14.50|4.00|3.00|2.00|0.667", "Total|10.50|14.50|4.00|3.00|2.00|0.667"]

  // The other zones are on the axis too, but aren't shown.
  expect page.texts("zones", "end") == ["Ness"]
  [top, base] = page.find("columns", "top").map(line => line.line().0.y) else panic("it has two")
  expect is_near(top, page.ruler().y(10.5)) and is_near(base, page.ruler().y(14.5))
}

test "the heading says so if a layer is cut" {
  page = zone_page(each("Ness,12.75\nEtive,20", "Ness,0\nEtive,1.25"))
  expect page.texts("chart", "strong")[0].ends_with(" m. Layers are cut at its top and base.")
  expect page.texts("chart", "thickness") == ["Total 0.25 m in 1 qualifying layer"]
  expect page.texts("flags", "thickness") == ["0.25 m"]
}

test "a zone can be charted even if the whole well is too tall" {
  (log, close) = ("MD,GR,RT\n1,30,20\n9000,30,20", teams.usual_with(`"depth_scale": 1`))
  expect picture.draw(log, "0,0", close, "NAME,TVD\nA,2") fails Invalid { .. }
  expect picture.draw(log, "0,0", close, "NAME,TVD\nA,2", only: "A").ruler().first.depth == 9000.0
}

// A reading is 0.004 above its whole meter, on it or 0.004 below it, so a top may round onto it.
type Nudge = Int where -1 <= it <= 1
type Beds = List<(Nudge, Gamma?)> where 1 <= it.size <= 12
type Quarters = Int where 0 <= it <= 52

// The shapes in the tracks, which are each placed from their own track's corner.
fn tracks_on(page: Picture) -> List<Text> {
  page.shapes.filter(shape => shape.column.starts_with("track")).map(shape => shape.source)
}

test "a zone's axis and tracks are those of a log with just its readings, and its flags are on them" (
  beds: Beds,
  ends: (Quarters, Quarters),
) {
  (top, base) = (F64(min(ends.0, ends.1)) / 4.0, F64(max(ends.0, ends.1)) / 4.0)
  depths = List.filled_by(beds.size, at => F64((at + 1) * 1000 + beds[at].0 * 4) / 1000.0)
  rows = List.filled_by(beds.size, at => {
    "{depths[at]},{beds[at].1.map(value => "{value}") else ""},20"
  })

  inside = List.filled_by(beds.size, at => at).filter(at => top <= F64(at + 1) <= base)
  if inside.is_empty() { return }  // That's refused, as command/only.tests shows.
  close = teams.usual_with(`"max_gap": 2, "depth_scale": 50`)
  page =
    picture.draw("MD,GR,RT\n{rows.join("\n")}", "0,0", close, "NAME,TVD\nA,{top}\nB,{base}", "A")
  trimmed = picture.draw("MD,GR,RT\n{inside.map(at => rows[at]).join("\n")}", "0,0", close)
  expect tracks_on(page) == tracks_on(trimmed)
  expect page.texts("depths", "middle strong") == trimmed.texts("depths", "middle strong")

  ruler = page.ruler()
  listed = page.layer_rows()
  (flags, bands) = (page.find("flags", "flag"), page.find("columns", "band"))
  expect flags.size == listed.size and bands.size == listed.size
  expect page.texts("flags", "thickness") == listed.map(row => "{row.thickness} m")
  expect page.texts("flags", "small end faint") == listed.map(row => "#{row.number}")
  for index, row in listed {
    for bar in [flags[index], bands[index]] {
      for (end, y) in [(row.top, bar.spot().y), (row.base, bar.spot().y + bar.size("height"))] {
        // The table's depths are rounded, which at this scale is up to 0.38 of a pixel.
        expected = ruler.y(F64(end).clamp(ruler.first.depth, ruler.last.depth))
        expect (y - expected).abs() <= 0.38
      }
    }
  }
}

test "a cut layer's flag runs to the cut, or to the end of the axis" {
  log = "MD,GR,RT\n8,30,20\n10,30,20\n12,30,20\n14,30,20"
  (tops_csv, high, low) = each(("A,9\nB,12.5", 10.0, 12.5), ("A,7\nB,11", 8.0, 10.0))
  page = picture.draw(log, "0,0", teams.usual, "NAME,TVD\n{tops_csv}", only: "A")
  [flag] = page.find("flags", "flag") else panic("there's one layer")
  expect is_near(flag.spot().y, page.ruler().y(high))
  expect is_near(flag.spot().y + flag.size("height"), page.ruler().y(low))
}
