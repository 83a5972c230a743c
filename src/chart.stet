// Puts the whole picture together: a heading, then the depths, tracks and flags side by side, and
// then the table of layers and any summary of zones. Positions are in hundredths of a pixel.
import markup
import ./axis { Axis }
import ./config { NamedCutoff }
import ./flags
import ./input { Invalid }
import ./layout { gutter, line_height }
import ./listing
import ./report
import ./study { Study }
import ./svg { average_text_width, group, label, px, rule }
import ./tables
import ./track
import ./wrap
import ./zone_column { ZoneColumn }

const style: Html = embed "style.html"

const margin = 2000
const depths_width = 12_800

// A line of the heading.
data Line { class: Text, text: Text }

fn describe(cutoff: NamedCutoff) -> Text {
  match (cutoff.min, cutoff.max) {
    (some(low), some(high)) => "{low} ≤ {cutoff.curve} ≤ {high}"
    (some(low), none) => "{cutoff.curve} ≥ {low}"
    (none, some(high)) => "{cutoff.curve} ≤ {high}"
    (none, none) => "{cutoff.curve} is present"
  }
}

// Names the zone if it's shown by itself. A cut layer may look too thin to qualify, so it says why.
fn zone_heading(study: Study) -> List<Line> {
  zone = study.only else return []
  var text = "Zone {zone.name}, from {zone.top} to {zone.base} {study.config.depth_unit.name}"
  if study.listed.any(entry => entry.is_cut()) { text.add(". Layers are cut at its top and base.") }

  [Line { class: "strong", text }]
}

fn heading(study: Study) -> List<Line> {
  unit = study.config.depth_unit.name
  count = study.listed.size.with_noun("qualifying layer", "qualifying layers")
  conditions = study.config.cutoffs.map(cutoff => describe(cutoff)).join(", ")
  lines: List<Line> = [
    Line { class: "thickness", text: "Total {listing.total(study.listed)} {unit} in {count}" },
    Line {
      class: "plain",
      text: "Cutoffs: {conditions}, thickness ≥ {study.config.min_thickness} {unit}",
    },
    Line { class: "faint", text: "True vertical depth in {unit}, at 1:{study.config.depth_scale}" },
  ]

  zone_heading(study) + lines + study.notes.map(note => Line { class: "note", text: note })
}

// A sample of each stroke, with what it means.
fn key(has_tops: Bool) -> List<Html> {
  var parts = List<Html>(), x = 0
  for (class, meaning) in [
    ("on-scale", "on scale"),
    ("wrapped", "wrapped once"),
    ("wrapped-again", "wrapped again"),
  ] {
    parts.push("<path class='{class}' stroke='#222' d='M{px(x)} -4h26'/>\n")
    parts.push(label(x + 3200, 0, "faint", meaning))
    x += 4800 + average_text_width(meaning)
  }

  parts.push("<path d='M{px(x)} -7l5 3l-5 3z'/>\n")
  parts.push(label(x + 1100, 0, "faint", "too far to wrap"))
  parts.push("<path class='cutoff' stroke='#222' d='M{px(x + 13_000)} -10v12'/>\n")
  parts.push(label(x + 13_800, 0, "faint", "cutoff"))
  if has_tops {
    parts.push(zone_column.top_line(x + 19_000, x + 22_200, -400))
    parts.push(label(x + 22_800, 0, "faint", "top"))
  }

  parts
}

const min_width = 63_000  // This has room for the key and the table.

// Each round vertical depth, with the distance along the hole at which it was first reached.
fn depths(study: Study, axis: Axis, header: Int) -> List<Html> {
  (measured_x, vertical_x) = (depths_width / 4, depths_width * 3 / 4 - 300)
  unit = "({study.config.depth_unit.name})"
  var parts = layout.frames(depths_width, header, axis.height()) + [
    layout.heading(measured_x, header, "MD", class: "middle faint"),
    layout.subheading(measured_x, header, unit, class: "middle faint small"),
    layout.heading(vertical_x, header, "TVD"),
    layout.subheading(vertical_x, header, unit),
  ]

  for tick in axis.ticks() {
    y = axis.y(tick.depth)
    parts.push(
      rule((depths_width - if tick.is_major { 700 } else { 300 }, y), (depths_width, y), "frame")
    )
    if not tick.is_major { continue }

    // The end labels stay inside the frame.
    baseline = layout.baseline_at(y).clamp(1200, axis.height() - 400)
    parts.push(
      label(vertical_x, baseline, "middle strong", tick.depth.text().without_trailing_zeros())
    )
    if study.well.measured_at(tick.depth) is some(measured) {
      parts.push(label(measured_x, baseline, "middle faint", F64(measured).to_fixed(1)))
    }
  }

  parts
}

// The columns, side by side, and how wide and tall they are together.
fn columns(study: Study, axis: Axis, header: Int) -> (List<Html>, Int, Int) {
  var parts: List<Html> = [group(0, 0, "depths", depths(study, axis, header))]
  var x = depths_width, height = flags.height(study, axis), colors_used = 0
  if study.summary is some(summary) {
    names = ZoneColumn(summary, axis)
    parts.push(group(x, 0, "zones", names.draw(header)))
    x += names.width
    height = max(height, names.height)
  }

  tops_start = x - zone_column.bar_width
  x += gutter
  for each in study.config.tracks {
    parts.push(group(x, 0, "track", track.draw(study, each, axis, header, colors_used)))
    x += wrap.width + gutter
    colors_used += each.curves.size
  }

  parts.append(zone_column.top_lines(study.tops, axis, tops_start, x - gutter))
  parts.push(group(x, 0, "flags", flags.draw(study, axis, header)))
  (flags.bands(study, axis, x, "band") + parts, x + flags.width, height)
}

pub fn draw(study: Study) -> Text {
  header = study.config.tracks.map(each => track.header_height(study, each)).max()
    else fail Invalid { message: "a chart needs \"tracks\"" }
  samples = study.drawn()
  axis = Axis(
    samples[0].vertical,
    samples[samples.size - 1].vertical,
    study.config.depth_unit,
    study.config.depth_scale,
  )

  var y = margin + 1600, width = max(min_width, 2 * average_text_width(study.title))
  var parts: List<Html> = [label(0, y, "title", study.title)]
  y += 400
  for line in heading(study) {
    y += line_height
    parts.push(label(0, y, line.class, line.text))
    width = max(width, average_text_width(line.text))
  }

  y += line_height
  parts.push(group(0, y, "key", key(not study.tops.is_empty())))

  y += line_height + header
  (body, body_width, body_height) = columns(study, axis, header)
  parts.push(group(0, y, "columns", body))
  y += body_height + line_height
  layer_table = tables.with_even_columns(report.rows(study))
  parts.push(group(0, y, "table", layer_table.parts))
  y += layer_table.height
  if study.summary is some(summary) {
    zone_table = tables.with_fitted_columns(report.summary_rows(summary, study.config))
    parts.push(group(0, y + line_height, "summary", zone_table.parts))
    y += line_height + zone_table.height
    width = max(width, zone_table.width)
  }

  document(
    study.title,
    max(width, body_width) + 2 * margin,
    y + margin,
    group(margin, 0, "chart", parts),
  )
}

fn document(title: Str, width: Int, height: Int, content: Html) -> Text {
  (wide, tall) = (px(width.round_up(100)), px(height.round_up(100)))
  picture: Html = """
    <svg xmlns='http://www.w3.org/2000/svg' width='{wide}' height='{tall}' viewBox='0 0 {wide} {tall}'>
    <title>{title}</title>
    {style}<rect width='100%' height='100%' fill='#fff'/>
    {content}</svg>

    """
  picture.xml()
}
