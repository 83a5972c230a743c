// Draws one track. The origin is the top left corner of its grid, and its scales are above that.
import markup
import ./axis { Axis }
import ./caption { Line, inset }
import ./config { Curve, Shading, Track }
import ./curve { Trace }
import ./layout { gutter }
import ./scale { Scale }
import ./shading
import ./study { Study }
import ./svg { label, px, rule, small_text_width }
import ./wrap { Plot, width }

const line_height = 1400
const palette: List<Text> = ["#1b7f3b", "#c0272d", "#1f5fbf", "#222222", "#8a3fa0", "#b36b00"]

fn caption_of(study: Study, curve: Curve) -> List<Line> {
  caption.of_curve(curve, curve.unit else study.units[study.config.column(curve.curve)])
}

fn scale_row_height(lines: [Line]) -> Int { lines.size * line_height + 2000 }
fn shading_row_height(lines: [Text]) -> Int { lines.size * line_height + 300 }

pub fn header_height(study: Study, track: Track) -> Int {
  track.curves.sum(curve => scale_row_height(caption_of(study, curve)))
    + track.shading.sum(shade => shading_row_height(caption.of_shading(shade)))
    + 400
}

fn grid(scale: Scale, axis: Axis) -> List<Html> {
  var parts = List<Html>()
  for line in scale.grid() {
    parts.push(
      rule((line.x, 0), (line.x, axis.height()), if line.is_major { "major" } else { "minor" })
    )
  }

  for tick in axis.ticks() {
    y = axis.y(tick.depth)
    parts.push(rule((0, y), (width, y), if tick.is_major { "major" } else { "minor" }))
  }

  parts
}

// The curve's name and the ends of its scale, above a sample of its stroke.
fn scale_row(lines: [Line], scale: Scale, color: Str, top: Int) -> List<Html> {
  y = top + lines.size * line_height + 600
  var parts: List<Html> = ["<path class='on-scale' stroke='{color}' d='M0 {px(y)}H{px(width)}'/>\n"]
  for index, line in lines {
    baseline = top + layout.heading_baseline + index * line_height
    if line.name != "" {
      parts.push(label(width / 2, baseline, "middle strong", line.name))
    }

    if line.left != "" { parts.push(label(inset, baseline, "small", line.left)) }
    if line.right != "" {
      parts.push(label(width - inset, baseline, "small end", line.right))
    }
  }

  for line in scale.grid() {
    text = line.label else continue

    // A long number near an edge would run into the text of the next column.
    if small_text_width(text) / 2 > min(line.x, width - line.x) + gutter { continue }
    parts.push(label(line.x, y + 1100, "small middle faint", text))
  }

  parts
}

fn shading_row(lines: [Text], color: Str, top: Int) -> List<Html> {
  height = px(lines.size * line_height + 100)
  var parts: List<Html> = [
    "<rect class='shade' fill='{color}' y='{px(top)}' width='{px(width)}' height='{height}'/>\n",
  ]

  for index, line in lines {
    parts.push(label(width / 2, top + 1100 + index * line_height, "small middle", line))
  }

  parts
}

fn plots_of(name: Str, track: Track, traces: [Trace]) -> [Plot] {
  traces[track.find(name) else panic("the config's shading was checked")].plots
}

// A pale upright band at each of the curve's cutoffs that's on its scale.
fn cutoff_marks(study: Study, column: Size, scale: Scale, color: Str, axis: Axis) -> List<Html> {
  var parts = List<Html>()
  for cutoff in study.config.cutoffs_by_column() {
    if cutoff.column != column { continue }
    for limit in [cutoff.min, cutoff.max] {
      if limit is some(value) and scale.place(value) is :at(x) and wrap.lap_of(x) == 0 {
        parts.push("<path class='cutoff' stroke='{color}' d='M{px(x)} 0V{px(axis.height())}'/>\n")
      }
    }
  }

  parts
}

// `first_color` is the place in the palette for the track's first curve.
pub fn draw(study: Study, track: Track, axis: Axis, header: Int, first_color: Int) -> List<Html> {
  traces = track.curves.map(curve => {
    column = study.config.column(curve.curve)
    Trace(study.drawn(), study.well.rows, column, track.scale_of(curve), axis)
  })

  var parts = grid(track.scale_of(track.curves[0]), axis), curves = List<Html>(), top = -header
  for index, curve in track.curves {
    (column, scale) = (study.config.column(curve.curve), track.scale_of(curve))
    color = curve.color else palette[(first_color + index) % palette.size]
    lines = caption_of(study, curve)
    parts.append(scale_row(lines, scale, color, top))
    top += scale_row_height(lines)
    parts.append(cutoff_marks(study, column, scale, color, axis))
    curves.push(traces[index].draw(color))
  }

  for shade in track.shading {
    lines = caption.of_shading(shade)
    parts.append(shading_row(lines, shade.color, top + 200))
    top += shading_row_height(lines)
    (left, right) = (plots_of(shade.curve, track, traces), plots_of(shade.left_of, track, traces))
    parts.append(shading.draw(left, right, shade.color))
  }

  parts.append(layout.frames(width, header, axis.height()))
  parts + curves
}
