// Draws one track. The origin is the top left corner of its grid, and its scales are above that.
import markup
import ./axis { Axis }
import ./config { Curve, Shading, Track }
import ./curve { Trace }
import ./scale { Scale }
import ./shading
import ./study { Study }
import ./svg { label, px, rectangle, rule }
import ./wrap { Plot, width }

const row_height = 3400
const shading_row_height = 1700
const palette: List<Text> = ["#1b7f3b", "#c0272d", "#1f5fbf", "#222222", "#8a3fa0", "#b36b00"]

pub fn header_height(track: Track) -> Int {
  track.curves.size * row_height + track.shading.size * shading_row_height + 400
}

fn grid(scale: Scale, axis: Axis) -> List<Html> {
  var parts = List<Html>()
  for line in scale.grid() {
    parts.push(
      rule((line.x, 0), (line.x, axis.height()), if line.is_major { "major" } else { "minor" })
    )
  }

  for tick in axis.ticks() {
    y = axis.y(tick.depth)
    parts.push(rule((0, y), (width, y), if tick.is_major { "major" } else { "minor" }))
  }

  parts
}

// The curve's name and the ends of its scale, above a sample of its stroke at height y.
fn scale_row(study: Study, curve: Curve, scale: Scale, color: Str, y: Int) -> List<Html> {
  unit = curve.unit else study.units[study.config.column(curve.curve)]
  name = if unit.is_empty() { curve.curve } else { "{curve.curve} ({unit})" }
  var parts: List<Html> = [
    "<path class='on-scale' stroke='{color}' d='M0 {px(y)}H{px(width)}'/>\n",
    label(width / 2, y - 500, "middle strong", name),
    label(300, y - 500, "small", "{curve.left}"),
    label(width - 300, y - 500, "small end", "{curve.right}"),
  ]

  for line in scale.grid() {
    text = line.label else continue
    parts.push(label(line.x, y + 1100, "small middle faint", text))
  }

  parts
}

fn shading_row(shade: Shading, top: Int) -> List<Html> {
  [
    "<rect class='shade' fill='{shade.color}' y='{px(top)}' width='{px(width)}' height='15'/>\n",
    label(width / 2, top + 1100, "small middle", "{shade.curve} left of {shade.left_of}"),
  ]
}

fn plots_of(name: Str, track: Track, traces: [Trace]) -> [Plot] {
  traces[track.find(name) else panic("the config's shading was checked")].plots
}

// A pale upright band at each of the curve's cutoffs that's on its scale.
fn cutoff_marks(study: Study, column: Size, scale: Scale, color: Str, axis: Axis) -> List<Html> {
  var parts = List<Html>()
  for cutoff in study.config.cutoffs_by_column() {
    if cutoff.column != column { continue }
    for limit in [cutoff.min, cutoff.max] {
      if limit is some(value) and scale.place(value) is :at(x) and wrap.lap_of(x) == 0 {
        parts.push("<path class='cutoff' stroke='{color}' d='M{px(x)} 0V{px(axis.height())}'/>\n")
      }
    }
  }

  parts
}

// `first_color` is the place in the palette for the track's first curve.
pub fn draw(study: Study, track: Track, axis: Axis, header: Int, first_color: Int) -> List<Html> {
  traces = track.curves.map(curve => {
    column = study.config.column(curve.curve)
    Trace(study.drawn(), study.well.rows, column, track.scale_of(curve), axis)
  })

  var parts = grid(track.scale_of(track.curves[0]), axis), curves = List<Html>()
  for index, curve in track.curves {
    (column, scale) = (study.config.column(curve.curve), track.scale_of(curve))
    color = curve.color else palette[(first_color + index) % palette.size]
    parts.append(scale_row(study, curve, scale, color, 2000 + index * row_height - header))
    parts.append(cutoff_marks(study, column, scale, color, axis))
    curves.push(traces[index].draw(color))
  }

  for index, shade in track.shading {
    parts.append(
      shading_row(shade, track.curves.size * row_height + index * shading_row_height + 200 - header)
    )
    (left, right) = (plots_of(shade.curve, track, traces), plots_of(shade.left_of, track, traces))
    parts.append(shading.draw(left, right, shade.color))
  }

  parts.push(rectangle(0, -header, width, header, "frame"))
  parts.push(rectangle(0, 0, width, axis.height(), "frame"))
  parts + curves
}
