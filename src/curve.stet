// Draws one curve, with the track's top left corner as the origin.
import markup
import ./axis { Axis }
import ./readings { Row }
import ./scale { Place, Scale, Side }
import ./svg { Pen, px }
import ./well { Sample }
import ./wrap { Height, Lap, Plot, Point, width }

// A curve's readings, placed in its track. `beyond` has those that are too far off scale to wrap.
pub data Trace { plots: List<Plot>, beyond: List<(Side, Height)> }

pub fn Trace.new(samples: [Sample], rows: [Row], column: Size, scale: Scale, axis: Axis) -> Trace {
  claim result.plots.size == samples.size

  // A curve breaks wherever the readings do.
  claim every i in 0..samples.size { result.plots[i].is_joined == samples[i].is_joined }

  // There's a point just for a value that's present and can be placed, at its own sample's depth.
  claim every i in 0..samples.size {
    if rows[samples[i].row].values[column] is some(value) and scale.place(value) is :at(x) {
      result.plots[i].point is some(point)
        and point.x == x
        and point.y == axis.y(samples[i].vertical)
    } else {
      result.plots[i].point is none
    }
  }

  var trace = Trace { plots: [], beyond: [] }
  for sample in samples {
    y = axis.y(sample.vertical)
    var point: Point? = none
    if rows[sample.row].values[column] is some(value) {
      match scale.place(value) {
        :at(x) => point = Point { x, y }
        :beyond(side) => trace.beyond.push((side, y))
      }
    }

    trace.plots.push(Plot { point, is_joined: sample.is_joined })
  }

  trace
}

// The style sheet has a stroke for each of these classes.
table stroke_class(lap: Lap) -> Str {
  0       => "on-scale"
  -1 or 1 => "wrapped"
  else    => "wrapped-again"
}

claim every lap: Lap { (stroke_class(lap) == "on-scale") == (lap == 0) }

fn lines(plots: [Plot], color: Str) -> List<Html> {
  var pens = Map<Lap, Pen>()
  for stroke in wrap.strokes(plots) {
    pens.get_or_insert(stroke.lap, Pen()).line(stroke.from, stroke.to)
  }

  var paths = List<Html>()
  for lap, pen in pens {
    paths.push("<path class='{stroke_class(lap)}' stroke='{color}' d='{pen.path}'/>\n")
  }

  paths
}

fn is_line_to(plots: [Plot], end: Int) -> Bool {
  1 <= end < plots.size
    and plots[end].is_joined
    and plots[end - 1].point is not none
    and plots[end].point is not none
}

// A reading that no line reaches is a dot, which is hollow if it has wrapped.
fn dots(plots: [Plot], color: Str) -> List<Html> {
  var circles = List<Html>()
  for index, plot in plots {
    point = plot.point else continue
    if is_line_to(plots, index) or is_line_to(plots, index + 1) { continue }
    lap = wrap.lap_of(point.x)
    (x, fill) = (point.x - lap * width, if lap == 0 { color } else { "none" })
    circles.push(
      "<circle cx='{px(x)}' cy='{px(point.y)}' r='1.6' stroke='{color}' fill='{fill}'/>\n"
    )
  }

  circles
}

const arrow_height = 600

// The arrows sit just outside the track. One that would cover its neighbor is left out.
fn arrows(beyond: [(Side, Height)], color: Str) -> List<Html> {
  var shapes = List<Html>(), latest = Map<Side, Height>()
  for (side, y) in beyond {
    if latest.get(side) is some(above) and y - above < arrow_height / 2 { continue }
    latest[side] = y
    (edge, reach) = if side == :left { (0, -5) } else { (width, 5) }
    shapes.push(
      "<path class='beyond' fill='{color}' d='M{px(edge)} {px(y - arrow_height / 2)}l{reach} 3l{-reach} 3z'/>\n"
    )
  }

  shapes
}

pub fn Trace.draw(self, color: Str) -> Html {
  "<g class='curve'>\n{lines(@plots, color)}{dots(@plots, color)}{arrows(@beyond, color)}</g>\n"
}
