// Shades the area where one curve has crossed to the left of another. The shading wraps with the
// curves, so a crossing still shows when it's off scale.
import markup
import ./svg { px }
import ./wrap { Height, Lap, Offset, Plot, Point, width }

// Where the two curves are at one height, before they're wrapped.
data Span { y: Height, left: Offset, right: Offset }

fn Span.is_crossed(self) -> Bool { @left < @right }

fn span_at(left: Plot, right: Plot) -> Span? {
  (a, b) = (try left.point, try right.point)
  Span { y: a.y, left: a.x, right: b.x }
}

// Where the curves meet, between a span where they've crossed and one where they haven't.
fn meeting(crossed: Span, other: Span) -> Span {
  gap = crossed.right - crossed.left
  closing = gap + other.left - other.right
  x = crossed.left + (other.left - crossed.left) * gap / closing
  Span { y: crossed.y + (other.y - crossed.y) * gap / closing, left: x, right: x }
}

// Each lobe is one unbroken area between the curves, from the top down.
fn lobes(left: [Plot], right: [Plot]) -> List<List<Span>> {
  require left.size == right.size

  var found = List<List<Span>>(), open_at: Int? = none
  for end in 1..left.size {
    if not left[end].is_joined { continue }
    above = span_at(left[end - 1], right[end - 1]) else continue
    below = span_at(left[end], right[end]) else continue
    if not above.is_crossed() and not below.is_crossed() { continue }

    if not above.is_crossed() {
      found.push([meeting(below, above)])
    } else if open_at != end - 1 {
      found.push([above])
    }

    found[found.size - 1].push(if below.is_crossed() { below } else { meeting(above, below) })
    open_at = end
  }

  found
}

// One side of a lobe as it appears in a lap. Where it's outside that lap, it follows the edge.
fn side_in_lap(side: [Point], lap: Lap) -> List<Point> {
  var points = List<Point>()
  for index, point in side {
    if index > 0 {
      previous = side[index - 1]
      if wrap.reaches(previous, point, lap) {
        points.push(wrap.enter(previous, point, lap))
        points.push(wrap.enter(point, previous, lap))
      }
    }

    points.push(Point { x: (point.x - lap * width).clamp(0, width), y: point.y })
  }

  points.dedup()
  points
}

data Area { lap: Lap, outline: List<Point> }

fn areas(left: [Plot], right: [Plot]) -> List<Area> {
  var found = List<Area>()
  for lobe in lobes(left, right) {
    down = lobe.map(span => Point { x: span.left, y: span.y })
    up = lobe.map(span => Point { x: span.right, y: span.y }).reversed()
    leftmost = down.min_by(point => point.x) else panic("a lobe has two spans or more")
    rightmost = up.max_by(point => point.x) else panic("a lobe has two spans or more")
    for lap in wrap.lap_of(leftmost.x)..=wrap.lap_of(rightmost.x) {
      found.push(Area { lap, outline: side_in_lap(down, lap) + side_in_lap(up, lap) })
    }
  }

  found
}

pub fn draw(left: [Plot], right: [Plot], color: Str) -> List<Html> {
  areas(left, right).map(area => polygon(area, color))
}

fn polygon(area: Area, color: Str) -> Html {
  class = if area.lap == 0 { "shade" } else { "shade-wrapped" }
  points = area.outline.map(point => "{px(point.x)},{px(point.y)}").join(" ")
  "<polygon class='{class}' fill='{color}' points='{points}'/>\n"
}
