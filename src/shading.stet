// Shades the area where one curve has crossed to the left of another. The shading wraps with the
// curves, so a crossing still shows when it's off scale.
import markup
import ./svg { px }
import ./wrap { Height, Lap, Offset, Plot, Point, width }

// Where the two curves are at one height, before they're wrapped.
data Span { y: Height, left: Offset, right: Offset }

fn Span.is_crossed(self) -> Bool { @left < @right }

fn span_at(left: Plot, right: Plot) -> Span? {
  (a, b) = (try left.point, try right.point)
  Span { y: a.y, left: a.x, right: b.x }
}

spec fn is_between(span: Span, a: Span, b: Span) -> Bool {
  min(a.y, b.y) <= span.y <= max(a.y, b.y)
    and min(a.left, b.left) <= span.left <= max(a.left, b.left)
}

// Where the curves meet, between a span where they've crossed and one where they haven't.
fn meeting(crossed: Span, other: Span) -> Span {
  require crossed.is_crossed() and not other.is_crossed()
  claim result.left == result.right and is_between(result, crossed, other)

  gap = crossed.right - crossed.left
  closing = gap + other.left - other.right
  x = crossed.left + (other.left - crossed.left) * gap / closing
  Span { y: crossed.y + (other.y - crossed.y) * gap / closing, left: x, right: x }
}

// The area from `top` to `base` is within the step that ends at reading number `end`. That step
// isn't a gap, both curves are present at both of its ends, and they've crossed at one at least.
spec fn is_in_crossing(top: Span, base: Span, left: [Plot], right: [Plot], end: Int) -> Bool {
  1 <= end < min(left.size, right.size)
    and left[end].is_joined
    and span_at(left[end - 1], right[end - 1]) is some(above)
    and span_at(left[end], right[end]) is some(below)
    and (above.left < above.right or below.left < below.right)
    and is_edge(top, above, below)
    and is_edge(base, below, above)
}

// An area's edge is at the reading if the curves have crossed there, and otherwise it's a point.
spec fn is_edge(edge: Span, reading: Span, other: Span) -> Bool {
  if reading.left < reading.right {
    edge == reading
  } else {
    edge.left == edge.right and is_between(edge, reading, other)
  }
}

// Each lobe is one unbroken area between the curves, from the top down.
fn lobes(left: [Plot], right: [Plot]) -> List<List<Span>> {
  require left.size == right.size

  // Shading is only where the curves have crossed, and never over a gap or a missing reading.
  claim every lobe in result {
    every i in 1..lobe.size {
      any end in 1..left.size { is_in_crossing(lobe[i - 1], lobe[i], left, right, end) }
    }
  }

  var found = List<List<Span>>(), open_at: Int? = none
  for end in 1..left.size {
    invariant if open_at is some(at) {
      1 <= at < end
        and found.size > 0
        and found[found.size - 1].size > 0
        and span_at(left[at], right[at]) is some(span)
        and if span.left < span.right { found[found.size - 1].last() == span }
    }

    if not left[end].is_joined { continue }
    above = span_at(left[end - 1], right[end - 1]) else continue
    below = span_at(left[end], right[end]) else continue
    if not above.is_crossed() and not below.is_crossed() { continue }

    if not above.is_crossed() {
      found.push([meeting(below, above)])
    } else if open_at != end - 1 {
      found.push([above])
    }

    found[found.size - 1].push(if below.is_crossed() { below } else { meeting(above, below) })
    open_at = end
  }

  found
}

// One side of a lobe as it appears in a lap. Where it's outside that lap, it follows the edge.
fn side_in_lap(side: [Point], lap: Lap) -> List<Point> {
  var points = List<Point>()
  for index, point in side {
    if index > 0 {
      previous = side[index - 1]
      if wrap.reaches(previous, point, lap) {
        points.push(wrap.enter(previous, point, lap))
        points.push(wrap.enter(point, previous, lap))
      }
    }

    points.push(Point { x: (point.x - lap * width).clamp(0, width), y: point.y })
  }

  points.dedup()
  points
}

data Area { lap: Lap, outline: List<Point> }

fn areas(left: [Plot], right: [Plot]) -> List<Area> {
  var found = List<Area>()
  for lobe in lobes(left, right) {
    down = lobe.map(span => Point { x: span.left, y: span.y })
    up = lobe.map(span => Point { x: span.right, y: span.y }).reversed()
    leftmost = down.min_by(point => point.x) else panic("a lobe has two spans or more")
    rightmost = up.max_by(point => point.x) else panic("a lobe has two spans or more")
    for lap in wrap.lap_of(leftmost.x)..=wrap.lap_of(rightmost.x) {
      found.push(Area { lap, outline: side_in_lap(down, lap) + side_in_lap(up, lap) })
    }
  }

  found
}

pub fn draw(left: [Plot], right: [Plot], color: Str) -> List<Html> {
  areas(left, right).map(area => polygon(area, color))
}

fn polygon(area: Area, color: Str) -> Html {
  class = if area.lap == 0 { "shade" } else { "shade-wrapped" }
  points = area.outline.map(point => "{px(point.x)},{px(point.y)}").join(" ")
  "<polygon class='{class}' fill='{color}' points='{points}'/>\n"
}
