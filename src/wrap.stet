// Cuts a curve into strokes that stay inside its track.
//
// Think of the track's scale as carrying on to both sides, in laps of one track's width. Lap 0 is
// the scale itself, and lap 1 is the next stretch to its right. A curve is a plain line on that
// long scale. It's cut wherever it enters another lap, and each piece is moved onto the track.
//
// Positions are whole hundredths of a pixel, so that the geometry is exact.

pub const width = 22_000
pub const max_wraps = 9
pub const max_height = 1_000_000_000

pub type Lap = Int where -max_wraps <= it <= max_wraps
pub type Offset = Int where -max_wraps * width <= it <= (max_wraps + 1) * width
pub type Height = Int where 0 <= it <= max_height
pub data Point { x: Offset, y: Height }

// One reading of a curve. It has no point if it's missing, or too far off scale to draw.
pub data Plot { point: Point?, is_joined: Bool }

// A piece of the line that ends at plot number `end`. Its x is from the track's left edge.
pub data Stroke { end: Size, lap: Lap, from: Point, to: Point }

// A value that's exactly on either end of the scale doesn't wrap.
pub fn lap_of(x: Offset) -> Lap {
  claim (result == 0) == (0 <= x <= width)
  claim 0 <= x - result * width <= width

  if x > 0 { (x - 1) / width } else { x.floor_div(width) }
}

// Put back in its lap, the point lies between a and b, and is less than one unit above or below
// the straight line that joins them.
spec fn is_on_line(point: Point, lap: Int, a: Point, b: Point) -> Bool {
  x = point.x + lap * width
  error = (point.y - a.y) * (b.x - a.x) - (x - a.x) * (b.y - a.y)
  0 <= point.x <= width
    and min(a.x, b.x) <= x <= max(a.x, b.x)
    and min(a.y, b.y) <= point.y <= max(a.y, b.y)
    and (a.x == b.x or error.abs() < (b.x - a.x).abs())
}

pub fn reaches(a: Point, b: Point, lap: Lap) -> Bool {
  min(a.x, b.x) <= (lap + 1) * width and lap * width <= max(a.x, b.x)
}

// The point of the line from `near` to `far` that's in the lap and closest to `near`, moved onto
// the track.
pub fn enter(near: Point, far: Point, lap: Lap) -> Point {
  require reaches(near, far, lap)
  claim is_on_line(result, lap, near, far) and is_on_line(result, lap, far, near)
  claim result.x == (near.x - lap * width).clamp(0, width)
  claim if result.x + lap * width == near.x { result.y == near.y }

  x = near.x.clamp(lap * width, (lap + 1) * width)
  if x == near.x { return Point { x: x - lap * width, y: near.y } }
  drop = ((far.y - near.y) * (x - near.x).abs()).floor_div((far.x - near.x).abs())
  Point { x: x - lap * width, y: near.y + drop }
}

spec fn is_true_to(stroke: Stroke, plots: [Plot]) -> Bool {
  1 <= stroke.end < plots.size
    and plots[stroke.end].is_joined
    and plots[stroke.end - 1].point is some(a)
    and plots[stroke.end].point is some(b)
    and is_on_line(stroke.from, stroke.lap, a, b)
    and is_on_line(stroke.to, stroke.lap, a, b)
    and stroke.from.x == (a.x - stroke.lap * width).clamp(0, width)
    and stroke.to.x == (b.x - stroke.lap * width).clamp(0, width)
    and (if stroke.from.x + stroke.lap * width == a.x { stroke.from.y == a.y })
    and (if stroke.to.x + stroke.lap * width == b.x { stroke.to.y == b.y })
    and (if 0 <= a.x <= width and 0 <= b.x <= width { stroke.lap == 0 })
}

pub fn strokes(plots: [Plot]) -> List<Stroke> {
  // No line is false: each stroke is inside the track, and is part of the line between two
  // neighboring readings that are both present.
  claim every stroke in result { is_true_to(stroke, plots) }

  // Nothing is dropped: between two such readings, there's a stroke in each lap from one to the
  // other.
  claim every end in 1..plots.size {
    if plots[end].is_joined and plots[end - 1].point is some(a) and plots[end].point is some(b) {
      every lap in lap_of(min(a.x, b.x))..lap_of(max(a.x, b.x)) + 1 {
        any stroke in result { stroke.end == end and stroke.lap == lap }
      }
    }
  }

  var found = List<Stroke>()
  for end in 1..plots.size {
    if not plots[end].is_joined { continue }
    a = plots[end - 1].point else continue
    b = plots[end].point else continue
    for lap in lap_of(min(a.x, b.x))..lap_of(max(a.x, b.x)) + 1 {
      found.push(Stroke { end, lap, from: enter(a, b, lap), to: enter(b, a, lap) })
    }
  }

  found
}
