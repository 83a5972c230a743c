const step = 100_000

fn plots(xs: [Offset?]) -> List<Plot> {
  List.filled_by(xs.size, index => Plot {
    point: xs[index].map(x => Point { x, y: index * step }),
    is_joined: index > 0,
  })
}

test "the shading starts where the curves cross" {
  expect draw(plots([300, 100]), plots([100, 300]), "gold").map(shape => Text(shape.text()))
    == ["<polygon class='shade' fill='gold' points='2,500 1,1000 3,1000 2,500'/>\n"]
}

test "curves that only touch, or have a gap between their readings, aren't shaded" {
  expect areas(plots([5, 5, 9]), plots([5, 5, 1])) == []
  var apart = plots([1, 1])
  apart[1].is_joined = false
  expect areas(apart, plots([9, 9])) == []
}

// Counts the sides that a ray to the left passes through.
fn encloses(outline: [Point], x: F64, y: F64) -> Bool {
  var is_inside = false
  for index, a in outline {
    b = outline[(index + 1) % outline.size]
    if (F64(a.y) < y) == (F64(b.y) < y) { continue }
    if F64(a.x) + F64(b.x - a.x) * (y - F64(a.y)) / F64(b.y - a.y) < x { is_inside = not is_inside }
  }

  is_inside
}

// Quarters of the track's width, from a lap to its left to two laps to its right.
type Quarter = Int where -4 <= it <= 12
type Pairs = List<(Quarter?, Quarter?)> where it.size <= 8

fn between(above: Quarter?, below: Quarter?, part: F64) -> F64? {
  (F64(try above) * (1.0 - part) + F64(try below) * part) * F64(width / 4)
}

test "a spot is shaded just if it's right of the one curve and left of the other" (pairs: Pairs) {
  left = plots(pairs.map(pair => pair.0.map(quarter => Offset(quarter * width / 4))))
  right = plots(pairs.map(pair => pair.1.map(quarter => Offset(quarter * width / 4))))
  shaded = areas(left, right)
  expect shaded.all(area => area.outline.all(point => 0 <= point.x <= width))
  for end in 1..pairs.size {
    for part in [0.1, 0.5, 0.9] {
      low = between(pairs[end - 1].0, pairs[end].0, part)
      high = between(pairs[end - 1].1, pairs[end].1, part)
      y = (F64(end - 1) + part) * F64(step) + 0.01
      for spot in -2 * width + 275..4 * width by 2750 {
        lap = spot.floor_div(width)
        covers = shaded.count(
          area => area.lap == lap and encloses(area.outline, F64(spot - lap * width), y)
        )
        is_crossed = low is some(a) and high is some(b) and a < F64(spot) < b
        expect covers == if is_crossed { 1 } else { 0 }
      }
    }
  }
}
