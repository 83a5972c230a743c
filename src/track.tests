// These tests find a value on the page as a reader would, by the track's header and the TVD labels.
import ./made_up { MadeUp }
import ./picture { Picture, Shape, Spot, is_near }
import ./teams

pub fn sample_page() -> Picture {
  picture.draw("~C\nDEPT.M :\nRT.OHMM :\nNPHI.DEC :\nGR.API :\n~A\n1 1 1 1", "0,0", teams.detailed)
}

fn is_upright_at(shapes: [Shape], xs: [F64]) -> Bool {
  lines = shapes.map(shape => shape.line()).filter(((top, base)) => top.x == base.x)
  lines.size == xs.size and xs.all(x => lines.any(((top, _)) => is_near(top.x, x)))
}

test "each cutoff that's on scale is marked where its curve's header puts it" {
  page = sample_page()
  cases: List<(Text, List<F64>)> = [
    ("GR (API)", [60.0]),
    ("NPHI (v/v)", [0.1, 0.3]),
    ("RT (OHMM)", [10.0]),
  ]
  for (name, limits) in cases {
    legend = page.legend(name)
    marks =
      page.find(legend.track, "cutoff").filter(mark => mark.attribute("stroke") == legend.color)
    expect is_upright_at(marks, limits.map(limit => legend.x(limit)))
    height = page.body(legend.track).size("height")
    expect marks.map(mark => mark.line()).all(((top, base)) => is_near(base.y - top.y, height))
  }

  expect page.source.contains(
    ">Cutoffs: GR ≤ 60, gr ≥ -5, 0.1 ≤ NPHI ≤ 0.3, 10 ≤ RT ≤ 5000, thickness ≥ 0.00 m<"
  )
}

test "a linear grid is in tenths of the scale" {
  page = sample_page()
  legend = page.legend("GR (API)")
  expect is_upright_at(page.find("track 1", "major"), [legend.x(75.0)])
  expect is_upright_at(
    page.find("track 1", "minor"),
    [15.0, 30.0, 45.0, 60.0, 90.0, 105.0, 120.0, 135.0].map(value => legend.x(value)),
  )
}

test "a log grid has its lines and labels at the decades" {
  page = sample_page()
  legend = page.legend("RT (OHMM)")
  labels = page.find("track 2", "small middle faint")
  expect labels.map(label => label.text()) == ["1", "10", "100", "1000"]
  expect labels.all(label => is_near(label.spot().x, legend.x(label.number())))
  expect is_upright_at(page.find("track 2", "major"), labels.map(label => label.spot().x))
}

test "a track's grid follows its first curve" {
  two_scales = teams.detailed.replace(
    `"right": 2000}`,
    `"right": 2000}, {"curve": "RXO", "left": 1, "right": 50}`,
  )
  page = picture.draw("MD,RT,RXO,NPHI,GR\n1,1,1,1,1", "0,0", two_scales)
  legend = page.legend("RT")
  expect is_upright_at(
    page.find("track 2", "major"),
    [1.0, 10.0, 100.0, 1000.0].map(value => legend.x(value)),
  )
}

fn along(line: (Spot, Spot), part: F64) -> Spot {
  (a, b) = line
  Spot { x: a.x + (b.x - a.x) * part, y: a.y + (b.y - a.y) * part }
}

fn touches(line: (Spot, Spot), spot: Spot) -> Bool {
  (a, b) = line
  (across, down) = (b.x - a.x, b.y - a.y)
  square = max(across * across + down * down, 1e-12)
  nearest =
    along(line, (((spot.x - a.x) * across + (spot.y - a.y) * down) / square).clamp(0.0, 1.0))
  is_near((nearest.x - spot.x).hypot(nearest.y - spot.y), 0.0)
}

// Where each of a curve's readings belongs, before it's wrapped.
fn spots_of(well: MadeUp, page: Picture, name: Str) -> List<Spot?> {
  (legend, ruler) = (page.legend(name), page.ruler())
  List.filled_by(well.readings.size, at => {
    well.value(name, at).map(value => Spot { x: legend.x(value), y: ruler.y(well.vertical(at)) })
  })
}

// The line from the reading before `end`, if there should be one.
fn line_to(well: MadeUp, spots: [Spot?], end: Int) -> (Spot, Spot)? {
  if not well.is_joined(end) { return none }
  (try spots[end - 1], try spots[end])
}

// How many widths of the track a stroke may have been moved by.
table Stroke    | class: Text     | laps: List<F64> {
  on_scale      | "on-scale"      | [0.0]
  wrapped       | "wrapped"       | [-1.0, 1.0]
  wrapped_again | "wrapped-again" | [-3.0, -2.0, 2.0, 3.0]
}

type Name = gr | nphi | rt

test "a curve is drawn just where its readings run, by its header and the TVD labels" (
  well: MadeUp,
  which: Name,
) {
  (page, name) = (well.chart(), which.name.upper_ascii())
  (legend, spots) = (page.legend(name), spots_of(well, page, name))
  true_lines = List.filled_by(spots.size, end => line_to(well, spots, end)).filter_map(line => line)
  top = page.body(legend.track).spot().y

  // Each drawn line, put back in the lap where it's part of a true one.
  var unwrapped = List<(Spot, Spot)>()
  for stroke in Stroke.all {
    paths =
      page.find(legend.track, stroke.class).filter(path => path.attribute("stroke") == legend.color)
    for (from, to) in paths.flat_map(path => path.lines()).filter(((from, _)) => from.y >= top) {
      expect [from.x, to.x].all(x => legend.edge <= x <= legend.edge + legend.span)
      fits = stroke.laps
        .map(
          lap => (
            Spot { ..from, x: from.x + lap * legend.span },
            Spot { ..to, x: to.x + lap * legend.span },
          )
        )
        .filter(((a, b)) => true_lines.any(line => touches(line, a) and touches(line, b)))
      expect not fits.is_empty()
      unwrapped.extend(fits)
    }
  }

  for line in true_lines {
    for part in [0.0, 0.2, 0.4, 0.6, 0.8, 1.0] {
      expect unwrapped.any(drawn => touches(drawn, along(line, part)))
    }
  }

  dots = page.find(legend.track, "").filter(shape => shape.attribute("stroke") == legend.color)
  expect dots.size == List.filled_by(spots.size, at => at).count(at => {
    spots[at] is not none
      and line_to(well, spots, at) is none
      and line_to(well, spots, at + 1) is none
  })
}

fn x_at(line: (Spot, Spot), y: F64) -> F64 { along(line, (y - line.0.y) / (line.1.y - line.0.y)).x }

const laps = [-3.0, -2.0, -1.0, 0.0, 1.0, 2.0, 3.0]

// Counts the sides that a ray to the left passes through.
fn covers(polygon: Shape, spot: Spot) -> Bool {
  corners = polygon.corners()
  sides = List.filled_by(corners.size, at => (corners[at], corners[(at + 1) % corners.size]))
  crossings = sides.count(((a, b)) => {
    (a.y < spot.y) != (b.y < spot.y) and x_at((a, b), spot.y) < spot.x
  })

  crossings % 2 == 1
}

test "shading is just between curves that have crossed, and never over a gap" (well: MadeUp) {
  page = well.chart()
  (legend, ruler) = (page.legend("GR"), page.ruler())
  (gamma, porosity) = (spots_of(well, page, "GR"), spots_of(well, page, "NPHI"))
  polygons = page.shapes.filter(shape => shape.source.starts_with("<polygon"))
  for end in 1..well.readings.size {
    y = ruler.y((well.vertical(end - 1) + well.vertical(end)) / 2.0)
    (left, right) = (line_to(well, gamma, end), line_to(well, porosity, end))

    for fortieth in 1..40 by 6 {
      spot = Spot { x: legend.edge + legend.span * F64(fortieth) / 40.0, y }
      var expected = List<Text>(), is_on_curve = false
      for lap in laps {
        (some(a), some(b)) = (left, right) else break
        unwrapped = Spot { x: spot.x + lap * legend.span, y }
        if touches(a, unwrapped) or touches(b, unwrapped) { is_on_curve = true }
        if x_at(a, y) < unwrapped.x < x_at(b, y) {
          expected.push(if lap == 0.0 { "shade" } else { "shade-wrapped" })
        }
      }

      if is_on_curve { continue }  // Rounding could put it on either side.
      expect polygons.filter(polygon => covers(polygon, spot)).map(polygon => polygon.class())
        == expected
    }
  }
}
