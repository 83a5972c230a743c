// The text in a track's header, as it's read back from the chart.
import ./picture { Picture, Shape }
import ./teams
import ./track { sample_page }

test "a header gives each curve's unit, color and the ends of its scale" {
  page = sample_page()
  legends = ["NPHI (v/v)", "GR (API)", "RT (OHMM)"].map(name => page.legend(name))
  expect legends.map(legend => (legend.track, legend.left, legend.right))
    == [("track 1", 0.45, -0.15), ("track 1", 0.0, 150.0), ("track 2", 0.2, 2000.0)]
  expect legends[0].color == "#123456"
  expect Set.of(legends.map(legend => legend.color)).size == 3
}

test "a header says which crossing is shaded, and in what color" {
  page = sample_page()
  expect page.texts("track 1", "small middle") == ["GR left of NPHI"]
  expect page.find("track 1", "shade").map(swatch => swatch.attribute("fill")) == ["#abcdef"]
}

const long_names = """
  \{"cutoffs": [\{"curve": "Neutron Porosity", "min": 0.1}], "tracks": [
    \{"curves": [\{"curve": "Neutron Porosity", "left": 0.45, "right": -0.15, "unit": "decimal fraction"}]},
    \{"scale": "log", "curves": [
      \{"curve": "ACOUSTIC_IMPEDANCE", "left": 4000, "right": 14000, "unit": "kPa.s/m"},
      \{"curve": "RT", "left": 0.2, "right": 2000}
    ]}
  ]}
  """

// A track's names and the ends of its scales, a line at a time.
fn header_lines(page: Picture, track: Str) -> List<Text> {
  ["small", "middle strong", "small end"]
    .flat_map(class => page.find(track, class))
    .sorted_by(label => label.spot().y)
    .group_by(label => label.attribute("y"))
    .values()
    .map(line => line.map(label => label.text()).join(" | "))
}

test "a long name and unit go above the ends of their scale, and a short one between them" {
  log = "MD,Neutron Porosity,ACOUSTIC_IMPEDANCE,RT\n100,0.2,6000,20\n101,0.3,7000,30\n"
  page = picture.draw(log, "0,0\n500,0", long_names)
  expect header_lines(page, "track 1") == ["Neutron Porosity", "(decimal fraction)", "0.45 | -0.15"]
  expect header_lines(page, "track 2")
    == ["ACOUSTIC_IMPEDANCE", "(kPa.s/m)", "4000 | 14000", "0.2 | RT | 2000"]
}

test "a decade has no label if that would reach the next column" {
  (right, labels) = each(("1100", "1 10 100 1000"), ("1100000", "1 10 100 1000 10000 100000"))
  page = picture.draw("MD,RT,NPHI,GR\n1,1,1,1", "0,0", teams.detailed.replace("2000", right))
  expect page.texts("track 2", "small middle faint").join(" ") == labels
}

// The rest are generated headers, with names and numbers of any length. Each label is given the box
// that it has in the chart's first font, DejaVu Sans, by that font's own widths.

// A width is in ems, for bold. No character is wider in the regular weight.
table Glyph | character: Char | ems: F64 {
  narrow    | 'i'             | 0.343
  usual     | 'n'             | 0.712
  capital   | 'O'             | 0.85
  widest    | 'W'             | 1.103
  space     | ' '             | 0.348
  low_line  | '_'             | 0.5
  cyrillic  | 'Щ'             | 1.326
  per_mille | '‰'             | 1.44
  chinese   | '層'            | 1.0
}

fn ems(character: Char) -> F64 {
  if Glyph.all.first_where(glyph => glyph.character == character) is some(known) {
    return known.ems
  }

  match character {
    '0'..='9' => 0.696
    '.' | '-' | '(' | ')' => 0.457
    'a'..='z' => 0.716
    else => 0.85
  }
}

table End | value: F64 {
  one     | 1.0
  usual   | 0.45
  large   | 14_000.0
  million | 1_000_001.0
  huge    | 1.0000000000000002e20
  vast    | 1.2345678901234567e300
  third   | 0.3333333333333333
  tiny    | 0.0000009876543210987654
  longest | 0.0000012345678901234567
}

type Repeats = Int where 1 <= it <= 24
type Words = List<(Glyph, Repeats)> where it.size <= 4

data MadeUpCurve { name: Words, unit: Words, left: End, right: End }
type MadeUpCurves = List<MadeUpCurve> where 1 <= it.size <= 3
data MadeUpTrack { curves: MadeUpCurves, is_log: Bool, is_negative: Bool, is_shaded: Bool }
type MadeUpTracks = List<MadeUpTrack> where 1 <= it.size <= 3

fn spelled(words: Words) -> Text {
  words.map(((glyph, repeats)) => "{glyph.character}".repeat(repeats)).join("")
}

// The digit at the end of a name sets it apart from the others in its track.
fn MadeUpTrack.name(self, at: Int) -> Text { "{spelled(@curves[at].name).trim()}{at}" }

fn MadeUpTrack.ends(self, at: Int) -> (F64, F64) {
  curve = @curves[at]
  sign = if @is_negative and not @is_log { -1.0 } else { 1.0 }
  (
    sign * curve.left.value,
    sign * curve.right.value * if curve.left == curve.right { 2.0 } else { 1.0 },
  )
}

fn MadeUpTrack.has_shading(self) -> Bool { @is_shaded and @curves.size >= 2 }

fn MadeUpTrack.json(self) -> Text {
  curves = List.filled_by(@curves.size, at => {
    (left, right) = @ends(at)
    unit = spelled(@curves[at].unit)
    "\{\"curve\": \"{@name(at)}\", \"unit\": \"{unit}\", \"left\": {left}, \"right\": {right}}"
  })

  var settings = "\"curves\": [{curves.join(",")}]"
  if @is_log { settings.add(`, "scale": "log"`) }
  if @has_shading() {
    settings.add(", \"shading\": [\{\"curve\": \"{@name(0)}\", \"left_of\": \"{@name(1)}\"}]")
  }

  "\{{settings}}"
}

fn chart_with(tracks: MadeUpTracks) -> Picture {
  names = Set.of(tracks.flat_map(track => List.filled_by(track.curves.size, at => track.name(at))))
  log = "MD,{names.keys().join(",")}\n1{",".repeat(names.size)}"
  listed = tracks.map(track => track.json()).join(",")
  picture.draw(log, "0,0", "\{\"cutoffs\": [\{\"curve\": \"MD\"}], \"tracks\": [{listed}]}")
}

data Area { left: F64, right: F64, top: F64, bottom: F64 }

fn area_of(label: Shape) -> Area {
  (class, spot) = (label.class(), label.spot())
  size = if class.contains("small") { 9.0 } else { 11.0 }
  wide = label.text().char_list().sum(character => ems(character)) * size
  part = if class.contains("middle") { 0.5 } else if class.contains("end") { 1.0 } else { 0.0 }
  left = spot.x - wide * part
  Area { left, right: left + wide, top: spot.y - 0.93 * size, bottom: spot.y + 0.24 * size }
}

fn Area.overlaps(self, other: Area) -> Bool {
  @left < other.right and other.left < @right and @top < other.bottom and other.top < @bottom
}

fn Area.holds(self, other: Area) -> Bool {
  @left <= other.left and other.right <= @right and @top <= other.top and other.bottom <= @bottom
}

fn header_of(page: Picture, track: Str) -> Area {
  frame = page.find(track, "frame").min_by(each => each.spot().y) else panic("there's no frame")
  (left, top) = (frame.spot().x, frame.spot().y)
  Area { left, right: left + frame.size("width"), top, bottom: top + frame.size("height") }
}

const decade = "small middle faint"

test "each name, unit and scale end is inside its track's header, and clear of all other text" (
  tracks: MadeUpTracks,
) {
  page = chart_with(tracks)
  labels = page.shapes.filter(shape => shape.source.starts_with("<text"))
  areas = labels.map(label => area_of(label))
  for at, label in labels {
    if not label.column.starts_with("track") or label.class() == decade { continue }
    expect header_of(page, label.column).holds(areas[at])
    expect areas.count(other => other.overlaps(areas[at])) == 1
  }
}

// What some labels say from the top down, with no spaces, since a line may end at one.
fn wording(labels: [Shape]) -> Text {
  labels.sorted_by(label => label.spot().y).map(label => label.text()).join("").replace(" ", "")
}

test "each name, unit and scale end is whole, and above its own curve's stroke" (
  tracks: MadeUpTracks,
) {
  page = chart_with(tracks)
  for index, track in tracks {
    column = "track {index + 1}"
    var above = header_of(page, column).top
    for at, curve in track.curves {
      stroke = page.find(column, "on-scale")[at].line().0.y
      [name, left, right] = ["middle strong", "small", "small end"].map(class => {
        wording(page.find(column, class).filter(label => above < label.spot().y < stroke))
      }) else panic("there are three")

      unit = if curve.unit.is_empty() { "" } else { "({spelled(curve.unit)})" }
      expect name == "{track.name(at)}{unit}".replace(" ", "")
      expect (left.to_float(), right.to_float()) == (track.ends(at).0, track.ends(at).1)
      above = stroke
    }

    if track.has_shading() {
      expect wording(page.find(column, "small middle"))
        == "{track.name(0)} left of {track.name(1)}".replace(" ", "")
    }
  }
}
