// Generated track headers, with names and numbers of any length. Each label is given the box that
// it has in the chart's first font, DejaVu Sans, by that font's own widths.
import ./picture { Picture, Shape }

// A width is in ems, for bold. No character is wider in the regular weight.
table Glyph | character: Char | ems: F64 {
  narrow    | 'i'             | 0.343
  usual     | 'n'             | 0.712
  capital   | 'O'             | 0.85
  widest    | 'W'             | 1.103
  space     | ' '             | 0.348
  low_line  | '_'             | 0.5
  cyrillic  | 'Щ'             | 1.326
  per_mille | '‰'             | 1.44
  chinese   | '層'            | 1.0
}

fn ems(character: Char) -> F64 {
  if Glyph.all.first_where(glyph => glyph.character == character) is some(known) {
    return known.ems
  }

  match character {
    '0'..='9' => 0.696
    '.' | '-' | '(' | ')' => 0.457
    'a'..='z' => 0.716
    else => 0.85
  }
}

table End | value: F64 {
  one     | 1.0
  usual   | 0.45
  large   | 14_000.0
  million | 1_000_001.0
  huge    | 1.0000000000000002e20
  vast    | 1.2345678901234567e300
  third   | 0.3333333333333333
  tiny    | 0.0000009876543210987654
  longest | 0.0000012345678901234567
}

type Repeats = Int where 1 <= it <= 24
type Words = List<(Glyph, Repeats)> where it.size <= 4

data Curve { name: Words, unit: Words, left: End, right: End }
type Curves = List<Curve> where 1 <= it.size <= 3
data Track { curves: Curves, is_log: Bool, is_negative: Bool, is_shaded: Bool }
type Tracks = List<Track> where 1 <= it.size <= 3

fn spelled(words: Words) -> Text {
  words.map(((glyph, repeats)) => "{glyph.character}".repeat(repeats)).join("")
}

// The digit at the end of a name sets it apart from the others in its track.
fn Track.name(self, at: Int) -> Text { "{spelled(@curves[at].name).trim()}{at}" }

fn Track.ends(self, at: Int) -> (F64, F64) {
  curve = @curves[at]
  sign = if @is_negative and not @is_log { -1.0 } else { 1.0 }
  (
    sign * curve.left.value,
    sign * curve.right.value * if curve.left == curve.right { 2.0 } else { 1.0 },
  )
}

fn Track.has_shading(self) -> Bool { @is_shaded and @curves.size >= 2 }

fn Track.json(self) -> Text {
  curves = List.filled_by(@curves.size, at => {
    (left, right) = @ends(at)
    unit = spelled(@curves[at].unit)
    "\{\"curve\": \"{@name(at)}\", \"unit\": \"{unit}\", \"left\": {left}, \"right\": {right}}"
  })

  var settings = "\"curves\": [{curves.join(",")}]"
  if @is_log { settings.add(`, "scale": "log"`) }
  if @has_shading() {
    settings.add(", \"shading\": [\{\"curve\": \"{@name(0)}\", \"left_of\": \"{@name(1)}\"}]")
  }

  "\{{settings}}"
}

fn chart_with(tracks: Tracks) -> Picture {
  names = Set.of(tracks.flat_map(track => List.filled_by(track.curves.size, at => track.name(at))))
  log = "MD,{names.keys().join(",")}\n1{",".repeat(names.size)}"
  listed = tracks.map(track => track.json()).join(",")
  picture.draw(log, "0,0", "\{\"cutoffs\": [\{\"curve\": \"MD\"}], \"tracks\": [{listed}]}")
}

data Area { left: F64, right: F64, top: F64, bottom: F64 }

fn area_of(label: Shape) -> Area {
  (class, spot) = (label.class(), label.spot())
  size = if class.contains("small") { 9.0 } else { 11.0 }
  width = label.text().char_list().sum(character => ems(character)) * size
  part = if class.contains("middle") { 0.5 } else if class.contains("end") { 1.0 } else { 0.0 }
  left = spot.x - width * part
  Area { left, right: left + width, top: spot.y - 0.93 * size, bottom: spot.y + 0.24 * size }
}

fn Area.overlaps(self, other: Area) -> Bool {
  @left < other.right and other.left < @right and @top < other.bottom and other.top < @bottom
}

fn Area.holds(self, other: Area) -> Bool {
  @left <= other.left and other.right <= @right and @top <= other.top and other.bottom <= @bottom
}

fn header_of(page: Picture, track: Str) -> Area {
  frame = page.find(track, "frame").min_by(each => each.spot().y) else panic("there's no frame")
  (left, top) = (frame.spot().x, frame.spot().y)
  Area { left, right: left + frame.size("width"), top, bottom: top + frame.size("height") }
}

const decade = "small middle faint"

test "each name, unit and scale end is inside its track's header, and clear of all other text" (
  tracks: Tracks,
) {
  page = chart_with(tracks)
  labels = page.shapes.filter(shape => shape.source.starts_with("<text"))
  areas = labels.map(label => area_of(label))
  for at, label in labels {
    if not label.column.starts_with("track") or label.class() == decade { continue }
    expect header_of(page, label.column).holds(areas[at])
    expect areas.count(other => other.overlaps(areas[at])) == 1
  }
}

// What some labels say from the top down, with no spaces, since a line may end at one.
fn wording(labels: [Shape]) -> Text {
  labels.sorted_by(label => label.spot().y).map(label => label.text()).join("").replace(" ", "")
}

test "each name, unit and scale end is whole, and above its own curve's stroke" (tracks: Tracks) {
  page = chart_with(tracks)
  for index, track in tracks {
    column = "track {index + 1}"
    var above = header_of(page, column).top
    for at, curve in track.curves {
      stroke = page.find(column, "on-scale")[at].line().0.y
      [name, left, right] = ["middle strong", "small", "small end"].map(class => {
        wording(page.find(column, class).filter(label => above < label.spot().y < stroke))
      }) else panic("there are three")

      unit = if curve.unit.is_empty() { "" } else { "({spelled(curve.unit)})" }
      expect name == "{track.name(at)}{unit}".replace(" ", "")
      expect (left.to_float(), right.to_float()) == (track.ends(at).0, track.ends(at).1)
      above = stroke
    }

    if track.has_shading() {
      expect wording(page.find(column, "small middle"))
        == "{track.name(0)} left of {track.name(1)}".replace(" ", "")
    }
  }
}
