// Reads a finished chart as a person would: by what's on the page, and where. It shares no code
// with the modules that draw it.
import ./chart
import ./config
import ./depth { Length }
import ./log_file
import ./study { Study }
import ./survey
import ./tops { Top }

// A place on the page, in pixels from its top left corner.
pub data Spot { x: F64, y: F64 }

// `column` is the class of the group that it's in, with a number for a track, as in "track 2".
pub data Shape { source: Text, column: Text, origin: Spot }

pub data Picture { source: Text, shapes: List<Shape> }

// A chart's positions are each rounded to a hundredth of a pixel.
pub fn is_near(a: F64, b: F64) -> Bool { (a - b).abs() <= 0.03 }

pub fn number(text: Str) -> F64 { text.to_float() else panic("{text} isn't a number") }

// A depth or a thickness, which is always printed with two places.
pub fn length(text: Str) -> Length {
  if Length.read(text) is some(value) and value.text() == text { return value }
  panic("{text} isn't a length")
}

fn between(text: Str, start: Str, end: Str) -> Text? {
  (try text.cut_text(start).1).cut_text(end).0
}

pub fn Shape.attribute(self, name: Str) -> Text { between(@source, " {name}='", "'") else "" }
pub fn Shape.class(self) -> Text { @attribute("class") }
pub fn Shape.size(self, name: Str) -> F64 { number(@attribute(name)) }
pub fn Shape.text(self) -> Text { between(@source, ">", "</text>") else "" }
pub fn Shape.number(self) -> F64 { number(@text()) }

fn Shape.place(self, x: Str, y: Str) -> Spot {
  Spot { x: @origin.x + number(x), y: @origin.y + number(y) }
}

// Where a label's baseline is anchored, or a rectangle's top left corner.
pub fn Shape.spot(self) -> Spot { @place(@attribute("x"), @attribute("y")) }

// The straight lines that a path draws.
pub fn Shape.lines(self) -> List<(Spot, Spot)> {
  var path = @attribute("d"), lines = List<(Spot, Spot)>(), pen = @origin
  for letter in ["M", "L", "H", "V", "h"] { path = path.replace(letter, ";{letter}") }
  for command in path.split(';').filter(command => not command.is_empty()) {
    to = match (command[0], command[1..].words().list()) {
      ('M' | 'L', [x, y]) => @place(x, y)
      ('H', [x]) => Spot { ..pen, x: @origin.x + number(x) }
      ('V', [y]) => Spot { ..pen, y: @origin.y + number(y) }
      ('h', [x]) => Spot { ..pen, x: pen.x + number(x) }
      else => panic("{command} isn't a straight line")
    }

    if command[0] != 'M' { lines.push((pen, to)) }
    pen = to
  }

  lines
}

pub fn Shape.line(self) -> (Spot, Spot) {
  [only] = @lines() else panic("{@source} isn't one line")
  only
}

pub fn Shape.corners(self) -> List<Spot> {
  @attribute("points").words().map(pair => {
    (x, some(y)) = pair.cut(',') else panic("{pair} isn't a point")
    @place(x, y)
  })
}

pub fn Picture.new(source: Str) -> Picture {
  var groups: List<Shape> = [Shape { source: "", column: "", origin: Spot { x: 0.0, y: 0.0 } }]
  var shapes = List<Shape>(), tracks = 0
  for line in source.lines() {
    var shape = Shape { ..groups[groups.size - 1], source: line }
    if line == "</g>" {
      _ = groups.pop()
    } else if line.starts_with("<g ") {
      if between(line, "translate(", ")") is some(shift) and shift.words().list() is [x, y] {
        shape.origin = shape.place(x, y)
        if shape.class() == "track" { tracks += 1 }
        shape.column = if shape.class() == "track" { "track {tracks}" } else { shape.class() }
      }

      groups.push(shape)
    } else {
      shapes.push(shape)
    }
  }

  Picture { source, shapes }
}

pub fn draw(
  readings: Str,
  stations: Str,
  team: Str,
  tops_csv: Str = "",
  only: Str = "",
) -> Picture {
  settings = config.read(team)
  found = log_file.read(readings, settings)
  path = survey.read("MD,INC\n{stations}")
  formations: List<Top> = if tops_csv.is_empty() { [] } else { tops.read(tops_csv, path) }
  var result = Study("Test", found, path, settings, formations)
  if not only.is_empty() { result.narrow(only) }
  Picture(chart.draw(result))
}

pub fn Picture.find(self, column: Str, class: Str) -> List<Shape> {
  @shapes.filter(shape => shape.column == column and shape.class() == class)
}

pub fn Picture.texts(self, column: Str, class: Str) -> List<Text> {
  @find(column, class).map(shape => shape.text())
}

// All of the text in a column, of any class.
pub fn Picture.labels(self, column: Str) -> List<Shape> {
  @shapes.filter(shape => shape.column == column and not shape.text().is_empty())
}

// The cells of "table" or "summary", a row at a time. A blank cell isn't drawn.
pub fn Picture.rows(self, table: Str) -> List<List<Shape>> {
  @labels(table).group_by(cell => cell.attribute("y")).values()
}

pub data LayerRow {
  number: Int,
  top_md: Length,
  base_md: Length,
  top: Length,
  base: Length,
  thickness: Length,
}

// The table of layers, without its heading and total, which are in bold.
pub fn Picture.layer_rows(self) -> List<LayerRow> {
  @find("table", "end").group_by(cell => cell.attribute("y")).values().map(cells => {
    [top_md, base_md, top, base, thickness] =
      cells[1..].map(cell => length(cell.text())) else panic("a row has six cells")
    place = cells[0].text().to_int() else panic("a row begins with its layer's number")
    LayerRow { number: place, top_md, base_md, top, base, thickness }
  })
}

// The lower of a column's two frames. The other is around its header.
pub fn Picture.body(self, column: Str) -> Shape {
  @find(column, "frame")
      .filter(shape => shape.source.starts_with("<rect"))
      .max_by(frame => frame.spot().y)
    else panic("{column} has no frame")
}

// A label in the column of depths, and how far down the page the long tick beside it is.
pub data Mark { depth: F64, y: F64 }

pub fn Picture.depth_marks(self, class: Str) -> List<Mark> {
  ticks = @find("depths", "frame")
    .flat_map(shape => shape.lines())
    .filter(((from, to)) => to.x - from.x > 5.0)
  body = @body("depths")
  top = body.spot().y
  @find("depths", class).filter(label => label.spot().y > top).map(label => {
    middle = label.spot().y - 4.0
    (tick, _) =
      ticks.min_by(((from, _)) => (from.y - middle).abs()) else panic("there are no ticks")

    // The labels at the ends are moved inside the frame.
    is_at_end = tick.y == top or is_near(tick.y, top + body.size("height"))
    if not is_near(max((tick.y - middle).abs() - if is_at_end { 8.0 } else { 0.0 }, 0.0), 0.0) {
      panic("{label.source} isn't beside a tick")
    }

    Mark { depth: label.number(), y: tick.y }
  })
}

// Finds a vertical depth on the page, from the first and last of the TVD labels.
pub data Ruler { first: Mark, last: Mark }

pub fn Picture.ruler(self) -> Ruler {
  marks = @depth_marks("middle strong")
  Ruler { first: marks[0], last: marks[marks.size - 1] }
}

pub fn Ruler.y(self, depth: F64) -> F64 {
  @first.y + (depth - @first.depth) / (@last.depth - @first.depth) * (@last.y - @first.y)
}

// What a header says about one curve. `edge` and `span` are the left side and width of its track.
// The tests put RT, and no other curve that's read this way, on a log scale.
pub data Legend {
  track: Text,
  color: Text,
  left: F64,
  right: F64,
  is_log: Bool,
  edge: F64,
  span: F64,
  y: F64,
}

pub fn Picture.legend(self, name: Str) -> Legend {
  title = @shapes.first_where(shape => shape.text() == name) else panic("{name} isn't named")
  (track, y) = (title.column, title.spot().y)
  frame = @body(track)
  (edge, span) = (frame.spot().x, frame.size("width"))
  [left] = @find(track, "small").filter(label => label.spot().y == y) else panic("no left end")
  [right] =
    @find(track, "small end").filter(label => label.spot().y == y) else panic("no right end")
  if not (0.0 < left.spot().x - edge < 5.0 and 0.0 < edge + span - right.spot().x < 5.0) {
    panic("the ends of {name}'s scale aren't at the track's edges")
  }

  sample = @find(track, "on-scale").first_where(path => is_near(path.lines()[0].0.y, y + 5.0))
    else panic("{name} has no sample of its stroke")
  Legend {
    track,
    color: sample.attribute("stroke"),
    left: left.number(),
    right: right.number(),
    is_log: name.starts_with("RT"),
    edge,
    span,
    y,
  }
}

// Where a value would be if the scale went on past the track's edges.
pub fn Legend.x(self, value: F64) -> F64 {
  part = if @is_log {
    (value / @left).ln() / (@right / @left).ln()
  } else {
    (value - @left) / (@right - @left)
  }

  @edge + part * @span
}

// What the chart's style sheet sets for a class. Of two rules, the later one wins.
pub fn Picture.style(self, class: Str) -> Map<Text, Text> {
  sheet = between(@source, "<style>", "</style>") else panic("there's no style sheet")
  var settings = Map<Text, Text>()
  for rule in sheet.split('}').filter(rule => not rule.is_blank()) {
    (selectors, some(block)) = rule.cut('{') else panic("{rule} isn't a rule")
    names = selectors.split(',').map(selector => selector.trim())
    if not names.all(name => name == "text" or (name.starts_with(".") and not name.has(' '))) {
      panic("this reader doesn't know the selector {selectors}")
    }

    if not names.has(".{class}") { continue }
    for setting in block.split(';') {
      if setting.cut(':') is (name, some(value)) { settings[name.trim()] = value.trim() }
    }
  }

  settings
}
