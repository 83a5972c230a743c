// Where a value falls across a track.
import ./wrap { Offset, max_wraps, width }

pub type Kind = linear | log
pub type Side = left | right

// A value that's `beyond` a side would wrap more than max_wraps times.
pub type Place = at(Offset) | beyond(Side)

// `left` may be the larger end, as it is for porosity.
pub data Scale { kind: Kind, left: F64, right: F64 }

fn Scale.stretch(self, value: F64) -> F64 {
  match @kind {
    :linear => value
    :log => value.log10()
  }
}

fn Scale.span(self) -> F64 { @stretch(@right) - @stretch(@left) }

// Says why this scale can't be drawn, if it can't.
pub fn Scale.problem(self) -> Text? {
  if @kind == :log and (@left <= 0.0 or @right <= 0.0) {
    return "both ends of a log scale must be above zero"
  }

  if @span() == 0.0 { return "left and right must differ" }
  if not @span().is_finite() { return "left and right are too far apart" }
  none
}

pub fn Scale.place(self, value: F64) -> Place {
  if @kind == :log and value <= 0.0 {
    return :beyond(if @left < @right { :left } else { :right })
  }

  x = (@stretch(value) - @stretch(@left)) / @span() * F64(width)
  offset = x.round().to_int(-max_wraps * width, (max_wraps + 1) * width)
    else return :beyond(if x < 0.0 { :left } else { :right })
  :at(offset)
}

// A vertical grid line. Those at the decades of a log scale have their value as a label.
pub data GridLine { x: Int, is_major: Bool, label: Text? = none }

// The lines between the track's edges: ten divisions, or the decades and their multiples.
pub fn Scale.grid(self) -> List<GridLine> {
  var lines = List<GridLine>()
  if @kind == :linear {
    for tenth in 1..10 {
      lines.push(GridLine { x: width * tenth / 10, is_major: tenth == 5 })
    }

    return lines
  }

  (low, high) = (min(@left, @right), max(@left, @right))
  decades = decade_of(high) - decade_of(low)
  stride = decades / 8 + 1  // With many decades, there isn't room to draw them all.
  for decade in decade_of(low)..=decade_of(high) {
    if decade.floor_mod(stride) != 0 { continue }
    for multiple in 1..=(if stride == 1 { 9 } else { 1 }) {
      value = F64.from_decimal(multiple, decade)
      if @place(value) is :at(x) and 0 < x < width {
        label: Text? = if multiple == 1 { "{value}" } else { none }
        lines.push(GridLine { x, is_major: multiple == 1, label })
      }
    }
  }

  lines
}

fn decade_of(value: F64) -> Int {
  value.log10().floor().to_int() else panic("a log scale is above zero")
}
