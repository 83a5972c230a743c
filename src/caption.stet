// Breaks the text in a track's header into lines that fit across it. Nothing is ever left out.
import unicode
import unicode/wrapping
import ./config { Curve, Shading }
import ./svg { small_text_width, text_width }
import ./wrap { width }

pub const inset = 300
const room = width - 2 * inset
const spacing = 400

// A line above a curve's stroke, with any of its name and the ends of its scale.
pub data Line { left: Text = "", name: Text = "", right: Text = "" }

// Breaks the text at its spaces, and inside any word that's too wide by itself.
fn fitted(text: Str, measure: fn(Str) -> Int) -> List<Text> {
  var lines = List<Text>()
  for row in wrapping.at_spaces(text, F64(room), word => F64(measure(word))) {
    var line = ""
    for character in unicode.graphemes(row) {
      if not line.is_empty() and measure(line + character) > room {
        lines.push(replace(edit line, ""))
      }

      line.add(character)
    }

    lines.push(line)
  }

  lines
}

// The name goes between the ends of the scale if there's room, and otherwise above them.
pub fn of_curve(curve: Curve, unit: Str) -> List<Line> {
  (left, right) = ("{curve.left}", "{curve.right}")
  (left_width, right_width) = (small_text_width(left), small_text_width(right))
  name = if unit.is_empty() { curve.curve } else { "{curve.curve} ({unit})" }
  if text_width(name) + 2 * (max(left_width, right_width) + spacing) <= room {
    return [Line { left, name, right }]
  }

  is_split = not unit.is_empty() and text_width(name) > room
  broken = if is_split { "{curve.curve}\n({unit})" } else { name }
  ends: List<Line> = if left_width + spacing + right_width <= room {
    [Line { left, right }]
  } else {
    [Line { left }, Line { right }]
  }

  fitted(broken, text => text_width(text)).map(part => Line { name: part }) + ends
}

pub fn of_shading(shade: Shading) -> List<Text> {
  fitted("{shade.curve} left of {shade.left_of}", text => small_text_width(text))
}
