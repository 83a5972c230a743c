// Writes positions, which are in hundredths of a pixel, as SVG.
import markup
import ./wrap { Point }

type Pixels = Decimal(2)

pub fn px(hundredths: Int) -> Text { Pixels.units(hundredths).text().without_trailing_zeros() }

pub fn label(x: Int, y: Int, class: Str, text: Str) -> Html {
  "<text x='{px(x)}' y='{px(y)}' class='{class}'>{text}</text>\n"
}

// Enough room for a label, even in bold. Names are often all capitals, so an average won't do.
pub fn text_width(text: Str) -> Int {
  text.char_list().sum(character => match character {
    'm' | 'w' | 'M' | 'W' | '@' | '%' => 1250
    'a'..='z' | '0'..='9' | ' ' | '.' | '(' | ')' => 800
    '!'..='~' => 950
    'Ж' | 'Ш' | 'Щ' | 'Ю' | '\u{633}'..='\u{636}' | '‰' => 1600  // The range is Arabic.
    '\u{2100}'..='\u{2bff}' | '\u{1f000}'..='\u{1faff}' => 1600  // These are symbols and emoji.
    else => 1250
  })
}

// The same for the class `small`, whose font is 9 pixels and not 11.
pub fn small_text_width(text: Str) -> Int { (text_width(text) * 9).ceil_div(11) }

// A generous average, which is enough for the title, the lines below it and the key. text_width
// allows for the worst case, so using it for those would widen the page and move the key's parts.
pub fn average_text_width(text: Str) -> Int { text.char_count() * 680 }

pub fn rule(from: (Int, Int), to: (Int, Int), class: Str) -> Html {
  "<path class='{class}' d='M{px(from.0)} {px(from.1)}L{px(to.0)} {px(to.1)}'/>\n"
}

pub fn rectangle(x: Int, y: Int, width: Int, height: Int, class: Str) -> Html {
  "<rect class='{class}' x='{px(x)}' y='{px(y)}' width='{px(width)}' height='{px(height)}'/>\n"
}

pub fn group(x: Int, y: Int, class: Str, parts: [Html]) -> Html {
  "<g class='{class}' transform='translate({px(x)} {px(y)})'>\n{parts}</g>\n"
}

// Builds the `d` attribute of a path.
pub type Pen { pub readonly path: Text = "", at: Point? = none }

pub fn Pen.new() -> Pen { Pen {} }

// Lines that meet are joined, so that a dash pattern carries on from one to the next.
pub fn Pen.line(edit self, from: Point, to: Point) {
  if @at != from { @path.add("M{px(from.x)} {px(from.y)}") }
  @path.add("L{px(to.x)} {px(to.y)}")
  @at = to
}

test "the pen is lifted between lines that don't meet" {
  var pen = Pen()
  pen.line(Point { x: 0, y: 5 }, Point { x: 150, y: 1000 })
  pen.line(Point { x: 150, y: 1000 }, Point { x: 200, y: 1100 })
  pen.line(Point { x: 0, y: 1100 }, Point { x: 100, y: 1200 })
  expect pen.path == "M0 0.05L1.5 10L2 11M0 11L1 12"
}
