// Names the zones beside the depths, and draws their tops across the tracks.
import markup
import ./axis { Axis }
import ./depth { distance }
import ./layout
import ./summary { Summary }
import ./svg { label, px, text_width }
import ./tops { Top }

pub const bar_width = 1000
const leader_width = 2600
const padding = 600
const heading = "Zones"

// A zone's part of the axis, as heights on the chart.
data Bar { name: Text, top: Int, base: Int }

// Its height is more than the axis's if there are many thin zones.
pub type ZoneColumn { bars: List<Bar>, pub readonly width: Int, pub readonly height: Int }

pub fn ZoneColumn.new(summary: Summary, axis: Axis) -> ZoneColumn {
  var bars = List<Bar>()
  for index, figures in summary.zones {
    (top, base) = (distance(figures.zone.top), distance(figures.zone.base))

    // A zone's base belongs to the next zone, unless it's the last, which ends at a reading.
    is_above = top < axis.top and base <= axis.top and index < summary.zones.size - 1
    if is_above or top > axis.bottom { continue }
    bars.push(Bar {
      name: figures.zone.name,
      top: axis.y(top.clamp(axis.top, axis.bottom)),
      base: axis.y(base.clamp(axis.top, axis.bottom)),
    })
  }

  var widest = text_width(heading)
  for bar in bars { widest = max(widest, text_width(bar.name)) }
  ZoneColumn {
    width: padding + widest + leader_width + bar_width,
    height: layout.height_for(bars.size, axis.height()),
    bars,
  }
}

pub fn ZoneColumn.draw(self, header: Int) -> List<Html> {
  var parts = List<Html>()
  bar_x = @width - bar_width
  middles = @bars.map(bar => (bar.top + bar.base) / 2)
  for index, y in layout.spread(middles, @height) {
    bar = @bars[index]
    tint = if index % 2 == 0 { "#f0dcc0" } else { "#d9b88c" }
    parts.push(
      "<rect class='zone' fill='{tint}' x='{px(bar_x)}' y='{px(bar.top)}' width='{px(bar_width)}' height='{px(bar.base - bar.top)}'/>\n"
    )
    parts.push(
      "<path class='zone-leader' fill='none' stroke='{color}' stroke-width='0.8' d='M{px(bar_x - 2300)} {px(y)}h3L{px(bar_x - 400)} {px(middles[index])}h4'/>\n"
    )
    parts.push(label(bar_x - leader_width, layout.baseline_at(y), "end", bar.name))
  }

  parts.append(layout.frames(@width, header, @height))
  parts.push(layout.heading(@width / 2, header, heading))
  parts
}

const color = "#6b3e0f"

// A curve can have any color, so it's the width and the dash and dot that set this line apart. They
// aren't in the style sheet, which a chart without tops has too.
pub fn top_line(from: Int, to: Int, y: Int) -> Html {
  "<path class='top' stroke='{color}' stroke-width='2' stroke-dasharray='12 3 2 3' d='M{px(from)} {px(y)}H{px(to)}'/>\n"
}

pub fn top_lines(tops: [Top], axis: Axis, from: Int, to: Int) -> List<Html> {
  tops
    .map(top => distance(top.vertical))
    .filter(depth => axis.top <= depth <= axis.bottom)
    .map(depth => top_line(from, to, axis.y(depth)))
}
