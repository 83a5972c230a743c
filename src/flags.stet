// Flags the layers beside the tracks, and labels each with its thickness.
import markup
import ./axis { Axis }
import ./depth { distance }
import ./layout
import ./listing { End, Entry }
import ./study { Study }
import ./svg { label, px, rectangle }

pub const width = 13_600
const bar_width = 2000

pub fn height(study: Study, axis: Axis) -> Int {
  layout.height_for(study.listed.size, axis.height())
}

fn edge(study: Study, end: End, axis: Axis) -> Int {
  match end {
    :sample(at) => axis.y(study.well.samples[at].vertical)

    // A cut may be past the end of the axis.
    :cut(vertical) => axis.y(distance(vertical).clamp(axis.top, axis.bottom))
  }
}

fn extent(study: Study, entry: Entry, axis: Axis) -> (Int, Int) {
  (edge(study, entry.top_end(), axis), edge(study, entry.base_end(), axis))
}

// A rectangle for each layer, from the origin to `reach` on its right.
pub fn bands(study: Study, axis: Axis, reach: Int, class: Str) -> List<Html> {
  study.listed.map(entry => {
    (top, base) = extent(study, entry, axis)
    rectangle(0, top, reach, base - top, class)
  })
}

pub fn draw(study: Study, axis: Axis, header: Int) -> List<Html> {
  unit = study.config.depth_unit.name
  var parts = bands(study, axis, bar_width, "flag")
  parts.append(layout.frames(width, header, height(study, axis)))
  parts.push(layout.heading(width / 2, header, "Layers"))
  parts.push(layout.subheading(width / 2, header, "vertical thickness"))

  middles = study.listed.map(entry => {
    (top, base) = extent(study, entry, axis)
    (top + base) / 2
  })

  for index, y in layout.spread(middles, axis.height()) {
    (entry, baseline) = (study.listed[index], layout.baseline_at(y))
    parts.push(
      "<path class='leader' d='M{px(bar_width)} {px(middles[index])}h4L{px(bar_width + 1600)} {px(y)}h3'/>\n"
    )
    parts.push(label(bar_width + 2200, baseline, "thickness", "{entry.thickness()} {unit}"))
    parts.push(label(width - 400, baseline, "small end faint", "#{entry.number}"))
  }

  parts
}
