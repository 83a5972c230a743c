// Flags the layers beside the tracks, and labels each with its thickness.
import markup
import ./axis { Axis }
import ./depth { distance }
import ./listing { End, Entry }
import ./study { Study }
import ./svg { label, px, rectangle }

pub const width = 13_600
const bar_width = 2000
pub const label_height = 1400

// Labels that touch, and so move as one. `sum` adds up where each would have the first one go.
data Cluster { count: Int, sum: Int }

fn Cluster.start(self) -> Int { @sum.floor_div(@count) }

// Moves labels apart, as little as possible, until none overlap. They stay between 0 and `room` if
// they fit, and otherwise run on below it.
pub fn spread(wanted: [Int], room: Int) -> List<Int> {
  var clusters = List<Cluster>()
  for index, y in wanted {
    var cluster = Cluster { count: 1, sum: y - index * label_height }
    while clusters.last() is some(above) and above.start() > cluster.start() {
      cluster = Cluster { count: above.count + cluster.count, sum: above.sum + cluster.sum }
      _ = clusters.pop()
    }

    clusters.push(cluster)
  }

  var placed = List<Int>()
  slack = max(room - wanted.size * label_height, 0)
  for cluster in clusters {
    start = cluster.start().clamp(label_height / 2, label_height / 2 + slack)
    for _ in 0..cluster.count { placed.push(start + placed.size * label_height) }
  }

  placed
}

// How far down the labels reach, which is past the axis if there are many thin layers.
pub fn height(study: Study, axis: Axis) -> Int {
  max(axis.height(), study.listed.size * label_height)
}

fn edge(study: Study, end: End, axis: Axis) -> Int {
  match end {
    :sample(at) => axis.y(study.well.samples[at].vertical)

    // A cut may be past the end of the axis.
    :cut(vertical) => axis.y(distance(vertical).clamp(axis.top, axis.bottom))
  }
}

fn extent(study: Study, entry: Entry, axis: Axis) -> (Int, Int) {
  (edge(study, entry.top_end(), axis), edge(study, entry.base_end(), axis))
}

// A rectangle for each layer, from the origin to `reach` on its right.
pub fn bands(study: Study, axis: Axis, reach: Int, class: Str) -> List<Html> {
  study.listed.map(entry => {
    (top, base) = extent(study, entry, axis)
    rectangle(0, top, reach, base - top, class)
  })
}

pub fn draw(study: Study, axis: Axis, header: Int) -> List<Html> {
  unit = study.config.depth_unit.name
  var parts = bands(study, axis, bar_width, "flag")
  parts.push(rectangle(0, -header, width, header, "frame"))
  parts.push(rectangle(0, 0, width, height(study, axis), "frame"))
  parts.push(label(width / 2, 1500 - header, "middle strong", "Layers"))
  parts.push(label(width / 2, 2900 - header, "middle small", "vertical thickness"))

  middles = study.listed.map(entry => {
    (top, base) = extent(study, entry, axis)
    (top + base) / 2
  })

  for index, y in spread(middles, axis.height()) {
    entry = study.listed[index]
    parts.push(
      "<path class='leader' d='M{px(bar_width)} {px(middles[index])}h4L{px(bar_width + 1600)} {px(y)}h3'/>\n"
    )
    parts.push(label(bar_width + 2200, y + 400, "thickness", "{entry.thickness()} {unit}"))
    parts.push(label(width - 400, y + 400, "small end faint", "#{entry.number}"))
  }

  parts
}
