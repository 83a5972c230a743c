// What the chart's columns share: their frames, their headings and labels that keep clear of each
// other. A column's origin is the top left corner of its body, and its header is above that.
import markup
import ./svg { label, rectangle }

pub const gutter = 1200       // Without it, a curve would seem to run on into the next track.
pub const line_height = 1700  // for the text above and below the columns

// One around the header, which is `header` tall, and one around the body.
pub fn frames(width: Int, header: Int, height: Int) -> List<Html> {
  [rectangle(0, -header, width, header, "frame"), rectangle(0, 0, width, height, "frame")]
}

// These are from the top of the header.
pub const heading_baseline = 1500
const subheading_baseline = 2900

// The first line of a header, centered on `x`.
pub fn heading(x: Int, header: Int, text: Str, class: Str = "middle strong") -> Html {
  label(x, heading_baseline - header, class, text)
}

pub fn subheading(x: Int, header: Int, text: Str, class: Str = "middle small") -> Html {
  label(x, subheading_baseline - header, class, text)
}

pub const label_height = 1400

// The baseline of a label whose middle is at `y`.
pub fn baseline_at(y: Int) -> Int { y + 400 }

// How tall a column has to be for its labels, which run past the axis if there are many.
pub fn height_for(labels: Size, axis_height: Int) -> Int { max(axis_height, labels * label_height) }

// Labels that touch, and so move as one. `sum` adds up where each would have the first one go.
data Cluster { count: Int, sum: Int }

fn Cluster.start(self) -> Int { @sum.floor_div(@count) }

// Moves labels apart, as little as possible, until none overlap. They stay between 0 and `room` if
// they fit, and otherwise run on below it.
pub fn spread(wanted: [Int], room: Int) -> List<Int> {
  var clusters = List<Cluster>()
  for index, y in wanted {
    var cluster = Cluster { count: 1, sum: y - index * label_height }
    while clusters.last() is some(above) and above.start() > cluster.start() {
      cluster = Cluster { count: above.count + cluster.count, sum: above.sum + cluster.sum }
      _ = clusters.pop()
    }

    clusters.push(cluster)
  }

  var placed = List<Int>()
  slack = max(room - wanted.size * label_height, 0)
  for cluster in clusters {
    start = cluster.start().clamp(label_height / 2, label_height / 2 + slack)
    for _ in 0..cluster.count { placed.push(start + placed.size * label_height) }
  }

  placed
}
