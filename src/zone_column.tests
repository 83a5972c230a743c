import ./depth { Length }
import ./picture { Picture, is_near }
import ./teams

// The axis runs from 100 to 110, around readings from 101 to 109.
fn chart_with(tops_csv: Str) -> Picture {
  picture.draw("MD,GR,RT\n101,30,20\n109,30,20", "0,0", teams.usual, "NAME,TVD\n{tops_csv}")
}

fn names(page: Picture) -> List<Text> { page.texts("zones", "end") }
fn names_with(tops_csv: Str) -> Text { names(chart_with(tops_csv)).join(" ") }

test names_with {
  "B,105\nA,103"           => "(above) A B"
  "A,10\nB,20\nC,101"      => "B C"
  "A,10\nB,100\nC,100"     => "B C"
  "A,10"                   => "A"
  "A,110\nB,110.01\nC,500" => "(above) A"
  "A,500"                  => "(above)"
}

test "a lone reading at the very top of the axis has its zone named" {
  expect names(picture.draw("MD,GR,RT\n100,30,20", "0,0", teams.usual, "NAME,TVD\nA,50")) == ["A"]
}

type TopDepth = Length where 99 <= it <= 111
type TopDepths = List<TopDepth> where 1 <= it.size <= 30

fn chart_at(depths: [TopDepth]) -> Picture {
  chart_with(List.filled_by(depths.size, at => "{at},{depths[at]}").join("\n"))
}

test "each top on the axis is a line across all of the tracks, and the axis doesn't grow" (
  depths: TopDepths,
) {
  page = chart_at(depths)
  (ruler, last) = (page.ruler(), page.body("track 2"))
  expect (ruler.first.depth, ruler.last.depth) == (100.0, 110.0)
  (lines, shown) = (page.find("columns", "top"), depths.filter(depth => 100 <= depth <= 110))
  expect lines.size == shown.size
  for index, depth in shown {
    (from, to) = lines[index].line()
    expect from.y == to.y and is_near(from.y, ruler.y(F64(depth)))
    expect from.x <= page.body("track 1").spot().x and to.x == last.spot().x + last.size("width")
  }
}

test "each name is clear of the others, and leads to its own zone" (depths: TopDepths) {
  page = chart_at(depths)
  (ruler, column, labels) = (page.ruler(), page.body("zones"), page.find("zones", "end"))
  var edge = column.spot().y
  for index, name in labels {
    expect name.spot().y - 10.0 >= edge
    edge = name.spot().y + 2.9

    // Only (above) isn't named by its place in the file.
    at = name.text().to_int()
    top = at.map(place => F64(depths[place])) else 101.0
    later = depths[(at else -1) + 1..].filter(depth => F64(depth) == top)
    next = (later + depths.filter(depth => F64(depth) > top)).min()
    base = next.map(depth => F64(depth)) else max(top, 109.0)
    (high, low) = (ruler.y(max(top, 100.0)), ruler.y(min(base, 110.0)))

    (bar, leader) =
      (page.find("zones", "zone")[index], page.find("zones", "zone-leader")[index].lines())
    expect is_near(bar.spot().y, high) and is_near(bar.spot().y + bar.size("height"), low)
    expect is_near(leader[0].0.y, name.spot().y - 4.0)
    end = leader[leader.size - 1].1
    expect is_near(end.x, bar.spot().x) and is_near(end.y, (high + low) / 2.0)
  }

  expect edge <= column.spot().y + column.size("height")
  expect page.find("table", "end strong").all(cell => cell.spot().y - 10.0 > edge)
  for at, depth in depths {
    if 100 <= depth <= 110 { expect names(page).has("{at}") }
  }
}

test "the column is beside the depths, and has room for a wide name" {
  page = chart_with("{each("W", "層").repeat(40)},100")
  frames = ["depths", "zones", "track 1"].map(name => page.body(name))
  for at in 1..frames.size {
    expect frames[at - 1].spot().x + frames[at - 1].size("width") <= frames[at].spot().x
  }

  expect page.find("zones", "end")[0].spot().x - 40.0 * 11.0 > frames[1].spot().x
}

test "a top's line is unlike any curve or grid line, and is in the key" {
  page = chart_with("A,105")
  line = page.find("columns", "top")[0]
  for class in ["on-scale", "wrapped", "wrapped-again", "major", "minor"] {
    style = page.style(class)
    expect style.get("stroke-dasharray") != line.attribute("stroke-dasharray")
    expect style.get("stroke-width")?.to_float() is some(width)
      and width + 0.5 < line.size("stroke-width")
  }

  expect page.find("key", "top").size == 1
}
