fn vertical(rows: Str, measured: Depth) -> Depth {
  read("MD,INC,AZI\n{rows}").vertical_depth(measured)
}

test vertical {
  "0,0,0\n1000,0,0", 612.3456 => 612.3456
  "0,60,10\n1000,60,10", 500  => 250
  "0,60,10", 500              => 250
  "0,60,10", -10              => -5
  "0,0,", 100_000             => 100_000
  "0,90,0\n100,90,90", 70     => 0
  "0,120,0", 10               => -5
}

test "a quarter circle descends by its radius, and by r sin(angle) on the way" {
  rows = "0,0,0\n1000,90,45"
  expect vertical(rows, 1000) == 636.6198
  expect vertical(rows, 500) == 450.1582
  expect vertical(rows, 3000) == 636.6198
}

expect vertical("1000,90,45", 500) == 450.1582
expect read("inclination, md\n60,0\n60,80").vertical_depth(40) == 20
expect read("MD,INC\n0,0\n80,2").end() == 80

fn refusal(text: Str) -> Text {
  _ = read(text) catch e { return e.message }
  "accepted"
}

test refusal {
  "MD,INC\n"                     => "the survey has no stations"
  "MD,TILT\n0,0"                 => "no column is named INC or INCL or INCLINATION. The columns are: MD, TILT"
  "MD,DEPTH,INC\n0,0,0"          => "more than one column is MD or DEPT or DEPTH"
  "MD,INC\n0,0\n9,1\n9,2"        => "line 4: each station must be further down the hole"
  "MD,INC\n-1,0"                 => "line 2: a station's depth can't be negative"
  "MD,INC\n1e9,0"                => "line 2: the depth must be within 100,000 of the surface"
  "MD,INC\n0,181"                => "line 2: the inclination must be 0 to 180 degrees"
  "MD,INC,AZI\n0,5,361"          => "line 2: the azimuth must be 0 to 360 degrees"
  "MD,INC,AZI\n0,5,-999.25"      => "line 2: the azimuth must be 0 to 360 degrees"
  "MD,INC,AZI\n0,5,"             => "line 2: the azimuth is \"\", which isn't a number"
  "MD,INC,AZI\n0,90,0\n9,90,180" => "line 3: the hole can't reverse between two stations"
}

type Inclination = Int where 0 <= it <= 130
type Azimuth = Int where 0 <= it <= 360
type Along = Int where 0 <= it <= 100

fn unit_vector(inclination: Int, azimuth: Int) -> [F64; 3] {
  (tilt, bearing) = (F64(inclination).to_radians(), F64(azimuth).to_radians())
  [tilt.sin() * bearing.cos(), tilt.sin() * bearing.sin(), tilt.cos()]
}

// Walks the first part of an arc that's 100 long, in short straight steps, turning at a steady
// rate. Returns how far it went down, or none if the directions are opposite.
fn walk(a: (Inclination, Azimuth), b: (Inclination, Azimuth), along: Int) -> F64? {
  (from, to) = (unit_vector(a.0, a.1), unit_vector(b.0, b.1))
  cosine = from[0] * to[0] + from[1] * to[1] + from[2] * to[2]
  if cosine < -1.0 + 1e-9 { return none }

  sideways = [0, 1, 2].map(axis => to[axis] - cosine * from[axis])
  sine = sideways[0].hypot(sideways[1]).hypot(sideways[2])
  sideways_down = if sine < 1e-9 { 0.0 } else { sideways[2] / sine }
  var walked = 0.0
  for step in 0..along * 10 {
    angle = sine.atan2(cosine) * (F64(step) + 0.5) / 1000.0
    walked += 0.1 * (from[2] * angle.cos() + sideways_down * angle.sin())
  }

  walked
}

fn check_arc(a: (Inclination, Azimuth), b: (Inclination, Azimuth), along: Along) {
  rows = "0,{a.0},{a.1}\n100,{b.0},{b.1}"
  if walk(a, b, along) is some(walked) {
    expect (F64(vertical(rows, depth.Distance(along))) - walked).abs() < 0.0002
  } else {
    expect vertical(rows, 0) fails Invalid { .. }
  }
}

test "matches a walk along the arc" (
  a: (Inclination, Azimuth),
  b: (Inclination, Azimuth),
  along: Along,
) {
  check_arc(a, b, along)
}

test "a turn that's all but a reversal is followed, and a reversal is refused" {
  check_arc((60, 10), (each(119, 120, 121), 190), each(0, 37, 100))
}

// No two of these are opposite. That refusal is tested above.
type Downward = Int where 0 <= it <= 89
type Stations = List<(Downward, Azimuth)> where 1 <= it.size <= 5

test "matches a walk past many stations, from the surface and on beyond the last" (
  stations: Stations,
  along: Along,
) {
  rows = List.filled_by(stations.size, at => "{(at + 1) * 100},{stations[at].0},{stations[at].1}")
  var from: (Inclination, Azimuth) = (0, 0), reached = 0.0
  for at in 0..=stations.size {
    (inclination, azimuth) = stations[min(at, stations.size - 1)]
    expected = reached + (walk(from, (inclination, azimuth), along) else panic("it never reverses"))
    found = vertical(rows.join("\n"), depth.Distance(at * 100 + along))
    expect (F64(found) - expected).abs() < 0.0002
    reached += walk(from, (inclination, azimuth), 100) else panic("it never reverses")
    from = (inclination, azimuth)
  }
}

test "the azimuth counts, under any of its names" {
  name = each("AZI", "AZIM", "AZ", "AZM", "azimuth")
  expect read("MD,INC,{name}\n0,60,0\n100,60,180").vertical_depth(100) == 82.6993
}
