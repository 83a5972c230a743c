// Generated wells to chart. The hole is straight, so that its vertical depths are easy to check.
import ./config { DepthUnit }
import ./picture { Picture }

table Step | length: F64 {
  short    | 1.0
  longest  | 3.0
  gap      | 3.5
}

pub table Zoom | ratio: Int {
  usual        | 200
  close        | 48
  far          | 1000
}

// How far along its scale a value is, in tenths. Outside 0 to 10, it's off scale.
type Tenths = Int where -25 <= it <= 35

data Reading { step: Step, gamma: Tenths?, porosity: Tenths?, resistivity: Tenths? }
type Readings = List<Reading> where 1 <= it.size <= 8
type Start = Int where -20 <= it <= 9000
type Inclination = Int where 0 <= it <= 80

pub data MadeUp {
  start: Start,
  inclination: Inclination,
  unit: DepthUnit,
  zoom: Zoom,
  readings: Readings,
}

const team = """
  "max_gap": 3, "cutoffs": [\{"curve": "GR", "max": 60}], "tracks": [
    \{"curves": [\{"curve": "NPHI", "left": 45, "right": -15}, \{"curve": "GR", "left": 0, "right": 150}],
      "shading": [\{"curve": "GR", "left_of": "NPHI"}]},
    \{"scale": "log", "curves": [\{"curve": "RT", "left": 0.2, "right": 2000}]}
  ]
  """

pub fn MadeUp.measured(self, at: Int) -> F64 {
  F64(@start) + @readings[..at + 1].sum(reading => reading.step.length)
}

pub fn MadeUp.slope(self) -> F64 { F64(@inclination).to_radians().cos() }
pub fn MadeUp.vertical(self, at: Int) -> F64 { @measured(at) * @slope() }

pub fn MadeUp.is_joined(self, at: Int) -> Bool {
  0 < at < @readings.size and @readings[at].step != :gap
}

pub fn MadeUp.value(self, curve: Str, at: Int) -> F64? {
  reading = @readings[at]
  match curve {
    "GR" => F64(try reading.gamma) * 15.0
    "NPHI" => 45.0 - F64(try reading.porosity) * 6.0
    else => 0.2 * F64(10.0).pow(F64(try reading.resistivity) * 0.4)
  }
}

pub fn MadeUp.chart(self) -> Picture {
  rows = List.filled_by(@readings.size, at => {
    cells = ["RT", "GR", "NPHI"].map(curve => @value(curve, at).map(value => "{value}") else "")
    "{@measured(at)},{cells.join(",")}"
  })

  picture.draw(
    "MD,RT,GR,NPHI\n{rows.join("\n")}",
    "0,{@inclination}",
    "\{\"depth_unit\": \"{@unit.name}\", \"depth_scale\": {@zoom.ratio}, {team}}",
  )
}
