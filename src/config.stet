// The team's settings, which are read from JSON and can be shared between wells.
import json { Json }
import ./depth { Depth, Length }
import ./input { Invalid }
import ./layers { Cutoff }
import ./scale { Scale }

pub table DepthUnit | micrometers: Int | spellings: List<Text> {
  m                 | 1_000_000        | ["m", "meter", "meters", "metre", "metres"]
  ft                | 304_800          | ["f", "ft", "foot", "feet"]
}

pub fn DepthUnit.is_spelled(self, word: Str) -> Bool { @spellings.has(word.lower_ascii()) }

pub data NamedCutoff { curve: Text, min: F64?, max: F64? }
  where not (min is some(low) and max is some(high) and low > high), "has a min above its max"

type Cutoffs = List<NamedCutoff> where not it.is_empty(), "must have at least one cutoff"
type Thickness = Length where it >= 0, "can't be negative"
type Gap = Depth where it > 0, "must be above zero"

pub type Color = Text where is_color(it), "must be a color such as #1b7f3b"
type Ratio = Int where it >= 1, "must be 1 or more"

fn is_color(text: Str) -> Bool {
  text.size == 7 and text.strip_prefix("#") is some(digits) and digits.parse_digits(16) is not none
}

pub data Curve { curve: Text, left: F64, right: F64, color: Color?, unit: Text? }
type Curves = List<Curve> where not it.is_empty(), "must have at least one curve"

// Fills the area where `curve` is drawn to the left of `left_of`.
pub data Shading { curve: Text, left_of: Text, color: Color = "#ffd23f" }

pub data Track { scale: scale.Kind = :linear, curves: Curves, shading: List<Shading> = [] }

pub fn Track.find(self, name: Str) -> Size? {
  @curves.find_where(curve => curve.curve.equals_no_case_ascii(name))
}

pub fn Track.scale_of(self, curve: Curve) -> Scale {
  Scale { kind: @scale, left: curve.left, right: curve.right }
}

fn Track.check(self, number: Int) {
  for curve in @curves {
    if @scale_of(curve).problem() is some(problem) {
      fail Invalid { message: "track {number}: {curve.curve}: {problem}" }
    }
  }

  for shade in @shading {
    for name in [shade.curve, shade.left_of] {
      if @curves.count(curve => curve.curve.equals_no_case_ascii(name)) != 1 {
        fail Invalid { message: "track {number}: to be shaded, {name} must be in the track once" }
      }
    }

    if @find(shade.curve) == @find(shade.left_of) {
      fail Invalid { message: "track {number}: {shade.curve} can't cross itself" }
    }
  }
}

pub data Config {
  depth_unit: DepthUnit = :m,
  cutoffs: Cutoffs,
  min_thickness: Thickness = 0,
  max_gap: Gap?,
  depth_scale: Ratio = 200,
  tracks: List<Track> = [],
  averages: List<Text> = [],

  // A null that was taken for a reading would pass any cutoff that only has a max.
  null_values: List<F64> = [-999.25, -999.0, -9999.0],
}

Config is Json

pub fn read(text: Str) -> Config {
  config = json.decode_strict<Config>(text, accepts_non_finite: false) catch e {
    fail Invalid { message: "{e}" }
  }

  for index, track in config.tracks { track.check(index + 1) }
  config
}

// The curves to read. A reading's values are in this order.
pub fn Config.curves(self) -> List<Text> {
  var names = List<Text>()
  for cutoff in @cutoffs { names.push_unique(cutoff.curve.upper_ascii()) }
  for track in @tracks {
    for curve in track.curves { names.push_unique(curve.curve.upper_ascii()) }
  }

  for curve in @averages { names.push_unique(curve.upper_ascii()) }
  names
}

pub fn Config.column(self, curve: Str) -> Size {
  claim result < @curves().size and @curves()[result] == curve.upper_ascii()

  @curves().find(curve.upper_ascii()) else panic("every curve that's named is read")
}

pub fn Config.cutoffs_by_column(self) -> List<Cutoff> {
  claim result.size == @cutoffs.size
  claim every i in 0..result.size {
    result[i].column == @column(@cutoffs[i].curve)
      and identical(result[i].min, @cutoffs[i].min)
      and identical(result[i].max, @cutoffs[i].max)
  }

  @cutoffs.map(cutoff => Cutoff { column: @column(cutoff.curve), min: cutoff.min, max: cutoff.max })
}
