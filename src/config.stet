// The team's settings, which are read from JSON and can be shared between wells.
import json { Json }
import ./depth { Depth }
import ./input { Invalid }
import ./layers { Cutoff, Length }

pub table DepthUnit | spellings: List<Text> {
  m                 | ["m", "meter", "meters", "metre", "metres"]
  ft                | ["f", "ft", "foot", "feet"]
}

pub data NamedCutoff { curve: Text, min: F64?, max: F64? }
  where not (min is some(low) and max is some(high) and low > high), "has a min above its max"

type Cutoffs = List<NamedCutoff> where not it.is_empty(), "must have at least one cutoff"
type Thickness = Length where it >= 0, "can't be negative"
type Gap = Depth where it > 0, "must be above zero"

pub data Config {
  depth_unit: DepthUnit = :m,
  cutoffs: Cutoffs,
  min_thickness: Thickness = 0,
  max_gap: Gap?,

  // A null that was taken for a reading would pass any cutoff that only has a max.
  null_values: List<F64> = [-999.25, -999.0, -9999.0],
}

Config is Json

pub fn read(text: Str) -> Config {
  json.decode_strict<Config>(text, accepts_non_finite: false) catch e {
    fail Invalid { message: "{e}" }
  }
}

// The curves to read. A sample's values are in this order.
pub fn Config.curves(self) -> List<Text> {
  var names = List<Text>()
  for cutoff in @cutoffs { names.push_unique(cutoff.curve.upper_ascii()) }
  names
}

pub fn Config.column(self, curve: Str) -> Size {
  @curves().find(curve.upper_ascii()) else panic("every curve that's named is read")
}

pub fn Config.cutoffs_by_column(self) -> List<Cutoff> {
  @cutoffs.map(cutoff => Cutoff { column: @column(cutoff.curve), min: cutoff.min, max: cutoff.max })
}
