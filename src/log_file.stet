// Reads the file of readings, whether it's LAS or CSV, for a team's config.
import ./config { Config, DepthUnit }
import ./input { Invalid }
import ./las
import ./readings { Readings, has_no_null, runs_down }

pub fn read(text: Str, config: Config) -> Readings {
  claim if succeeds {
    runs_down(result.rows) and has_no_null(result.rows, config.null_values)
  }

  found = if las.is_las(text) {
    las.read(text, config.curves(), config.null_values)
  } else {
    readings.read_csv(text, config.curves(), config.null_values)
  }

  for unit in found.depth_units { check_depth_unit(unit, config.depth_unit) }
  found
}

fn check_depth_unit(written: Str, expected: DepthUnit) {
  if expected.is_spelled(written) { return }
  fail Invalid { message: "the depths are in {written}, but depth_unit is \"{expected.name}\"" }
}
