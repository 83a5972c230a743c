// All that's known about one well, ready to print or draw.
import ./config { Config, DepthUnit }
import ./depth { Depth }
import ./input { Invalid }
import ./las
import ./layers { Layer }
import ./readings { Readings, has_no_null, runs_down }
import ./survey { Survey }
import ./well { Well }

pub data Study {
  title: Text,
  config: Config,
  units: List<Text>,  // for each of the config's curves
  well: Well,
  layers: List<Layer>,
  notes: List<Text>,  // what a reader should know before trusting the result
}

pub fn read_readings(text: Str, config: Config) -> Readings {
  claim if succeeds {
    runs_down(result.rows) and has_no_null(result.rows, config.null_values)
  }

  found = if las.is_las(text) {
    las.read(text, config.curves(), config.null_values)
  } else {
    readings.read_csv(text, config.curves(), config.null_values)
  }

  check_depth_unit(found.depth_unit, config.depth_unit)
  found
}

fn check_depth_unit(written: Str, expected: DepthUnit) {
  if written.is_empty() or expected.spellings.has(written.lower_ascii()) { return }
  fail Invalid { message: "the depths are in {written}, but depth_unit is \"{expected.name}\"" }
}

fn notes_on(well: Well, survey_end: Depth, logged_end: Depth, unit: Str) -> List<Text> {
  var notes = List<Text>()
  if logged_end > survey_end {
    end = survey_end.text().without_trailing_zeros()
    notes.push("The survey ends at {end} {unit}. Below that, the hole is taken to go straight on.")
  }

  if well.gaps > 0 {
    gaps = well.gaps.with_noun("gap", "gaps")
    limit = well.max_gap.text().without_trailing_zeros()
    notes.push(
      "The readings have {gaps} of over {limit} {unit} (max_gap), which no curve or layer crosses."
    )
  }

  if well.left_out > 0 {
    count = well.left_out.with_noun("reading", "readings")
    notes.push(
      "The hole climbs, so the result leaves out {count} at depths that it had already passed."
    )
  }

  notes
}

pub fn Study.new(title: Str, take found: Readings, survey: Survey, config: Config) -> Study {
  logged_end = found.rows[found.rows.size - 1].measured
  max_gap = config.max_gap else well.usual_max_gap(found.rows)
  logged = Well(take found.rows, survey, max_gap)
  Study {
    title,
    config,
    units: found.units,
    layers: layers.pick(logged, config.cutoffs_by_column(), config.min_thickness),
    notes: notes_on(logged, survey.end(), logged_end, config.depth_unit.name),
    well: logged,
  }
}
