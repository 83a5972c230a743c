// What a reader should know before trusting the result. Each kind of note has a function.
import ./config { Config }
import ./depth { Depth, Distance }
import ./layers { Layer }
import ./readings { Row }
import ./summary { Summary }
import ./survey { Survey }
import ./tops { Top }
import ./well { Well }
import ./zones

// In the order that they're shown. `stated_ends` is where the log's header says that it reaches.
pub fn collect(
  well: Well,
  stated_ends: [Depth],
  survey: Survey,
  tops: [Top],
  picked: [Layer],
  summary: Summary?,
  config: Config,
) -> List<Text> {
  unit = config.depth_unit.name
  averaged: List<Text> = if summary is none { [] } else { config.averages }
  var notes = stated_ends.filter_map(end => on_lost_readings(well.rows, end, unit))
  for note in [
    on_late_survey_start(survey, unit),
    on_early_survey_end(survey, well.rows, tops, unit),
    on_missing_azimuth(survey),
    on_gaps(well, unit),
    on_left_out_readings(well),
    on_climbed_top(well, tops),
  ] {
    if note is some(text) { notes.push(text) }
  }

  notes.append(on_unlisted_nulls(well, picked, averaged, config))
  if summary is some(shown) and on_skipped_rock(shown, config) is some(text) { notes.push(text) }
  notes
}

fn short(depth: Distance) -> Text { depth.text().without_trailing_zeros() }

// A header's depths are often rounded, so an end that's within half a step has been reached.
fn on_lost_readings(rows: [Row], stated_end: Depth, unit: Str) -> Text? {
  (first, last) = (rows[0].measured, rows[rows.size - 1].measured)
  if first <= stated_end <= last { return none }
  nearest = if stated_end < first { first } else { last }
  shortfall: Distance = stated_end - nearest
  if shortfall.abs() * 2 <= readings.usual_step(rows) { return none }
  "The log's header says that it reaches {short(stated_end)} {unit}, but its readings stop at {short(nearest)} {unit}. Some may be lost."
}

fn on_late_survey_start(survey: Survey, unit: Str) -> Text? {
  if survey.start <= 0 { return none }
  "The survey starts at {short(survey.start)} {unit}. Above that, the hole is taken to bend evenly from vertical at depth zero."
}

fn on_early_survey_end(survey: Survey, rows: [Row], tops: [Top], unit: Str) -> Text? {
  end = survey.end()
  is_passed =
    rows[rows.size - 1].measured > end or tops.any(top => top.measured is some(at) and at > end)
  if not is_passed { return none }
  "The survey ends at {short(end)} {unit}. Below that, the hole is taken to go straight on."
}

fn on_missing_azimuth(survey: Survey) -> Text? {
  if not survey.assumes_bearing { return none }
  "The survey has no azimuth column (AZI), so the hole is taken to keep one bearing."
}

fn on_gaps(well: Well, unit: Str) -> Text? {
  if well.gaps == 0 { return none }
  gaps = well.gaps.with_noun("gap", "gaps")
  "The readings have {gaps} of over {short(well.max_gap)} {unit} (max_gap), which no curve or layer crosses."
}

fn on_left_out_readings(well: Well) -> Text? {
  if well.left_out == 0 { return none }
  count = well.left_out.with_noun("reading", "readings")
  "The hole climbs, so the result leaves out {count} at depths that it had already passed."
}

fn on_climbed_top(well: Well, tops: [Top]) -> Text? {
  top = try zones.first_climbed_top(well, tops)
  "The top \"{top.name}\" is shallower than a reading before it along the hole. Zones go by vertical depth, so its zone may hold rock logged before it."
}

// A value that's this low or lower may be a null that the config doesn't list.
const suspect_value = -999.0

// Only a `min` keeps such a value out of a layer. `averaged` has the curves whose means are shown.
fn on_unlisted_nulls(well: Well, picked: [Layer], averaged: [Text], config: Config) -> List<Text> {
  var notes = List<Text>()
  along = layers.readings_along(well, picked)
  for column, curve in config.curves() {
    cutoffs = config.cutoffs_by_column().filter(cutoff => cutoff.column == column)
    is_used = not cutoffs.is_empty() or averaged.any(name => config.column(name) == column)
    if not is_used or cutoffs.any(cutoff => cutoff.min is not none) { continue }
    for at in along {
      if well.rows[at].values[column] is some(value) and value <= suspect_value {
        place = "MD {short(well.rows[at].measured)} {config.depth_unit.name}"
        notes.push(
          "{curve} is {value} in a layer, at {place}. If that means missing, list it in null_values."
        )
        break
      }
    }
  }

  notes
}

fn on_skipped_rock(summary: Summary, config: Config) -> Text? {
  var curves = List<Text>()
  for at, mean in summary.total.means {
    if mean.weight < summary.total.net { curves.push_unique(config.averages[at]) }
  }

  if curves.is_empty() { return none }
  "Some net rock is left out of the means of {curves.join(", ")}, where values are missing."
}
