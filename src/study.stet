// All that's known about one well, ready to print or draw.
part proofs/study

import ./config { Config }
import ./depth { Depth, Distance }
import ./first_pass { is_deepest_yet, is_shallowest_yet }
import ./layers { Layer }
import ./listing { Entry, lists_all, lists_zone }
import ./notes
import ./readings { Readings, Row }
import ./summary { Summary, adds_up, has_true_nets, is_one_row_of }
import ./survey { Survey }
import ./tops { Top }
import ./well { Sample, Well }
import ./zones { Zone }

pub data Study {
  title: Text,
  config: Config,
  units: List<Text>,  // for each of the config's curves
  well: Well,
  layers: List<Layer>,
  listed: List<Entry>,  // what the table and the flags show of the layers
  only: Zone?,          // if one zone is shown by itself
  tops: List<Top>,
  summary: Summary?,  // if there are tops, and it's to be shown
  notes: List<Text>,  // what a reader should know before trusting the result
}

// Every measurement that the team has a cutoff for is present, and within its limits.
spec fn qualifies(row: Row, config: Config) -> Bool {
  every cutoff in config.cutoffs {
    column = config.column(cutoff.curve)
    column < row.values.size
      and row.values[column] is some(value)
      and (if cutoff.min is some(low) { value >= low })
      and (if cutoff.max is some(high) { value <= high })
  }
}

// The readings from `first` to `last` all qualify, and no step between them is a gap.
spec fn is_good_rock(
  rows: [Row],
  config: Config,
  max_gap: Distance,
  first: Int,
  last: Int,
) -> Bool {
  0 <= first <= last < rows.size and every at in first..=last {
    qualifies(rows[at], config)
      and (at == first or rows[at].measured - rows[at - 1].measured <= max_gap)
  }
}

// None of the readings from `first` to `last` comes after a deeper one, or none after a shallower.
spec fn is_first_pass(depths: [Depth], first: Int, last: Int) -> Bool {
  (every at in first..=last { is_deepest_yet(depths, at) })
    or (every at in first..=last { is_shallowest_yet(depths, at) })
}

spec fn is_thick_enough(top: Depth, base: Depth, config: Config) -> Bool {
  thickness = layers.rounded(base) - layers.rounded(top)
  thickness >= config.min_thickness and thickness > 0
}

spec fn deserves_flag(
  rows: [Row],
  depths: [Depth],
  config: Config,
  max_gap: Distance,
  first: Int,
  last: Int,
) -> Bool {
  is_good_rock(rows, config, max_gap, first, last)
    and last < depths.size
    and is_first_pass(depths, first, last)
    and (is_thick_enough(depths[first], depths[last], config)
      or is_thick_enough(depths[last], depths[first], config))
}

spec fn has_reading(logged: Well, layer: Layer, row: Int) -> Bool {
  layer.last < logged.samples.size
    and any i in layer.first..=layer.last { logged.samples[i].row == row }
}

// One layer has all of the readings from `first` to `last`.
spec fn is_flagged(logged: Well, picked: [Layer], first: Int, last: Int) -> Bool {
  any layer in picked {
    every row in first..=last { has_reading(logged, layer, row) }
  }
}

pub fn Study.new(
  title: Str,
  take found: Readings,
  survey: Survey,
  config: Config,
  tops: [Top] = [],
  wants_summary: Bool = true,
) -> Study {
  spec rows = (old found).rows
  spec depths = well.vertical_depths(rows, survey)
  spec samples = result.well.samples

  claim if config.max_gap is some(limit) { result.well.max_gap == limit }

  // Nobody is sent to a layer with a bad or missing reading anywhere along its part of the hole,
  // which is between any two of its samples, and takes in the readings that were left out.
  claim every layer in result.layers {
    every i in layer.first..=layer.last {
      every j in layer.first..=layer.last {
        if samples[i].row <= samples[j].row {
          is_good_rock(rows, config, result.well.max_gap, samples[i].row, samples[j].row)
        }
      }
    }
  }

  // Nor is anyone sent to one that the survey makes thinner than the team's minimum.
  claim every layer in result.layers {
    (first, last) = (samples[layer.first].row, samples[layer.last].row)
    layer.first < layer.last
      and layer.top == layers.rounded(survey.vertical_depth(rows[first].measured))
      and layer.base == layers.rounded(survey.vertical_depth(rows[last].measured))
      and layer.base - layer.top >= config.min_thickness
  }

  // No rock is counted twice.
  claim every i in 0..result.layers.size {
    every j in i + 1..result.layers.size { result.layers[i].base <= result.layers[j].top }
  }

  // No good rock that's thick enough is missed or split, whether the hole first met it falling or
  // rising.
  claim every first in 0..rows.size {
    every last in first..rows.size {
      if deserves_flag(rows, depths, config, result.well.max_gap, first, last) {
        is_flagged(result.well, result.layers, first, last)
      }
    }
  }

  // Wherever the tops fall, the zones' Net is all of the layers' rock, and only what was logged.
  claim (result.summary is not none) == (wants_summary and tops.size > 0)
  claim if result.summary is some(shown) {
    adds_up(shown, result.layers) and has_true_nets(shown, result.layers)
  }

  // Until it's narrowed, it shows all of the layers, whole.
  claim result.only is none and lists_all(result.listed, result.layers)

  max_gap = config.max_gap else readings.usual_max_gap(found.rows)
  logged = Well(take found.rows, survey, max_gap)
  cutoffs = config.cutoffs_by_column()
  picked = layers.pick(logged, cutoffs, config.min_thickness)
  prove agree(rows, config, cutoffs)
  prove every layer in picked {
    every i in layer.first..=layer.last {
      every j in layer.first..=layer.last {
        is_good_between(logged, cutoffs, logged.samples[i].row, logged.samples[j].row)
      }
    }
  } by {
    stretch_is_good_throughout(logged, cutoffs, layer.first, layer.last)
  }

  // The same, by the config's own cutoffs. Without this step, the proof needs a long search.
  prove every a in 0..rows.size {
    every b in a..rows.size {
      if is_good_between(logged, cutoffs, a, b) { is_good_rock(rows, config, max_gap, a, b) }
    }
  }

  prove every first in 0..rows.size {
    every last in first..rows.size {
      if deserves_flag(rows, depths, config, max_gap, first, last) {
        is_flagged(logged, picked, first, last)
      }
    }
  } by {
    pass_is_picked(logged, depths, config, cutoffs, picked, first, last)
  }

  summary: Summary? = if wants_summary and not tops.is_empty() {
    Summary(logged, picked, tops, config)
  } else {
    none
  }

  Study {
    title,
    config,
    units: found.units,
    listed: listing.whole(picked),
    layers: picked,
    only: none,
    tops,
    summary,
    notes: notes.collect(logged, found.stated_ends, survey, tops, picked, summary, config),
    well: logged,
  }
}

// Shows just the zone with this name. The layers and the notes are still those of the whole well.
pub fn Study.narrow(edit self, name: Str) {
  proved require if @summary is some(whole) { has_true_nets(whole, @layers) }

  // Choosing a zone never changes which rock qualifies, or the notes.
  claim @layers == old @layers and identical(@well, old @well) and @notes == old @notes
  claim if succeeds {
    @only is some(chosen) and lists_zone(@listed, @layers, chosen)
  }

  // The summary keeps the zone's row, whose Net is what the table's rows add up to.
  claim if succeeds and (old @summary) is some(whole) {
    @only is some(chosen)
      and @summary is some(shown)
      and is_one_row_of(shown, whole, chosen)
      and shown.total.net.units == @listed.sum(entry => entry.base.units - entry.top.units)
  }

  zone = zones.named(zones.of_well(@well, @tops), name)
  @listed = listing.in_zone(@layers, zone)
  @summary = @summary?.only(zone)
  @tops.retain(top => top.vertical == zone.top or top.vertical == zone.base)
  @only = zone
}

// The readings that the chart draws.
pub fn Study.drawn(self) -> [Sample] {
  if @only is some(zone) { zone.samples_of(@well) } else { @well.samples }
}
