// The main rules on layers, in terms of the readings, the survey and the team's config. `Study.new`
// claims all four. Nothing here runs, and it's kept apart from the code that picks the layers.
part proofs/rules

import ./config { Config }
import ./depth { Depth, Distance, rounded }
import ./first_pass { is_deepest_yet, is_shallowest_yet }
import ./layers { Layer }
import ./readings { Row }
import ./survey { Survey }
import ./well { Well }

// Nobody is sent to a layer with a bad or missing reading anywhere along its part of the hole,
// which is between any two of its samples, and takes in the readings that were left out.
pub spec fn flags_only_good_rock(
  picked: [Layer],
  logged: Well,
  rows: [Row],
  config: Config,
) -> Bool {
  samples = logged.samples
  every layer in picked {
    every i in layer.first..=layer.last {
      every j in layer.first..=layer.last {
        if samples[i].row <= samples[j].row {
          is_good_rock(rows, config, logged.max_gap, samples[i].row, samples[j].row)
        }
      }
    }
  }
}

// Nor is anyone sent to one that the survey makes thinner than the team's minimum.
pub spec fn flags_nothing_too_thin(
  picked: [Layer],
  logged: Well,
  rows: [Row],
  survey: Survey,
  config: Config,
) -> Bool {
  every layer in picked {
    (first, last) = (logged.samples[layer.first].row, logged.samples[layer.last].row)
    layer.first < layer.last
      and layer.top == rounded(survey.vertical_depth(rows[first].measured))
      and layer.base == rounded(survey.vertical_depth(rows[last].measured))
      and layer.base - layer.top >= config.min_thickness
  }
}

pub spec fn counts_no_rock_twice(picked: [Layer]) -> Bool {
  every i in 0..picked.size {
    every j in i + 1..picked.size { picked[i].base <= picked[j].top }
  }
}

// No good rock that's thick enough is missed or split, whether the hole first met it falling or
// rising. `depths` has the vertical depth of each reading.
pub spec fn flags_all_good_rock(
  picked: [Layer],
  logged: Well,
  rows: [Row],
  depths: [Depth],
  config: Config,
) -> Bool {
  every first in 0..rows.size {
    every last in first..rows.size {
      if deserves_flag(rows, depths, config, logged.max_gap, first, last) {
        is_flagged(logged, picked, first, last)
      }
    }
  }
}

// Every measurement that the team has a cutoff for is present, and within its limits.
spec fn qualifies(row: Row, config: Config) -> Bool {
  every cutoff in config.cutoffs {
    column = config.column(cutoff.curve)
    column < row.values.size
      and row.values[column] is some(value)
      and (if cutoff.min is some(low) { value >= low })
      and (if cutoff.max is some(high) { value <= high })
  }
}

// The readings from `first` to `last` all qualify, and no step between them is a gap.
spec fn is_good_rock(
  rows: [Row],
  config: Config,
  max_gap: Distance,
  first: Int,
  last: Int,
) -> Bool {
  0 <= first <= last < rows.size and every at in first..=last {
    qualifies(rows[at], config)
      and (at == first or rows[at].measured - rows[at - 1].measured <= max_gap)
  }
}

// None of the readings from `first` to `last` comes after a deeper one, or none after a shallower.
spec fn is_first_pass(depths: [Depth], first: Int, last: Int) -> Bool {
  (every at in first..=last { is_deepest_yet(depths, at) })
    or (every at in first..=last { is_shallowest_yet(depths, at) })
}

spec fn is_thick_enough(top: Depth, base: Depth, config: Config) -> Bool {
  thickness = rounded(base) - rounded(top)
  thickness >= config.min_thickness and thickness > 0
}

spec fn deserves_flag(
  rows: [Row],
  depths: [Depth],
  config: Config,
  max_gap: Distance,
  first: Int,
  last: Int,
) -> Bool {
  is_good_rock(rows, config, max_gap, first, last)
    and last < depths.size
    and is_first_pass(depths, first, last)
    and (is_thick_enough(depths[first], depths[last], config)
      or is_thick_enough(depths[last], depths[first], config))
}

spec fn has_reading(logged: Well, layer: Layer, row: Int) -> Bool {
  layer.last < logged.samples.size
    and any i in layer.first..=layer.last { logged.samples[i].row == row }
}

// One layer has all of the readings from `first` to `last`.
spec fn is_flagged(logged: Well, picked: [Layer], first: Int, last: Int) -> Bool {
  any layer in picked {
    every row in first..=last { has_reading(logged, layer, row) }
  }
}
