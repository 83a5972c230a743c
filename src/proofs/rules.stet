// Carries the claims on `pick`, which are about neighbors in depth, over to the hole.
part of rules

import ../first_pass { counts, rank, starts_upward }
import ../layers { Cutoff, is_good, is_good_between, is_good_stretch }

// A reading is good by `cutoffs` just if it qualifies by the config.
pub spec fn agree(rows: [Row], config: Config, cutoffs: [Cutoff]) -> Bool {
  every row in rows { is_good(row, cutoffs) == qualifies(row, config) }
}

// The parts of the hole between one sample and the next overlap, so they leave out nothing.
proof fn stretch_is_good_throughout(logged: Well, cutoffs: [Cutoff], top: Int, base: Int) {
  spec samples = logged.samples

  require is_good_stretch(logged, cutoffs, top, base)

  claim every i in top..=base {
    every j in top..=base {
      is_good_between(logged, cutoffs, samples[i].row, samples[j].row)
    }
  }

  decreases base - top

  if base > top + 1 { stretch_is_good_throughout(logged, cutoffs, top, base - 1) }
}

pub proof fn picked_rock_is_good(logged: Well, config: Config, cutoffs: [Cutoff], picked: [Layer]) {
  spec (rows, samples) = (logged.rows, logged.samples)

  require agree(rows, config, cutoffs)
  require every layer in picked { is_good_stretch(logged, cutoffs, layer.first, layer.last) }

  claim flags_only_good_rock(picked, logged, rows, config)

  prove every layer in picked {
    every i in layer.first..=layer.last {
      every j in layer.first..=layer.last {
        is_good_between(logged, cutoffs, samples[i].row, samples[j].row)
      }
    }
  } by {
    stretch_is_good_throughout(logged, cutoffs, layer.first, layer.last)
  }

  // The same, by the config's own cutoffs. Without this step, the proof needs a long search.
  prove every a in 0..rows.size {
    every b in a..rows.size {
      if is_good_between(logged, cutoffs, a, b) { is_good_rock(rows, config, logged.max_gap, a, b) }
    }
  }
}

// Where a reading is among the samples, if it counts.
spec fn position(logged: Well, row: Int) -> Int {
  logged.samples.find_where(sample => sample.row == row) else 0
}

// A first pass that isn't level is ranked in one direction, even if it begins with a level start.
proof fn pass_goes_one_way(depths: [Depth], first: Int, last: Int) {
  require 0 <= first <= last < depths.size
  require is_first_pass(depths, first, last), depths[first] != depths[last]

  claim every at in first..=last {
    rank(depths, at) == if depths[first] < depths[last] { at } else { -1 - at }
  }
}

// Each reading that counts is a sample at its own depth, and they're in order of rank.
pub spec fn has_first_passes(logged: Well, depths: [Depth]) -> Bool {
  samples = logged.samples
  (every sample in samples {
    sample.row < depths.size and sample.vertical == depths[sample.row]
  })
    and (every at in 0..depths.size {
      if counts(depths, at) {
        any sample in samples { sample.row == at }
      }
    })
    and every i in 0..samples.size {
      every j in i + 1..samples.size { rank(depths, samples[i].row) < rank(depths, samples[j].row) }
    }
}

proof fn pass_is_picked(
  logged: Well,
  depths: [Depth],
  config: Config,
  cutoffs: [Cutoff],
  picked: [Layer],
  first: Int,
  last: Int,
) {
  spec samples = logged.samples

  require agree(logged.rows, config, cutoffs)
  require deserves_flag(logged.rows, depths, config, logged.max_gap, first, last)
  require has_first_passes(logged, depths)
  require every layer in picked { layer.last < samples.size }
  require layers.misses_none(picked, logged, cutoffs, config.min_thickness)

  claim is_flagged(logged, picked, first, last)

  pass_goes_one_way(depths, first, last)
  top = min(position(logged, first), position(logged, last))
  base = max(position(logged, first), position(logged, last))
  prove every i in top..=base { first <= samples[i].row <= last }
  prove every row in first..=last {
    top <= position(logged, row) <= base and samples[position(logged, row)].row == row
  }

  prove is_good_stretch(logged, cutoffs, top, base)
  prove is_thick_enough(samples[top].vertical, samples[base].vertical, config)
  prove any layer in picked { layer.first <= top and base <= layer.last }
}

pub proof fn good_rock_is_picked(
  logged: Well,
  depths: [Depth],
  config: Config,
  cutoffs: [Cutoff],
  picked: [Layer],
) {
  spec rows = logged.rows

  require agree(rows, config, cutoffs)
  require has_first_passes(logged, depths)
  require every layer in picked { layer.last < logged.samples.size }
  require layers.misses_none(picked, logged, cutoffs, config.min_thickness)

  claim flags_all_good_rock(picked, logged, rows, depths, config)

  prove every first in 0..rows.size {
    every last in first..rows.size {
      if deserves_flag(rows, depths, config, logged.max_gap, first, last) {
        is_flagged(logged, picked, first, last)
      }
    }
  } by {
    pass_is_picked(logged, depths, config, cutoffs, picked, first, last)
  }
}
