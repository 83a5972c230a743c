// Carries the claims on `pick`, which are about neighbors in depth, over to the hole.
part of study

import ../first_pass { counts, rank, starts_upward }
import ../layers { Cutoff, is_good, is_good_between, is_good_stretch }

// A reading is good by `cutoffs` just if it qualifies by the config.
spec fn agree(rows: [Row], config: Config, cutoffs: [Cutoff]) -> Bool {
  every row in rows { is_good(row, cutoffs) == qualifies(row, config) }
}

// The parts of the hole between one sample and the next overlap, so they leave out nothing.
proof fn stretch_is_good_throughout(logged: Well, cutoffs: [Cutoff], top: Int, base: Int) {
  spec samples = logged.samples

  require is_good_stretch(logged, cutoffs, top, base)

  claim every i in top..=base {
    every j in top..=base {
      is_good_between(logged, cutoffs, samples[i].row, samples[j].row)
    }
  }

  decreases base - top

  if base > top + 1 { stretch_is_good_throughout(logged, cutoffs, top, base - 1) }
}

// Where a reading is among the samples, if it counts.
spec fn position(logged: Well, row: Int) -> Int {
  logged.samples.find_where(sample => sample.row == row) else 0
}

// A first pass that isn't level is ranked in one direction, even if it begins with a level start.
proof fn pass_goes_one_way(depths: [Depth], first: Int, last: Int) {
  require 0 <= first <= last < depths.size
  require is_first_pass(depths, first, last), depths[first] != depths[last]

  claim every at in first..=last {
    rank(depths, at) == if depths[first] < depths[last] { at } else { -1 - at }
  }
}

proof fn pass_is_picked(
  logged: Well,
  depths: [Depth],
  config: Config,
  cutoffs: [Cutoff],
  picked: [Layer],
  first: Int,
  last: Int,
) {
  spec samples = logged.samples

  require agree(logged.rows, config, cutoffs)
  require deserves_flag(logged.rows, depths, config, logged.max_gap, first, last)
  require every sample in samples {
    sample.row < depths.size and sample.vertical == depths[sample.row]
  }

  require every at in first..=last {
    any sample in samples { sample.row == at }
  }

  require every i in 0..samples.size {
    every j in i + 1..samples.size { rank(depths, samples[i].row) < rank(depths, samples[j].row) }
  }

  require every layer in picked { layer.last < samples.size }
  require layers.misses_none(picked, logged, cutoffs, config.min_thickness)

  claim is_flagged(logged, picked, first, last)

  pass_goes_one_way(depths, first, last)
  top = min(position(logged, first), position(logged, last))
  base = max(position(logged, first), position(logged, last))
  prove every i in top..=base { first <= samples[i].row <= last }
  prove every row in first..=last {
    top <= position(logged, row) <= base and samples[position(logged, row)].row == row
  }

  prove is_good_stretch(logged, cutoffs, top, base)
  prove is_thick_enough(samples[top].vertical, samples[base].vertical, config)
  prove any layer in picked { layer.first <= top and base <= layer.last }
}
