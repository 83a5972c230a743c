// Carries the claims on `pick`, which are about samples, over to the readings.
part of study

import ../layers { Cutoff, is_good, is_good_stretch }

// Each sample is at its reading's place in the hole, and is good just if that reading qualifies.
spec fn stands_for(logged: Well, rows: [Row], config: Config, cutoffs: [Cutoff]) -> Bool {
  every sample in logged.samples {
    sample.row < rows.size
      and sample.measured == rows[sample.row].measured
      and is_good(sample, cutoffs) == qualifies(rows[sample.row], config)
  }
}

spec fn keeps_order(samples: [well.Sample]) -> Bool {
  every i in 0..samples.size {
    every j in i + 1..samples.size { samples[i].row < samples[j].row }
  }
}

// Where a reading is among the samples, if it was kept.
spec fn position(logged: Well, row: Int) -> Int {
  logged.samples.find_where(sample => sample.row == row) else 0
}

proof fn good_rock_is_stretch(
  logged: Well,
  rows: [Row],
  config: Config,
  cutoffs: [Cutoff],
  first: Int,
  last: Int,
) {
  spec samples = logged.samples
  spec top = position(logged, first)
  spec base = position(logged, last)

  require stands_for(logged, rows, config, cutoffs), keeps_order(samples)
  require is_good_rock(rows, config, logged.max_gap, first, last)
  require every at in first..=last {
    any sample in samples { sample.row == at }
  }

  claim is_good_stretch(samples, cutoffs, top, base)
  claim samples[top].row == first and samples[base].row == last

  decreases last - first

  if last > first {
    good_rock_is_stretch(logged, rows, config, cutoffs, first, last - 1)

    // No sample can come between those of two neighboring readings.
    prove base == position(logged, last - 1) + 1
  }
}

proof fn stretches_are_good_rock(logged: Well, rows: [Row], config: Config, cutoffs: [Cutoff]) {
  spec samples = logged.samples

  require stands_for(logged, rows, config, cutoffs)

  claim every top in 0..samples.size {
    every base in top..samples.size {
      if is_good_stretch(samples, cutoffs, top, base) {
        is_good_rock(rows, config, logged.max_gap, samples[top].row, samples[base].row)
      }
    }
  }
}

proof fn good_rock_is_picked(
  logged: Well,
  rows: [Row],
  config: Config,
  cutoffs: [Cutoff],
  picked: [Layer],
  first: Int,
  last: Int,
) {
  spec samples = logged.samples

  require stands_for(logged, rows, config, cutoffs), keeps_order(samples)
  require is_good_rock(rows, config, logged.max_gap, first, last)
  require every at in first..=last {
    any sample in samples { sample.row == at }
  }

  require is_thick_enough(
    samples[position(logged, first)].vertical,
    samples[position(logged, last)].vertical,
    config,
  )
  require every layer in picked { layer.first <= layer.last < samples.size }
  require layers.misses_none(picked, samples, cutoffs, config.min_thickness)

  claim is_flagged(logged, picked, first, last)

  good_rock_is_stretch(logged, rows, config, cutoffs, first, last)
}
