// The readings in order of vertical depth, which is how they're drawn and judged.
import ./depth { Depth, Distance }
import ./readings { Row }
import ./survey { Survey }

pub data Sample {
  row: Size,  // the position of its reading among all of them, for the claims
  measured: Depth,
  vertical: Depth,
  is_joined: Bool,  // false if readings are missing between this sample and the one before
  values: List<F64?>,
}

pub type Well {
  pub readonly samples: List<Sample>,
  pub readonly max_gap: Distance,
  pub readonly gaps: Int,      // how many steps between readings were longer than max_gap
  pub readonly left_out: Int,  // how many readings were above a depth that had been reached
}
  // The samples never go back up, so no rock appears twice.
  claim every i in 0..@samples.size {
    every j in i..@samples.size { @samples[i].vertical <= @samples[j].vertical }
  }

  // Samples are joined just if no reading was left out between them, and the step isn't a gap.
  claim every i in 0..@samples.size {
    @samples[i].is_joined == (i > 0 and follows(@samples[i], @samples[i - 1], @max_gap))
  }

spec fn follows(sample: Sample, previous: Sample, max_gap: Distance) -> Bool {
  sample.row == previous.row + 1 and sample.measured - previous.measured <= max_gap
}

pub fn Well.new(take rows: List<Row>, survey: Survey, max_gap: Distance) -> Well {
  spec logged = old rows

  // A sample has its own reading's values, at the depth that the survey gives for that reading.
  claim every sample in result.samples {
    sample.row < logged.size
      and sample.measured == logged[sample.row].measured
      and identical(sample.values, logged[sample.row].values)
      and sample.vertical == survey.vertical_depth(sample.measured)
  }

  // The readings keep their order, and none is used twice.
  claim every i in 0..result.samples.size {
    every j in i + 1..result.samples.size { result.samples[i].row < result.samples[j].row }
  }

  // A reading is left out only if an earlier one was deeper.
  claim every at in 0..logged.size {
    any sample in result.samples {
      sample.row == at
        or (sample.row < at and sample.vertical > survey.vertical_depth(logged[at].measured))
    }
  }

  // No reading is dropped without being counted.
  claim result.samples.size + result.left_out == logged.size
  claim result.max_gap == max_gap

  var samples = List<Sample>(), gaps = 0, left_out = 0, was_left_out = false
  for index, row in take rows {
    invariant if samples.last() is some(last) {
      last.row < index and was_left_out == (last.row + 1 < index)
    }

    vertical = survey.vertical_depth(row.measured)
    var is_joined = false
    if samples.last() is some(previous) {
      if vertical < previous.vertical {
        left_out += 1
        was_left_out = true
        continue
      }

      if not was_left_out {
        is_joined = row.measured - previous.measured <= max_gap
        if not is_joined { gaps += 1 }
      }
    }

    samples.push(Sample {
      row: index,
      measured: row.measured,
      vertical,
      is_joined,
      values: take row.values,
    })

    was_left_out = false
  }

  Well { samples, max_gap, gaps, left_out }
}

// How far along the hole it first reached a vertical depth, if that's among the readings.
pub fn Well.measured_at(self, vertical: Distance) -> Distance? {
  index = @samples.partition_point(sample => sample.vertical < vertical)
  below = try @samples.get(index)
  if below.vertical == vertical { return below.measured }
  if not below.is_joined { return none }
  above = @samples[index - 1]
  step: Distance = below.measured - above.measured
  part = step.mul_div(
    (vertical - above.vertical).units,
    (below.vertical - above.vertical).units,
    :half_up,
  ) else panic("a part of a step is no longer than the step")
  above.measured + part
}
