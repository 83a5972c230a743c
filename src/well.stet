// The readings, and those that count in order of vertical depth, which is how they're drawn.
import ./depth { Depth, Distance }
import ./first_pass { counts, rank }
import ./readings { Row }
import ./survey { Survey }

// A reading that counts.
pub data Sample {
  row: Size,  // its position among all of the readings
  measured: Depth,
  vertical: Depth,
  is_joined: Bool,  // whether a curve runs to it from the sample above
}

pub type Well {
  pub readonly rows: List<Row>,  // in their order along the hole, left out or not
  pub readonly samples: List<Sample>,
  pub readonly max_gap: Distance,
  pub readonly gaps: Int,      // how many steps were over max_gap, up to the last reading to count
  pub readonly left_out: Int,  // how many readings were between depths that had been reached
}
  claim every sample in @samples {
    sample.row < @rows.size and sample.measured == @rows[sample.row].measured
  }

  // The samples never go back up, so no rock appears twice.
  claim every i in 0..@samples.size {
    every j in i..@samples.size { @samples[i].vertical <= @samples[j].vertical }
  }

  // Samples are joined just if they're neighbors along the hole too, and the step isn't a gap.
  claim every i in 0..@samples.size {
    @samples[i].is_joined == (i > 0 and adjoins(@samples[i], @samples[i - 1], @max_gap))
  }

spec fn adjoins(a: Sample, b: Sample, max_gap: Distance) -> Bool {
  (a.row == b.row + 1 and a.measured - b.measured <= max_gap)
    or (b.row == a.row + 1 and b.measured - a.measured <= max_gap)
}

// Whether the step to reading number `at` is too long for a curve or a layer to cross.
pub fn is_gap(rows: [Row], at: Int, max_gap: Distance) -> Bool {
  rows[at].measured - rows[at - 1].measured > max_gap
}

pub fn vertical_depths(rows: [Row], survey: Survey) -> List<Depth> {
  claim result.size == rows.size
  claim every at in 0..rows.size { result[at] == survey.vertical_depth(rows[at].measured) }

  rows.map(row => survey.vertical_depth(row.measured))
}

pub fn Well.new(take rows: List<Row>, survey: Survey, max_gap: Distance) -> Well {
  spec depths = vertical_depths(old rows, survey)

  // The readings are all kept, and a sample is at the depth that the survey gives for its own.
  claim identical(result.rows, old rows)
  claim every sample in result.samples { sample.vertical == survey.vertical_depth(sample.measured) }

  // A reading is left out just if it's strictly between two earlier ones.
  claim every sample in result.samples { counts(depths, sample.row) }
  claim every at in 0..depths.size {
    if counts(depths, at) {
      any sample in result.samples { sample.row == at }
    }
  }

  // The readings keep their order, down or up, and none is used twice.
  claim every i in 0..result.samples.size {
    every j in i + 1..result.samples.size {
      rank(depths, result.samples[i].row) < rank(depths, result.samples[j].row)
    }
  }

  // No reading is dropped without being counted.
  claim result.samples.size + result.left_out == depths.size
  claim result.max_gap == max_gap

  verticals = vertical_depths(rows, survey)
  order = first_pass.order(verticals)
  samples = List.filled_by(order.size, i => Sample {
    row: order[i],
    measured: rows[order[i]].measured,
    vertical: verticals[order[i]],
    is_joined: i > 0
      and (order[i] - order[i - 1]).abs() == 1
      and not is_gap(rows, max(order[i], order[i - 1]), max_gap),
  })

  var gaps = 0
  if order.max() is some(last) {
    for at in 1..last + 1 {
      if is_gap(rows, at, max_gap) { gaps += 1 }
    }
  }

  left_out = rows.size - samples.size
  Well { rows, samples, max_gap, gaps, left_out }
}

// How far along the hole it first reached a vertical depth, if that's among the readings.
pub fn Well.measured_at(self, vertical: Distance) -> Distance? {
  index = @samples.partition_point(sample => sample.vertical < vertical)
  below = try @samples.get(index)
  if below.vertical == vertical {
    end = @samples.partition_point(sample => sample.vertical <= vertical)
    return @samples[index..end].map(sample => sample.measured).min()
  }

  if not below.is_joined { return none }
  above = @samples[index - 1]
  step: Distance = below.measured - above.measured
  part = step.mul_div(
    (vertical - above.vertical).units,
    (below.vertical - above.vertical).units,
    :half_up,
  ) else panic("a part of a step is no longer than the step")
  above.measured + part
}
