// The depth axis: how far down the chart each vertical depth is, in hundredths of a pixel.
import ./config { DepthUnit }
import ./depth { Distance }
import ./input { Invalid }
import ./wrap { Height, max_height }

// At 96 pixels to the inch, as in CSS, so that the chart is true to scale when it's printed.
const micrometers_per_inch = 25_400
const hundredths_per_inch = 9600
const min_grid_spacing = 1200

pub type Axis {
  pub readonly top: Distance,
  pub readonly bottom: Distance,
  step: Distance,  // between grid lines
  pub readonly unit: DepthUnit,
  pub readonly ratio: Int,
}

// A horizontal grid line. The major ones are labeled.
pub data Tick { depth: Distance, is_major: Bool }

// Enlarged `ratio` times, the size on paper is the distance, to within a hundredth of a pixel. A
// hundredth is 254/96 micrometers, and a distance has 10,000 parts to the unit.
spec fn is_true_to_scale(hundredths: Int, distance: Distance, unit: DepthUnit, ratio: Int) -> Bool {
  real = distance.units * unit.micrometers * 96
  hundredth = ratio * 254 * 10_000
  (hundredths * hundredth - real).abs() <= hundredth
}

fn drawn_size(distance: Distance, unit: DepthUnit, ratio: Int) -> Int {
  require ratio >= 1
  claim is_true_to_scale(result, distance, unit, ratio)

  full_size = distance.units.mul_div(
    unit.micrometers * hundredths_per_inch,
    Distance(1).units * micrometers_per_inch,
    :half_up,
  ) else panic("depths are limited")
  full_size.mul_div(1, ratio, :half_up) else panic("the ratio is at least 1")
}

// The first of 0.001, 0.002, 0.01, 0.02 and so on that leaves room between grid lines. Five of any
// of those make a round number to label.
fn grid_step(unit: DepthUnit, ratio: Int) -> Distance {
  var decade: Distance = 0.001
  while decade <= Distance(depth.max_depth) {
    for step in [decade, decade * 2] {
      if drawn_size(step, unit, ratio) >= min_grid_spacing { return step }
    }

    decade = decade * 10
  }

  fail Invalid { message: "even the deepest well would be too small to see, so lower depth_scale" }
}

// The axis runs from a labeled depth at or above `shallowest` to one at or below `deepest`.
pub fn Axis.new(shallowest: Distance, deepest: Distance, unit: DepthUnit, ratio: Int) -> Axis {
  claim if succeeds { result.top <= shallowest and deepest <= result.bottom }
  claim if succeeds { result.unit == unit and result.ratio == ratio }

  step = grid_step(unit, ratio)
  major = step * 5
  top = major * shallowest.units.floor_div(major.units)
  bottom = max(major * deepest.units.ceil_div(major.units), top + major)
  if drawn_size(bottom - top, unit, ratio) > max_height {
    pixels = (max_height / 100).with_commas()
    fail Invalid { message: "the chart would be over {pixels} pixels tall, so raise depth_scale" }
  }

  Axis { top, bottom, step, unit, ratio }
}

pub fn Axis.y(self, vertical: Distance) -> Height {
  require @top <= vertical <= @bottom
  claim is_true_to_scale(result, vertical - @top, @unit, @ratio)

  drawn_size(vertical - @top, @unit, @ratio)
}

pub fn Axis.height(self) -> Height { @y(@bottom) }

pub fn Axis.ticks(self) -> List<Tick> {
  count = (@bottom - @top).units / @step.units + 1
  List.filled_by(count, index => Tick { depth: @top + @step * index, is_major: index % 5 == 0 })
}
