// Picks the layers of rock that meet the cutoffs.
import ./depth { Depth }
import ./well { Sample, Well }

// Each depth is rounded once, to the places that are printed. Thicknesses and the total are worked
// out from the rounded depths, so that a reader's own sums come out the same.
pub type Length = Decimal(2)

// Both limits are inclusive, and `column` is the curve's position in a sample's values.
pub data Cutoff { column: Size, min: F64?, max: F64? }

// `first` and `last` are the positions of the samples at the layer's top and base.
pub data Layer { first: Size, last: Size, top: Length, base: Length }

pub fn Layer.thickness(self) -> Length { @base - @top }

pub fn rounded(depth: Depth) -> Length {
  // It's the nearest hundredth, and a tie goes to the deeper one.
  claim -50 < result.units * 100 - depth.units <= 50

  Length.units((depth.units + 50).floor_div(100))
}

pub spec fn is_good(sample: Sample, cutoffs: [Cutoff]) -> Bool {
  every cutoff in cutoffs {
    cutoff.column < sample.values.size
      and sample.values[cutoff.column] is some(value)
      and (if cutoff.min is some(low) { value >= low })
      and (if cutoff.max is some(high) { value <= high })
  }
}

// Every sample from `first` to `last` is good, and no readings are missing between them.
pub spec fn is_good_stretch(samples: [Sample], cutoffs: [Cutoff], first: Int, last: Int) -> Bool {
  0 <= first <= last < samples.size and every i in first..=last {
    is_good(samples[i], cutoffs) and (i == first or samples[i].is_joined)
  }
}

// Each good stretch that's thick enough is inside one of the layers.
pub spec fn misses_none(
  layers: [Layer],
  samples: [Sample],
  cutoffs: [Cutoff],
  minimum: Length,
) -> Bool {
  every first in 0..samples.size {
    every last in first..samples.size {
      thickness = rounded(samples[last].vertical) - rounded(samples[first].vertical)
      if is_good_stretch(samples, cutoffs, first, last) and thickness >= minimum and thickness > 0 {
        any layer in layers { layer.first <= first and last <= layer.last }
      }
    }
  }
}

fn Cutoff.admits(self, sample: Sample) -> Bool {
  value = sample.values[@column] else return false
  if @min is some(low) and not (value >= low) { return false }
  if @max is some(high) { value <= high } else { true }
}

fn passes(sample: Sample, cutoffs: [Cutoff]) -> Bool {
  cutoffs.all(cutoff => cutoff.admits(sample))
}

pub fn pick(well: Well, cutoffs: [Cutoff], minimum: Length) -> List<Layer> {
  spec samples = well.samples

  // A layer is good rock throughout, lies at its samples' depths, and is thick enough.
  claim every layer in result {
    is_good_stretch(samples, cutoffs, layer.first, layer.last)
      and layer.top == rounded(samples[layer.first].vertical)
      and layer.base == rounded(samples[layer.last].vertical)
      and layer.base - layer.top >= minimum
      and layer.base > layer.top
  }

  // No rock is counted twice.
  claim every i in 0..result.size {
    every j in i + 1..result.size { result[i].base <= result[j].top }
  }

  // No good rock that's thick enough is missed, or split between layers.
  claim misses_none(result, samples, cutoffs, minimum)

  var layers = List<Layer>(), next = 0
  while next < well.samples.size {
    first = next
    next += 1
    if not passes(well.samples[first], cutoffs) { continue }
    while next < well.samples.size
        and well.samples[next].is_joined
        and passes(well.samples[next], cutoffs) {
      next += 1
    }

    last = next - 1
    top = rounded(well.samples[first].vertical)
    base = rounded(well.samples[last].vertical)
    if base > top and base - top >= minimum { layers.push(Layer { first, last, top, base }) }
  }

  layers
}

pub fn total(layers: [Layer]) -> Length {
  claim result == layers.sum(layer => layer.base - layer.top)

  layers.sum(layer => layer.thickness())
}
