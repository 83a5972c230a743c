// Picks the layers of rock that meet the cutoffs.
import ./depth { Length, rounded }
import ./interval { Interval }
import ./readings { Row }
import ./well { Well, is_gap }

// Both limits are inclusive, and `column` is the curve's position in a reading's values.
pub data Cutoff { column: Size, min: F64?, max: F64? }

// Rock that meets the cutoffs. `first` and `last` are the positions of the samples at its top and
// base.
pub data Layer { first: Size, last: Size, top: Length, base: Length }

pub Layer is Interval {
  fn top(self) -> Length { @top }
  fn base(self) -> Length { @base }
}

claim every layer: Layer { layer.top() == layer.top and layer.base() == layer.base }

pub spec fn is_good(row: Row, cutoffs: [Cutoff]) -> Bool {
  every cutoff in cutoffs {
    cutoff.column < row.values.size
      and row.values[cutoff.column] is some(value)
      and (if cutoff.min is some(low) { value >= low })
      and (if cutoff.max is some(high) { value <= high })
  }
}

// Readings `a` and `b` are good, and so are all between them along the hole, with no gap.
pub spec fn is_good_between(well: Well, cutoffs: [Cutoff], a: Int, b: Int) -> Bool {
  (start, end) = (min(a, b), max(a, b))
  0 <= start and end < well.rows.size and every at in start..=end {
    is_good(well.rows[at], cutoffs)
      and (at == start or well.rows[at].measured - well.rows[at - 1].measured <= well.max_gap)
  }
}

// The hole is good from each sample to the next, from `first` down to `last`.
pub spec fn is_good_stretch(well: Well, cutoffs: [Cutoff], first: Int, last: Int) -> Bool {
  0 <= first < last < well.samples.size and every i in first + 1..=last {
    is_good_between(well, cutoffs, well.samples[i - 1].row, well.samples[i].row)
  }
}

// Each good stretch that's thick enough is inside one of the layers.
pub spec fn misses_none(layers: [Layer], well: Well, cutoffs: [Cutoff], minimum: Length) -> Bool {
  every first in 0..well.samples.size {
    every last in first..well.samples.size {
      thickness = rounded(well.samples[last].vertical) - rounded(well.samples[first].vertical)
      if is_good_stretch(well, cutoffs, first, last) and thickness >= minimum and thickness > 0 {
        any layer in layers { layer.first <= first and last <= layer.last }
      }
    }
  }
}

fn Cutoff.admits(self, row: Row) -> Bool {
  value = row.values[@column] else return false
  if @min is some(low) and not (value >= low) { return false }
  if @max is some(high) { value <= high } else { true }
}

fn passes(row: Row, cutoffs: [Cutoff]) -> Bool { cutoffs.all(cutoff => cutoff.admits(row)) }

// Over a whole well, this walks each step of the hole twice at most: once for the depths that the
// hole reached by rising, and once for those that it reached by falling.
fn passes_between(well: Well, cutoffs: [Cutoff], a: Size, b: Size) -> Bool {
  require a < well.rows.size, b < well.rows.size
  claim result == is_good_between(well, cutoffs, a, b)

  (start, end) = (min(a, b), max(a, b))
  for at in start..end + 1 {
    if not passes(well.rows[at], cutoffs) { return false }
    if at > start and is_gap(well.rows, at, well.max_gap) { return false }
  }

  true
}

pub fn pick(well: Well, cutoffs: [Cutoff], minimum: Length) -> List<Layer> {
  spec samples = well.samples

  // A layer is good rock throughout, lies at its samples' depths, and is thick enough.
  claim every layer in result {
    is_good_stretch(well, cutoffs, layer.first, layer.last)
      and layer.top == rounded(samples[layer.first].vertical)
      and layer.base == rounded(samples[layer.last].vertical)
      and layer.base - layer.top >= minimum
      and layer.base > layer.top
  }

  // No rock is counted twice.
  claim every i in 0..result.size {
    every j in i + 1..result.size { result[i].base <= result[j].top }
  }

  // No good rock that's thick enough is missed, or split between layers.
  claim misses_none(result, well, cutoffs, minimum)

  var layers = List<Layer>(), next = 0
  while next < well.samples.size {
    first = next
    next += 1
    while next < well.samples.size
        and passes_between(well, cutoffs, well.samples[next - 1].row, well.samples[next].row) {
      next += 1
    }

    last = next - 1
    top = rounded(well.samples[first].vertical)
    base = rounded(well.samples[last].vertical)
    if base > top and base - top >= minimum { layers.push(Layer { first, last, top, base }) }
  }

  layers
}

// The positions of the readings along any layer's part of the hole, left out or not, in order.
pub fn readings_along(well: Well, layers: [Layer]) -> List<Size> {
  var is_along = List.filled(well.rows.size, false)
  for layer in layers {
    for i in layer.first..layer.last {
      (a, b) = (well.samples[i].row, well.samples[i + 1].row)
      for at in min(a, b)..=max(a, b) { is_along[at] = true }
    }
  }

  var positions = List<Size>()
  for at in 0..is_along.size {
    if is_along[at] { positions.push(at) }
  }

  positions
}
