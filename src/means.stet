// Averages a curve over a zone's net rock.
import ./depth { Length, rounded }
import ./interval { Interval }
import ./layers { Layer }
import ./well { Well }
import ./zones { Zone }

// The part of a layer between two neighboring samples, whose positions are `first` and `last`.
pub data Step { first: Size, last: Size, top: Length, base: Length }

pub Step is Interval {
  fn top(self) -> Length { @top }
  fn base(self) -> Length { @base }
}

claim every step: Step { step.top() == step.top and step.base() == step.base }

// It runs from one of the layer's samples to the next, at their rounded depths.
spec fn is_step_of(step: Step, layer: Layer, well: Well) -> Bool {
  layer.first <= step.first
    and step.first + 1 == step.last <= layer.last
    and step.last < well.samples.size
    and step.top == rounded(well.samples[step.first].vertical)
    and step.base == rounded(well.samples[step.last].vertical)
}

// Cuts the layers at each of their samples, and leaves out the steps that have no thickness.
pub fn steps(well: Well, picked: [Layer]) -> List<Step> {
  claim every step in result {
    any layer in picked { is_step_of(step, layer, well) }
  }

  var found = List<Step>()
  for layer in picked {
    for first in layer.first..layer.last {
      top = rounded(well.samples[first].vertical)
      base = rounded(well.samples[first + 1].vertical)
      if top < base { found.push(Step { first, last: first + 1, top, base }) }
    }
  }

  found
}

// The measurements at a step's two ends, and its thickness inside a zone.
data Term { upper: F64, lower: F64, weight: Length }

spec fn is_measured(well: Well, sample: Size, column: Size, value: F64) -> Bool {
  sample < well.samples.size
    and well.rows[well.samples[sample].row].values.get(column) is some(some(present))
    and identical(present, value)
}

fn terms(well: Well, steps: [Step], zone: Zone, column: Size) -> List<Term> {
  // Only measurements that are present count, and only for rock that's inside the zone.
  claim every term in result {
    term.weight > 0 and any step in steps {
      is_measured(well, step.first, column, term.upper)
        and is_measured(well, step.last, column, term.lower)
        and term.weight.units == zones.overlap(step, zone.top.units, zone.base.units)
    }
  }

  var found = List<Term>()
  for step in zone.among(steps) {
    upper = well.rows[well.samples[step.first].row].values[column] else continue
    lower = well.rows[well.samples[step.last].row].values[column] else continue
    weight = zone.share(step)
    if weight > 0 { found.push(Term { upper, lower, weight }) }
  }

  found
}

// `weight` is how much of the net rock went into the value, which is none if that's zero.
pub data Mean { value: F64?, weight: Length }

pub fn Mean.new(well: Well, steps: [Step], zone: Zone, column: Size) -> Mean {
  used = terms(well, steps, zone, column)
  weight = used.sum(term => term.weight)
  if used.is_empty() { return Mean { value: none, weight } }

  // Dividing first keeps a sum of huge values from overflowing.
  value = used.sum(term => (term.upper / 2.0 + term.lower / 2.0) * (F64(term.weight) / F64(weight)))
  Mean { value, weight }
}

type Fine = Decimal(12)

// Rounding to twelve places first keeps a float's own error from deciding which way a half goes.
pub fn Mean.text(self) -> Text {
  value = @value else return ""
  short = Fine.from_float(value, :half_even)?.round(4, :half_up) else return value.to_fixed(4)
  F64(short).to_fixed(4)
}
