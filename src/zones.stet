// Divides a well into zones at its tops, and finds how much of each is in layers.
part proofs/zones

import unicode
import ./depth { Depth, Length, rounded }
import ./input { Invalid }
import ./interval { Interval }
import ./tops { Top, above_name }
import ./well { Sample, Well }

pub data Zone { name: Text, top: Length, base: Length }

pub fn Zone.gross(self) -> Length { @base - @top }

// `shallowest` and `deepest` are the readings' rounded depths.
pub fn divide(tops: [Top], shallowest: Length, deepest: Length) -> List<Zone> {
  require not tops.is_empty()

  // The zones cover all of the readings, and each starts where the one above it ends.
  claim result.size > 0 and result[0].top <= shallowest and deepest <= result[result.size - 1].base
  claim every zone in result { zone.top <= zone.base }
  claim every i in 1..result.size { result[i - 1].base == result[i].top }

  ordered = tops.sorted_by(top => top.vertical.units)
  var zones = List.filled_by(ordered.size, at => Zone {
    name: ordered[at].name,
    top: ordered[at].vertical,
    base: if at + 1 < ordered.size {
      ordered[at + 1].vertical
    } else {
      max(deepest, ordered[at].vertical)
    },
  })

  if shallowest < zones[0].top {
    zones.insert(0, Zone { name: above_name, top: shallowest, base: zones[0].top })
  }

  zones
}

pub fn of_well(well: Well, tops: [Top]) -> List<Zone> {
  samples = well.samples
  divide(tops, rounded(samples[0].vertical), rounded(samples[samples.size - 1].vertical))
}

// The first top along the hole that's shallower than a reading before it. Of two at the same MD,
// it's the first in `tops`. The samples are enough, since a reading that's left out comes after a
// deeper one that counts.
pub fn first_climbed_top(well: Well, tops: [Top]) -> Top? {
  claim (result is none) == every top in tops { not follows_deeper_sample(top, well) }
  claim if result is some(first) {
    tops.has(first) and follows_deeper_sample(first, well) and every top in tops {
      if follows_deeper_sample(top, well) { (first.measured else 0) <= (top.measured else 0) }
    }
  }

  if tops.is_empty() { return none }
  samples = well.samples
  earliest = earliest_below(samples)
  climbed = tops.filter(top => {
    deeper = samples.partition_point(sample => rounded(sample.vertical) <= top.vertical)
    top.measured is some(at) and deeper < samples.size and earliest[deeper] < at
  })

  climbed.min_by(top => top.measured?.units else panic("a top by TVD isn't among them"))
}

spec fn follows_deeper_sample(top: Top, well: Well) -> Bool {
  top.measured is some(at) and any sample in well.samples {
    sample.measured < at and rounded(sample.vertical) > top.vertical
  }
}

// For each sample, the least MD of it and those below it.
fn earliest_below(samples: [Sample]) -> List<Depth> {
  claim result.size == samples.size
  claim every i in 0..samples.size {
    (every j in i..samples.size { result[i] <= samples[j].measured })
      and (any j in i..samples.size { result[i] == samples[j].measured })
  }

  var earliest = samples.map(sample => sample.measured)
  for at in reverse 0..samples.size {
    invariant every i in 0..at { earliest[i] == samples[i].measured }

    // The part that's done already meets the claim.
    invariant every i in at..samples.size {
      (every j in i..samples.size { earliest[i] <= samples[j].measured })
        and (any j in i..samples.size { earliest[i] == samples[j].measured })
    }

    if at + 1 < samples.size { earliest[at] = min(earliest[at], earliest[at + 1]) }
  }

  earliest
}

pub fn named(zones: [Zone], name: Str) -> Zone {
  key = unicode.name_key(name)
  zones.first_where(zone => unicode.name_key(zone.name) == key)
    else fail Invalid { message: "no zone is named \"{name}\"" }
}

// The thickness of the interval's part in this zone.
pub fn Zone.share(self, interval: any Interval) -> Length {
  max(min(interval.base(), @base) - max(interval.top(), @top), 0)
}

// The intervals that reach into this zone. They're searched for, since there may be many of both.
pub fn Zone.among<T: Interval>(self, intervals: [T]) -> [T] {
  from intervals

  first = intervals.partition_point(interval => interval.base() <= @top)
  end = intervals.partition_point(interval => interval.top() < @base)
  intervals[first..end]
}

// The samples whose rounded depths are in this zone, or on its top or base.
pub fn Zone.samples_of(self, well: Well) -> [Sample] {
  from well
  claim result == well.samples.filter(sample => @top <= rounded(sample.vertical) <= @base)

  first = well.samples.partition_point(sample => rounded(sample.vertical) < @top)
  end = well.samples.partition_point(sample => rounded(sample.vertical) <= @base)
  well.samples[first..end]
}

pub fn Zone.thickness_of(self, intervals: [any Interval]) -> Length {
  proved require is_stacked(intervals), @top <= @base
  claim result.units == covered(intervals, @top.units, @base.units)

  @among(intervals).sum(interval => @share(interval))
}
