// How the thickness of intervals between two depths adds up. Depths here are in hundredths.
part of zones

// The intervals are in order from the top, and none overlap.
pub spec fn is_stacked(intervals: [any Interval]) -> Bool {
  (every interval in intervals { interval.top() < interval.base() })
    and every i in 0..intervals.size {
      every j in i + 1..intervals.size { intervals[i].base() <= intervals[j].top() }
    }
}

pub spec fn overlap(interval: any Interval, top: Int, base: Int) -> Int {
  max(min(interval.base().units, base) - max(interval.top().units, top), 0)
}

// How much of the rock from `top` to `base` is in the intervals.
pub spec fn covered(intervals: [any Interval], top: Int, base: Int) -> Int {
  intervals.sum(interval => overlap(interval, top, base))
}

// Wherever a top falls, it neither loses rock nor counts any twice.
pub proof fn cut_loses_nothing(intervals: [any Interval], top: Int, cut: Int, base: Int) {
  require top <= cut <= base
  claim covered(intervals, top, base)
    == covered(intervals, top, cut) + covered(intervals, cut, base)
  decreases intervals.size

  if intervals.size > 0 {
    cut_loses_nothing(intervals[..intervals.size - 1], top, cut, base)
  }
}

pub proof fn covered_fits(intervals: [any Interval], top: Int, base: Int) {
  require is_stacked(intervals), top <= base
  claim 0 <= covered(intervals, top, base) <= base - top
  decreases intervals.size

  if intervals.size > 0 {
    above = intervals[..intervals.size - 1]
    cut = min(max(intervals[intervals.size - 1].top().units, top), base)
    covered_fits(above, top, cut)

    // Below the last interval's top, the others add nothing.
    prove covered(above, cut, base) == 0
  }
}

// Each of `inner` is inside one of `outer`.
pub spec fn is_nested(inner: [any Interval], outer: [any Interval]) -> Bool {
  every interval in inner {
    any other in outer {
      other.top() <= interval.top() and interval.base() <= other.base()
    }
  }
}

pub proof fn nested_covers_less(inner: [any Interval], outer: [any Interval], top: Int, base: Int) {
  require is_stacked(inner), is_nested(inner, outer), top <= base
  claim covered(inner, top, base) <= covered(outer, top, base)
  decreases inner.size

  if inner.size > 0 {
    (above, last) = (inner[..inner.size - 1], inner[inner.size - 1])
    cut = min(max(last.top().units, top), base)
    nested_covers_less(above, outer, top, cut)

    // Below the last inner interval's top, the others add nothing.
    prove covered(above, cut, base) == 0
  }
}
