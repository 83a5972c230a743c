// The rock that could be judged, whether it turned out to be good or bad.
import ./depth { Length, rounded }
import ./interval { Interval }
import ./layers { Cutoff, is_good_stretch }
import ./well { Well }
import ./zones { is_stacked }

// From `top` to `base`, each measurement that has a cutoff is present, and there's no gap.
pub data Stretch { top: Length, base: Length }

pub Stretch is Interval {
  fn top(self) -> Length { @top }
  fn base(self) -> Length { @base }
}

claim every stretch: Stretch {
  stretch.top() == stretch.top and stretch.base() == stretch.base
}

// Wherever the rock passes the cutoffs and has some thickness, it's inside one of the stretches.
pub spec fn has_all_good_rock(found: [Stretch], well: Well, cutoffs: [Cutoff]) -> Bool {
  every first in 0..well.samples.size {
    every last in first..well.samples.size {
      (top, base) = (rounded(well.samples[first].vertical), rounded(well.samples[last].vertical))
      if is_good_stretch(well, cutoffs, first, last) and top < base {
        any stretch in found { stretch.top <= top and base <= stretch.base }
      }
    }
  }
}

// They're where the layers would be if the cutoffs had no limits and there were no minimum.
pub fn stretches(well: Well, cutoffs: [Cutoff]) -> List<Stretch> {
  claim is_stacked(result) and has_all_good_rock(result, well, cutoffs)

  unlimited = cutoffs.map(cutoff => Cutoff { ..cutoff, min: none, max: none })

  // Rock that passes the cutoffs passes them without their limits too.
  prove every first in 0..well.samples.size {
    every last in first..well.samples.size {
      if is_good_stretch(well, cutoffs, first, last) {
        is_good_stretch(well, unlimited, first, last)
      }
    }
  }

  layers.pick(well, unlimited, 0).map(layer => Stretch { top: layer.top, base: layer.base })
}
