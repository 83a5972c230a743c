// What layers, logged stretches and the steps of a mean have in common, so that a zone can take its
// part of any of them.
import ./depth { Length }

// It lies between two rounded vertical depths.
pub trait Interval {
  top(self) -> Length
  base(self) -> Length
}
