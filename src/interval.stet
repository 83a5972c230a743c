// What layers, logged stretches and the steps of a mean have in common, so that a zone can take its
// part of any of them.
import ./depth { Length }

// It lies between two rounded vertical depths. The claims on zones read those through this trait,
// as the code does, so each type that has it also claims that it gives its own fields.
pub trait Interval {
  top(self) -> Length
  base(self) -> Length
}
