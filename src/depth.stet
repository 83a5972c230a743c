// Depths are exact decimals, in whichever unit the well was measured in.

// This is twice the length of the longest well in feet, and keeps all sums far from overflow.
pub const max_depth = 100_000

pub type Distance = Decimal(4)
pub type Depth = Distance where -100_000 <= it <= 100_000

// Returns none for a number that's out of range, and rounds any other to four places.
pub fn from_float(number: F64) -> Depth? { Depth.of(try Distance.from_float(number, :half_even)) }

test from_float {
  1500.1524       => 1500.1524
  1500.1523999999 => 1500.1524
  -100_000.0      => -100_000
  100_000.1       => none
  1e300           => none
}
