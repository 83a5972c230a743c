// Depths are exact decimals, in whichever unit the well was measured in.

// This is twice the length of the longest well in feet, and keeps all sums far from overflow.
pub const max_depth = 100_000

pub type Distance = Decimal(4)
pub type Depth = Distance where -100_000 <= it <= 100_000

// Returns none for a number that's out of range, and rounds any other to four places.
pub fn from_float(number: F64) -> Depth? { Depth.of(try Distance.from_float(number, :half_even)) }

test from_float {
  1500.1524       => 1500.1524
  1500.1523999999 => 1500.1524
  -100_000.0      => -100_000
  100_000.1       => none
  1e300           => none
}

// Each depth is rounded once, to the places that are printed. Thicknesses and the total are worked
// out from the rounded depths, so that a reader's own sums come out the same.
pub type Length = Decimal(2)

pub fn rounded(depth: Depth) -> Length {
  // It's the nearest hundredth, and a tie goes to the deeper one.
  claim -50 < result.units * 100 - depth.units <= 50

  Length.units((depth.units + 50).floor_div(100))
}

pub fn distance(depth: Length) -> Distance { Distance.units(depth.units * 100) }
