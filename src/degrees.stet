// Temperatures that can be compared exactly.

// Floats would break ties, since to them the average of 100.1 and 100.3 is under 100.2.
pub type Degrees = Decimal(9)

pub fn to_degrees(value: F64) -> Degrees {
  Degrees.units((value * 1e9).round().to_int() else panic("temperatures are bounded"))
}
