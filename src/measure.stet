// Rounds lengths, which are in millimeters.

// Lengths within 0.001 mm count as equal. The last digit keeps a float's error from deciding a
// difference of just that much.
const tolerance = 0.001_000_001

pub fn millimeters_down(length: F64) -> Int {
  (length + tolerance).floor().to_int() else panic("a length is too long")
}

pub fn centimeters_up(length: F64) -> Int {
  ((length - tolerance) / 10.0).ceil().to_int() else panic("a length is too long")
}
