// A chance is rounded once, to twelve places. Its position in a report and all that's printed of it
// come from that number, so they agree, and the errors of the sums before it don't show.

// A chance in trillionths. Those errors are far too small to take it past the limit.
pub type Rounded = Int where 0 <= it < 1 << 40

// Rounds as if the product were exact, with halves going up, as `to_fixed` does.
pub inline fn to_twelve_places(chance: F64) -> Rounded {
  product = chance * 1e12
  whole = product.to_int(0, (1 << 40) - 2) else panic("a chance is never far from 0 to 1")
  fraction = product - F64(whole)

  // Rounding the product can move it onto a half, but never past one.
  if fraction == 0.5 { return whole + Int(chance.mul_add(1e12, -product) >= 0.0) }

  whole + Int(fraction > 0.5)
}
