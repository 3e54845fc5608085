// The parts are proved to have the values that the claims speak of. So these check that those
// values are the ones that the processor and std/half give the same bits.
fn joined(parts: Parts) -> F64 {
  size = F64(parts.mantissa).ldexp(parts.exponent - 1074)
  if parts.is_negative { -size } else { size }
}

test "every finite F16 is its parts" {
  for bits in 0..=0xffff {
    x = F16.from_bits(u16(bits))
    if x.to_f32().is_finite() { expect joined(split_f16(x)).bits() == F64(x.to_f32()).bits() }
  }
}

test "a finite F64 of any exponent is its parts" (fraction: u64, is_negative: Bool) {
  for exponent in 0..2047 {
    bits = (u64(Int(is_negative)) << 63) | (u64(exponent) << 52) | (fraction % (1 << 52))
    expect joined(split_f64(F64.from_bits(bits))).bits() == bits
  }
}
