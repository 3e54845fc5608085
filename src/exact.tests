fn size(x: Exact) -> F64 { ratio_rounded_up(x, Exact(1.0)) }

test "any finite float comes back as its own size" (bits: u64) {
  x = F64.from_bits(bits)
  if x.is_finite() { expect size(Exact(x)) == x.abs() }
}

test "a difference keeps the bits that floats would lose" {
  x = 1.0 + F64.epsilon()
  expect size(product(x, x).minus(Exact(x * x))) == F64.epsilon() * F64.epsilon()
  expect size(Exact(1e300).minus(Exact(1e-300)).minus(Exact(1e300))) == 1e-300
}

test "a ratio is rounded up, whichever float is nearer" {
  // The float nearest to a third is below it, and the one nearest to a tenth is above it.
  third: F64 = 1.0 / 3.0
  expect ratio_rounded_up(Exact(-1.0), Exact(3.0)) == third.nextafter(1.0)
  expect ratio_rounded_up(Exact(1.0), Exact(-10.0)) == 0.1
  expect ratio_rounded_up(Exact(3.0), Exact(4.0)) == 0.75
}

test "a ratio beyond the range of floats is never understated" {
  expect size(product(1e-300, 1e-300)) == F64.from_bits(1)
  expect size(product(1e300, 1e300)) == F64.infinity()
  expect size(Exact(F64.max_value()).minus(Exact(-1.0))) == F64.infinity()
}
