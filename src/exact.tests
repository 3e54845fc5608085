fn times(x: F64, y: F64) -> Exact { product(floats.split_f64(x), floats.split_f64(y)) }

fn exactly(x: F64) -> Exact { times(x, 1.0) }

fn size(x: Exact) -> F64 { ratio_rounded_up(x, exactly(1.0)) }

test "any finite float comes back as its own size" (bits: u64) {
  x = F64.from_bits(bits)
  if x.is_finite() { expect size(exactly(x)) == x.abs() }
}

test "a difference keeps the bits that floats would lose" {
  x = 1.0 + F64.epsilon()
  expect size(times(x, x).minus(exactly(x * x))) == F64.epsilon() * F64.epsilon()
  expect size(exactly(1e300).minus(exactly(1e-300)).minus(exactly(1e300))) == 1e-300
}

test "a ratio is rounded up, whichever float is nearer" {
  // The float nearest to a third is below it, and the one nearest to a tenth is above it.
  third: F64 = 1.0 / 3.0
  expect ratio_rounded_up(exactly(-1.0), exactly(3.0)) == third.nextafter(1.0)
  expect ratio_rounded_up(exactly(1.0), exactly(-10.0)) == 0.1
  expect ratio_rounded_up(exactly(3.0), exactly(4.0)) == 0.75
}

test "a ratio beyond the range of floats is never understated" {
  expect size(times(1e-300, 1e-300)) == F64.from_bits(1)
  expect size(times(1e300, 1e300)) == F64.infinity()
  expect size(exactly(F64.max_value()).minus(exactly(-1.0))) == F64.infinity()
}

test "a ratio is the processor's quotient, or the float after it" (top: u64, bottom: u64) {
  (x, y) = (F64.from_bits(top), F64.from_bits(bottom))
  if not x.is_finite() or not y.is_finite() or y == 0.0 { return }

  (ratio, nearest) = (ratio_rounded_up(exactly(x), exactly(y)), (x / y).abs())
  expect ratio == nearest or ratio == nearest.nextafter(F64.infinity())
}

test "a ratio just beside any power of two" {
  for exponent in -1074..=1023 {
    x = F64(1).ldexp(exponent)
    hair = times(x, 1e-30)
    expect size(exactly(x).minus(hair)) == x
    expect size(exactly(-x).minus(hair)) == x.nextafter(F64.infinity())
  }
}

test "a sum keeps the bits that floats would lose" {
  expect size(from_float(1e300).plus(from_float(1e-300)).plus(from_float(-1e300))) == 1e-300
}

test "a float is rounded to itself, and a number just beside it to an odd float" (bits: u64) {
  x = F64.from_bits(bits)
  if not x.is_finite() or x == 0.0 { return }

  expect from_float(x).rounded_to_odd() == x
  (hair, toward) = each((1e-30, 2.0 * x), (-1e-30, 0.0))
  expect from_float(x).plus(times(x, hair)).rounded_to_odd()
    == if bits % 2 == 1 { x } else { x.nextafter(toward) }
}

test "rounding to odd never makes a zero or an infinity" {
  sign = each(1.0, -1.0)
  expect times(sign * 1e-300, 1e-300).rounded_to_odd() == sign * F64.from_bits(1)
  expect times(sign * 1e300, 1e300).rounded_to_odd() == sign * F64.max_value()
  expect from_float(sign).plus(from_float(-sign)).rounded_to_odd().bits() == 0
}
