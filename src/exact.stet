// Arithmetic on products of floats that never rounds, overflows or underflows.
must only panic explicitly

part proofs/exact

import big { Integer, Nat, power }
import half { F16 }
import ./floats { Parts, f16_value, f64_infinity, f64_size, f64_steps, f64_value, one }

// The number mantissa * 2^exponent, in the square of a float's unit.
pub type Exact { mantissa: Integer, exponent: Exponent }
type Exponent = Int where 0 <= it <= 2 * floats.max_exponent

const max_shift = 2 * floats.max_exponent + floats.unit_bits

pub spec fn Exact.value(self) -> Int {
  opaque
  @mantissa.value() * power(2, @exponent)
}

pub fn product(x: Parts, y: Parts) -> Exact {
  claim result.value() == x.value() * y.value()

  proof big.exponents_add(2, x.exponent, y.exponent)
  Exact { mantissa: signed_mantissa(x).mul(signed_mantissa(y)), exponent: x.exponent + y.exponent }
}

fn signed_mantissa(x: Parts) -> Integer {
  Integer.from_int(if x.is_negative { -x.mantissa } else { x.mantissa })
}

pub fn from_float(x: F64) -> Exact {
  require x.is_finite()
  claim result.value() == f64_value(x) * one()

  product(floats.split_f64(x), floats.one_in_parts())
}

pub fn Exact.plus(self, other: Exact) -> Exact {
  claim result.value() == @value() + other.value()

  exponent = min(@exponent, other.exponent)
  Exact { mantissa: @in_units(exponent).add(other.in_units(exponent)), exponent }
}

pub fn Exact.minus(self, other: Exact) -> Exact {
  claim result.value() == @value() - other.value()

  exponent = min(@exponent, other.exponent)
  Exact { mantissa: @in_units(exponent).sub(other.in_units(exponent)), exponent }
}

// Returns the number as a multiple of 2^exponent.
fn Exact.in_units(self, exponent: Exponent) -> Integer {
  require exponent <= @exponent
  claim result.value() * power(2, exponent) == @value()

  proof big.exponents_add(2, @exponent - exponent, exponent)
  @mantissa.shl(@exponent - exponent)
}

// Whether x is on the same side of every 16-bit value as a number, in the square of the unit, is.
pub spec fn stands_for(x: F64, number: Int) -> Bool {
  opaque
  every entry: F16 {
    (f16_value(entry) < f64_value(x)) == (f16_value(entry) * one() < number)
      and (f16_value(entry) > f64_value(x)) == (f16_value(entry) * one() > number)
  }
}

// Returns the number itself if it's an F64, and otherwise the finite F64 next to it whose last bit
// is 1. No 16-bit value ends in that bit, nor does a point halfway between two. So the result has
// the number's own 16-bit neighbors, and the same one is nearer. The nearest F64 needn't.
pub fn Exact.rounded_to_odd(self) -> F64 {
  claim stands_for(result, @value())

  above = bits_rounded_up(@mantissa.magnitude, @exponent, Nat.from_u64(1), floats.unit_bits)
  sign: u64 = if @mantissa.negative { 1 << 63 } else { 0 }
  outer = F64.from_bits(sign + u64(above))
  spec size = max(@value(), -@value())
  prove size == @mantissa.magnitude.value() * power(2, @exponent)
  prove is_least(above, size, one())
  prove @mantissa.negative == (@value() < 0)
  if above == 0 or @equals(outer) {
    prove @value() == f64_value(outer) * one()
    return outer
  }

  odd = if above % 2 == 1 { above } else { above - 1 }
  proof odd_stands_for(F64.from_bits(sign + u64(odd)), above, @value())
  F64.from_bits(sign + u64(odd))
}

fn Exact.equals(self, x: F64) -> Bool {
  claim result == (x.is_finite() and @value() == f64_value(x) * one())

  x.is_finite() and @minus(from_float(x)).mantissa.is_zero()
}

// Whether |dividend / divisor| is at most the bound. It's multiplied out, so that nothing rounds.
pub spec fn ratio_is_within(dividend: Int, divisor: Int, bound: F64) -> Bool {
  opaque
  if not bound.is_finite() { return bound > 0.0 }
  max(dividend, -dividend) * one() <= f64_value(bound) * max(divisor, -divisor)
}

// Whether x is the least F64 that's no less than |dividend / divisor|, which may be infinity.
pub spec fn is_ratio_rounded_up(x: F64, dividend: Int, divisor: Int) -> Bool {
  x >= 0.0 and every bound: F64 { (x <= bound) == ratio_is_within(dividend, divisor, bound) }
}

pub fn ratio_rounded_up(dividend: Exact, divisor: Exact) -> F64 {
  require not divisor.mantissa.is_zero()
  claim is_ratio_rounded_up(result, dividend.value(), divisor.value())

  (top, bottom) = (dividend.mantissa.magnitude, divisor.mantissa.magnitude)
  bits = bits_rounded_up(top, dividend.exponent + floats.unit_bits, bottom, divisor.exponent)
  proof big.exponents_add(2, dividend.exponent, floats.unit_bits)
  prove max(dividend.value(), -dividend.value()) == top.value() * power(2, dividend.exponent)
  proof least_float(F64.from_bits(u64(bits)), bits, dividend.value(), divisor.value())
  F64.from_bits(u64(bits))
}

// Returns the bits of the least F64 that has at least (top * 2^up) / (bottom * 2^down) units.
fn bits_rounded_up(top: Nat, up: Int, bottom: Nat, down: Int) -> Int {
  require 0 <= up <= max_shift, 0 <= down <= max_shift, not bottom.is_zero()
  claim is_least(result, top.value() * power(2, up), bottom.value() * power(2, down))

  if top.is_zero() { return 0 }

  // This leaves the quotient 53 or 54 bits, or fewer if it's subnormal.
  exponent = max(top.bit_length() + up - bottom.bit_length() - down - 53, 0)

  // The bit lengths put the quotient between 2^52 and 2^54.
  spec dividend = top.value() * power(2, up)
  spec divisor = bottom.value() * power(2, down)
  proof big.exponents_add(2, down, exponent)
  prove dividend < (1 << 54) * divisor * power(2, exponent) by {
    is_smaller(top.value(), up, bottom.value(), down + exponent + 54)
    big.exponents_add(2, down + exponent, 54)
  }

  prove if exponent > 0 { (1 << 52) * divisor * power(2, exponent) < dividend } by {
    is_smaller(bottom.value(), down + exponent + 52, top.value(), up)
  }

  mantissa = quotient_rounded_up(top, up, bottom, down + exponent)
  prove 0 < mantissa <= 1 << 54 and (exponent == 0 or mantissa > 1 << 52)

  if mantissa <= 2 * f64_steps {
    proof ceiling_is_least(mantissa, exponent, dividend, divisor)
    return joined(mantissa, exponent)
  }

  // There's one bit too many, so round up again.
  proof ceiling_of_half(mantissa, (mantissa + 1) / 2, dividend, divisor * power(2, exponent))
  proof ceiling_is_least((mantissa + 1) / 2, exponent + 1, dividend, divisor)
  joined((mantissa + 1) / 2, exponent + 1)
}

// Returns the bits of mantissa * 2^exponent units, or of infinity if that's too large.
fn joined(mantissa: Int, exponent: Int) -> Int {
  require 0 <= mantissa <= 2 * f64_steps, exponent >= 0
  claim result == min(exponent * f64_steps + mantissa, f64_infinity)

  if exponent > floats.max_exponent { return f64_infinity }
  exponent * f64_steps + min(mantissa, f64_infinity - exponent * f64_steps)
}

// Returns (top * 2^up) / (bottom * 2^down), rounded up to a whole number.
fn quotient_rounded_up(top: Nat, up: Size, bottom: Nat, down: Size) -> Int {
  proved require top.value() * power(2, up) < (1 << 54) * bottom.value() * power(2, down)
  claim is_ceiling(result, top.value() * power(2, up), bottom.value() * power(2, down))

  common = min(up, down)
  (dividend, divisor) = (top.shl(up - common), bottom.shl(down - common))
  proof big.exponents_add(2, up - common, common)
  proof big.exponents_add(2, down - common, common)
  prove dividend.value() * power(2, common) < (1 << 54) * divisor.value() * power(2, common)
  prove dividend.value() < (1 << 54) * divisor.value()

  division = dividend.div_rem(divisor) else never
  prove division.quotient.value() < 1 << 54
  whole = division.quotient.to_u64() else never
  ceiling = Int(whole) + Int(not division.remainder.is_zero())
  prove is_ceiling(ceiling, dividend.value(), divisor.value())
  prove is_ceiling(ceiling, dividend.value() * power(2, common), divisor.value() * power(2, common))
  ceiling
}
