// Finds the 16-bit floats on either side of a number.
part proofs/neighbors

import big { power }
import half { F16 }
import ./exact
import ./floats { Parts, f16_scale, f16_steps, f16_value, f64_value, one }

// The largest finite F16. A number beyond it doesn't lie between two of them.
pub const largest = 65_504.0

// The two are the same if the number is an F16 already.
pub data Neighbors { nearest: F16, other: F16 }

pub fn is_in_range(x: F64) -> Bool { x.abs() <= largest }

pub fn widen(entry: F16) -> F64 { F64(entry.to_f32()) }

// Whether entry is finite, and no other 16-bit value is at x or on the way to it. Here x is in the
// square of a float's unit, so it may be a moved entry.
pub spec fn is_next_to(entry: F16, x: Int) -> Bool {
  opaque
  floats.is_finite_f16(entry) and every other: F16 {
    not (f16_value(entry) < f16_value(other) and f16_value(other) * one() <= x)
      and not (f16_value(entry) > f16_value(other) and f16_value(other) * one() >= x)
  }
}

// Whether both are next to x, with one on each side of it.
pub spec fn Neighbors.are_around(self, x: Int) -> Bool {
  (nearest, other) = (f16_value(@nearest) * one(), f16_value(@other) * one())
  is_next_to(@nearest, x)
    and is_next_to(@other, x)
    and min(nearest, other) <= x <= max(nearest, other)
}

pub fn around(x: F64) -> Neighbors {
  require is_in_range(x)
  claim every number: Int {
    if exact.stands_for(x, number) { result.are_around(number) }
  }

  parts = floats.split_f64(x)
  (below, above) = bracket(parts)
  sign = if parts.is_negative { 0x8000 } else { 0 }
  (inner, outer) = (F16.from_bits(u16(sign + below)), F16.from_bits(u16(sign + above)))
  proof is_finite_bracket(x, below, above)
  proof nothing_between(x, below, above, inner, outer)

  if F16.from_f64(x) == inner {
    Neighbors { nearest: inner, other: outer }
  } else {
    Neighbors { nearest: outer, other: inner }
  }
}

// Returns the bits of the F16s just below and just above a number's size.
fn bracket(x: Parts) -> (Int, Int) {
  proved require x.exponent == 0 or x.mantissa >= floats.f64_steps
  claim is_bracket(result.0, result.1, x.size())

  // An F16 keeps 11 of the mantissa's 53 bits, or fewer if it's subnormal.
  exponent = max(x.exponent + 42 - f16_scale, 0)
  dropped = exponent + f16_scale - x.exponent
  kept = x.mantissa >> min(dropped, 53)
  is_exact = kept << min(dropped, 53) == x.mantissa
  below = exponent * f16_steps + kept

  // The bits `below` stand for `kept` steps, and the next bits for one more.
  proof big.power_of_two_is_shift(min(dropped, 53))
  spec step = power(2, dropped)
  prove kept * step <= x.mantissa < (kept + 1) * step
  prove is_exact == (kept * step == x.mantissa)
  proof floats.magnitude_of_parts(kept, exponent, f16_steps)
  proof floats.magnitude_of_parts(kept + 1, exponent, f16_steps)
  proof big.exponents_add(2, exponent, f16_scale)
  proof big.exponents_add(2, dropped, x.exponent)
  prove floats.f16_size(below) == kept * step * power(2, x.exponent)

  (below, if is_exact { below } else { below + 1 })
}
