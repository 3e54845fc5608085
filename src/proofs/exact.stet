part of exact

// Whether n is dividend / divisor, rounded up.
spec fn is_ceiling(n: Int, dividend: Int, divisor: Int) -> Bool {
  (n - 1) * divisor < dividend <= n * divisor
}

// Whether these are the first bits whose size reaches dividend / divisor, or else infinity's.
spec fn is_least(bits: Int, dividend: Int, divisor: Int) -> Bool {
  0 <= bits <= f64_infinity
    and (bits == f64_infinity or dividend <= f64_size(bits) * divisor)
    and (bits == 0 or f64_size(bits - 1) * divisor < dividend)
}

// Rounding up twice is the same as rounding up once.
proof fn ceiling_of_half(n: Int, half: Int, dividend: Int, divisor: Int) {
  require divisor > 0, is_ceiling(n, dividend, divisor), 2 * half == n or 2 * half == n + 1
  claim is_ceiling(half, dividend, 2 * divisor)
}

// A number that has fewer bits than another is smaller.
proof fn is_smaller(x: Int, x_shift: Int, y: Int, y_shift: Int) {
  require x > 0, y > 0, x_shift >= 0, y_shift >= 0
  require big.bit_size(x) + x_shift < big.bit_size(y) + y_shift
  claim x * power(2, x_shift) < y * power(2, y_shift)

  big.bit_size_upper_bound(x)
  big.bit_size_lower_bound(y)
  big.exponents_add(2, big.bit_size(x), x_shift)
  big.exponents_add(2, big.bit_size(y) - 1, y_shift)
  big.power_of_two_is_monotonic(big.bit_size(x) + x_shift, big.bit_size(y) - 1 + y_shift)
}

// The float before this one has the same exponent, and a mantissa that's one less.
proof fn ceiling_is_least(mantissa: Int, exponent: Int, dividend: Int, divisor: Int) {
  require exponent >= 0, 0 < mantissa <= 2 * f64_steps, exponent == 0 or mantissa > f64_steps
  require is_ceiling(mantissa, dividend, divisor * power(2, exponent))
  require divisor > 0
  claim is_least(min(exponent * f64_steps + mantissa, f64_infinity), dividend, divisor)

  floats.magnitude_of_parts(mantissa, exponent, f64_steps)
  floats.magnitude_of_parts(mantissa - 1, exponent, f64_steps)
  bits = exponent * f64_steps + mantissa
  floats.magnitude_grows(min(bits, f64_infinity) - 1, bits - 1, f64_steps)
}

// Floats that aren't negative are in the order of their bits.
proof fn least_float(x: F64, bits: Int, dividend: Int, divisor: Int) {
  require divisor != 0, x.bits() == bits
  require is_least(bits, max(dividend, -dividend) * one(), max(divisor, -divisor))
  claim is_ratio_rounded_up(x, dividend, divisor)

  prove every bound: F64 { (x <= bound) == ratio_is_within(dividend, divisor, bound) } by {
    if bound.is_finite() {
      compares_as_ratio(x, bits, max(dividend, -dividend) * one(), max(divisor, -divisor), bound)
    }
  }
}

proof fn compares_as_ratio(x: F64, bits: Int, dividend: Int, divisor: Int, bound: F64) {
  require dividend >= 0, divisor > 0, bound.is_finite()
  require x.bits() == bits, is_least(bits, dividend, divisor)
  claim (x <= bound) == (dividend <= f64_value(bound) * divisor)

  size = Int(bound.bits() % (1 << 63))
  if bits <= size {
    floats.magnitude_grows(bits, size, f64_steps)
  } else {
    floats.magnitude_grows(size, bits - 1, f64_steps)
  }
}

// A 16-bit value has even bits as an F64, so it's beyond both of the floats around the number.
proof fn odd_stands_for(x: F64, above: Int, number: Int) {
  require above > 0, is_least(above, max(number, -number), one())
  require above == f64_infinity or max(number, -number) != f64_size(above) * one()
  require x.bits() == above - 1 + above % 2 + if number < 0 { 1 << 63 } else { 0 }
  claim stands_for(x, number)

  odd = above - 1 + above % 2
  prove every entry: F16 {
    (f16_value(entry) < f64_value(x)) == (f16_value(entry) * one() < number)
      and (f16_value(entry) > f64_value(x)) == (f16_value(entry) * one() > number)
  } by {
    floats.widening_is_exact(entry)
    even_is_beyond(floats.widened_bits(entry), odd, above, max(number, -number))
  }
}

proof fn even_is_beyond(even: Int, odd: Int, above: Int, size: Int) {
  require 0 <= even < f64_infinity, even % 2 == 0
  require above > 0, odd == above - 1 + above % 2, is_least(above, size, one())
  require above == f64_infinity or size != f64_size(above) * one()
  claim f64_size(even) >= 0
  claim (f64_size(even) < f64_size(odd) and f64_size(even) * one() < size)
    or (f64_size(even) > f64_size(odd) and f64_size(even) * one() > size)

  if even < odd {
    floats.magnitude_grows(even, above - 1, f64_steps)
  } else {
    floats.magnitude_grows(above, even, f64_steps)
  }
}

pub proof fn scaling_keeps_ratio(dividend: Int, divisor: Int) {
  claim every bound: F64 {
    ratio_is_within(dividend * one(), divisor * one(), bound)
      == ratio_is_within(dividend, divisor, bound)
  }
}
