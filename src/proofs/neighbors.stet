part of neighbors

spec fn size_of(x: F64) -> Int { floats.f64_size(x.bits() % (1 << 63)) }

// Whether these are the bits of the F16 that has this size, or of the two on either side of it.
spec fn is_bracket(below: Int, above: Int, size: Int) -> Bool {
  below >= 0
    and if below == above {
      floats.f16_size(below) == size
    } else {
      above == below + 1 and floats.f16_size(below) < size < floats.f16_size(above)
    }
}

// 65,504 has the bits 0x7bff as an F16, and 0x40ef_fc00_0000_0000 as an F64.
proof fn is_finite_bracket(x: F64, below: Int, above: Int) {
  require is_in_range(x), is_bracket(below, above, size_of(x))
  claim above < floats.f16_infinity

  floats.magnitude_grows(x.bits() % (1 << 63), 0x40ef_fc00_0000_0000, floats.f64_steps)
  floats.f16_order(below, 0x7bff)
}

// The ends of the range are 16-bit values, so a float is in it just when what it stands for is.
pub proof fn same_range(x: F64, number: Int) {
  require exact.stands_for(x, number)
  claim is_in_range(x) == (max(number, -number) <= 65_504 * one() * one())

  (high, low) = (F16.from_bits(0x7bff), F16.from_bits(0xfbff))
  prove f16_value(high) == 65_504 * one() and f16_value(low) == -65_504 * one()
  size = x.bits() % (1 << 63)
  floats.magnitude_grows(
    min(size, 0x40ef_fc00_0000_0000),
    max(size, 0x40ef_fc00_0000_0000),
    floats.f64_steps,
  )
  prove is_in_range(x) == (f16_value(low) <= f64_value(x) <= f16_value(high))
}

// F16s of one sign are in the order of their bits, so there's none inside a bracket.
proof fn nothing_between(x: F64, below: Int, above: Int, inner: F16, outer: F16) {
  require is_bracket(below, above, size_of(x)), above < floats.f16_infinity
  require inner.bits() == below + if x.bits() >= 1 << 63 { 0x8000 } else { 0 }
  require outer.bits() == above + if x.bits() >= 1 << 63 { 0x8000 } else { 0 }
  claim is_next_to(inner, f64_value(x) * one()) and is_next_to(outer, f64_value(x) * one())
  claim f16_value(inner) <= f64_value(x) <= f16_value(outer)
    or f16_value(outer) <= f64_value(x) <= f16_value(inner)

  prove every other: F16 {
    not (f16_value(inner) < f16_value(other) < f16_value(outer))
      and not (f16_value(outer) < f16_value(other) < f16_value(inner))
  } by {
    floats.f16_order(below, other.bits() % 0x8000)
    floats.f16_order(above, other.bits() % 0x8000)
  }
}

// No third value is next to x.
pub proof fn only_two(pair: Neighbors, x: Int, entry: F16) {
  require pair.are_around(x), is_next_to(entry, x)
  claim f16_value(entry) == f16_value(pair.nearest) or f16_value(entry) == f16_value(pair.other)
}
