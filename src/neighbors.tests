// The value of a finite F16 with no sign bit, by the definition in IEEE 754.
fn defined_value(bits: Int) -> F64 {
  (exponent, fraction) = (bits / 1024, bits % 1024)
  if exponent == 0 { F64(fraction).ldexp(-24) } else { F64(1024 + fraction).ldexp(exponent - 25) }
}

fn values_around(x: F64) -> (F64, F64) {
  pair = around(x)
  (widen(pair.nearest), widen(pair.other))
}

test "every finite F16 is its own only neighbor" {
  for bits in 0..=0x7bff {
    for sign in [1.0, -1.0] {
      // Comparing bits tells the two zeros apart.
      x = sign * defined_value(bits)
      (nearest, other) = values_around(x)
      expect nearest.bits() == x.bits() and other.bits() == x.bits()
    }
  }
}

test "both ends and the middle of every gap between two F16s" {
  for bits in 0..0x7bff {
    for sign in [1.0, -1.0] {
      (inner, outer) = (sign * defined_value(bits), sign * defined_value(bits + 1))
      middle = (inner + outer) / 2.0
      expect values_around(inner.nextafter(outer)) == (inner, outer)
      expect values_around(middle.nextafter(inner)) == (inner, outer)
      expect values_around(middle) == if bits % 2 == 0 { (inner, outer) } else { (outer, inner) }
      expect values_around(middle.nextafter(outer)) == (outer, inner)
      expect values_around(outer.nextafter(inner)) == (outer, inner)
    }
  }
}

test "a number of any size below the least F16 lies between that and zero" {
  for exponent in -1074..-25 {
    for sign in [1.0, -1.0] {
      expect values_around(sign.ldexp(exponent)) == (0.0, sign.ldexp(-24))
    }
  }
}

test is_in_range {
  65_504.0       => true
  -65_504.0      => true
  65_504.000001  => false
  -65_504.000001 => false
  F64.infinity() => false
  F64.nan()      => false
}
