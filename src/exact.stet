// Arithmetic on floats that never rounds, overflows or underflows.
import big { Integer }

// The number mantissa * 2^exponent.
pub type Exact { mantissa: Integer, exponent: Int }

pub fn Exact.new(x: F64) -> Exact {
  (fraction, exponent) = x.frexp()
  mantissa = fraction.ldexp(53).to_int() else panic("only a finite number has an exact value")
  Exact { mantissa: Integer.from_int(mantissa), exponent: exponent - 53 }
}

pub fn product(x: F64, y: F64) -> Exact { Exact(x).times(Exact(y)) }

pub fn Exact.times(self, other: Exact) -> Exact {
  Exact { mantissa: @mantissa.mul(other.mantissa), exponent: @exponent + other.exponent }
}

pub fn Exact.minus(self, other: Exact) -> Exact {
  exponent = min(@exponent, other.exponent)
  Exact { mantissa: @in_units(exponent).sub(other.in_units(exponent)), exponent }
}

// Returns the number as a multiple of 2^exponent.
fn Exact.in_units(self, exponent: Int) -> Integer { @mantissa.shl(@exponent - exponent) }

fn Exact.abs(self) -> Exact { Exact { mantissa: @mantissa.abs(), exponent: @exponent } }

// Returns the least F64 that's no less than |dividend / divisor|, which may be infinity. So it's at
// most some other F64 just when the exact quotient is.
pub fn ratio_rounded_up(dividend: Exact, divisor: Exact) -> F64 {
  require not divisor.mantissa.is_zero()

  (top, bottom) = (dividend.abs(), divisor.abs())
  exponent = min(top.exponent, bottom.exponent)
  nearest =
    top.in_units(exponent).divide_to_float(bottom.in_units(exponent)) else return F64.infinity()
  is_short = Exact(nearest).times(bottom).minus(top).mantissa.sign() < 0
  if is_short { nearest.nextafter(F64.infinity()) } else { nearest }
}
