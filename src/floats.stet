// What the bits of a float mean, by IEEE 754.
//
// Every F64 and every F16 is a whole multiple of 2^-1074. Claims count in that unit, so their
// arithmetic is on integers, and never rounds.
import big { power }
import half { F16 }

// How many numbers each format has from one power of two up to the next.
pub const f64_steps = 1 << 52
pub const f16_steps = 1 << 10

// The bits of each format's infinity. Any that are less are those of a finite number.
pub const f64_infinity = 0x7ff0_0000_0000_0000
pub const f16_infinity = 0x7c00

// The number 1 is 2^1074 units.
pub const unit_bits = 1074

pub spec fn one() -> Int {
  opaque

  claim result > 0

  power(2, unit_bits)
}

// The least F16 above zero is 2^-24, which is 2^1050 units.
pub const f16_scale = 1050

// The number that some bits stand for, with no sign, as a multiple of their format's least number.
pub spec fn magnitude(bits: Int, steps: Int) -> Int {
  opaque
  if steps <= 0 or bits < steps { return bits }
  (steps + bits % steps) * power(2, bits / steps - 1)
}

pub spec fn f64_size(bits: Int) -> Int { magnitude(bits, f64_steps) }

pub spec fn f16_size(bits: Int) -> Int {
  opaque
  magnitude(bits, f16_steps) * power(2, f16_scale)
}

pub spec fn f64_value(x: F64) -> Int {
  opaque
  if x.bits() < 1 << 63 { f64_size(x.bits()) } else { -f64_size(x.bits() - (1 << 63)) }
}

pub spec fn f16_value(x: F16) -> Int {
  opaque
  if x.bits() < 1 << 15 { f16_size(x.bits()) } else { -f16_size(x.bits() - (1 << 15)) }
}

pub spec fn is_finite_f16(x: F16) -> Bool { x.bits() % (1 << 15) < f16_infinity }

// A finite float taken apart. Its size is mantissa * 2^exponent units.
pub data Parts { is_negative: Bool, mantissa: Mantissa, exponent: Exponent }
pub type Mantissa = Int where 0 <= it < 1 << 53
pub type Exponent = Int where 0 <= it <= max_exponent
pub const max_exponent = 2046

pub spec fn Parts.size(self) -> Int { @mantissa * power(2, @exponent) }

pub spec fn Parts.value(self) -> Int {
  opaque
  if @is_negative { -@size() } else { @size() }
}

pub fn Parts.is_zero(self) -> Bool {
  claim result == (@value() == 0)

  @mantissa == 0
}

pub fn one_in_parts() -> Parts {
  claim result.value() == one()

  Parts { is_negative: false, mantissa: 1, exponent: unit_bits }
}

pub fn split_f64(x: F64) -> Parts {
  require x.is_finite()
  claim result.value() == f64_value(x)
  claim result.exponent == 0 or result.mantissa >= f64_steps
  claim result.size() == f64_size(x.bits() % (1 << 63))
  claim result.is_negative == (x.bits() >= 1 << 63)

  bits = Int(x.bits() % (1 << 63))
  exponent = max(bits / f64_steps - 1, 0)
  mantissa = bits - exponent * f64_steps
  proof magnitude_of_parts(mantissa, exponent, f64_steps)
  Parts { is_negative: x.bits() >= 1 << 63, mantissa, exponent }
}

pub fn split_f16(x: F16) -> Parts {
  claim result.value() == f16_value(x)

  bits = Int(x.bits()) % (1 << 15)
  exponent = max(bits / f16_steps - 1, 0)
  mantissa = bits - exponent * f16_steps
  proof magnitude_of_parts(mantissa, exponent, f16_steps)
  proof big.exponents_add(2, exponent, f16_scale)
  Parts { is_negative: x.bits() >= 1 << 15, mantissa, exponent: exponent + f16_scale }
}

// The product of two F16s is a whole number of units, and fits in an F64.
pub fn f16_product(x: F16, y: F16) -> Parts {
  claim result.value() * one() == f16_value(x) * f16_value(y)

  (first, second) = (split_f16(x), split_f16(y))
  proof big.exponents_add(2, first.exponent, second.exponent)
  proof big.exponents_add(2, first.exponent + second.exponent - unit_bits, unit_bits)
  prove power(2, first.exponent + second.exponent - unit_bits) * one()
    == power(2, first.exponent) * power(2, second.exponent)
  Parts {
    is_negative: first.is_negative != second.is_negative,
    mantissa: first.mantissa * second.mantissa,
    exponent: first.exponent + second.exponent - unit_bits,
  }
}

// The code shares its constants with the claims, so this checks that they agree on what 1 is.
pub proof fn both_formats_have_one() {
  claim f64_value(1.0) == one() and f16_value(F16.from_bits(0x3c00)) == one()
}

// A mantissa that has its leading bit carries into the exponent's bits.
pub proof fn magnitude_of_parts(mantissa: Int, exponent: Int, steps: Int) {
  require steps == f16_steps or steps == f64_steps
  require exponent >= 0, 0 <= mantissa <= 2 * steps, exponent == 0 or mantissa >= steps
  claim magnitude(exponent * steps + mantissa, steps) == mantissa * power(2, exponent)
}

// Numbers with no sign are in the order of their bits.
pub proof fn magnitude_grows(low: Int, high: Int, steps: Int) {
  require steps == f16_steps or steps == f64_steps
  require 0 <= low <= high
  decreases high - low
  claim magnitude(low, steps) + (high - low) <= magnitude(high, steps)

  if low < high { magnitude_grows(low + 1, high, steps) }
}

// So two F16s with no sign compare as their bits do.
pub proof fn f16_order(a: Int, b: Int) {
  require a >= 0, b >= 0
  claim (f16_size(a) < f16_size(b)) == (a < b) and (f16_size(a) > f16_size(b)) == (a > b)

  magnitude_grows(min(a, b), max(a, b), f16_steps)
}

// The bits of the F64 that has this F16's size, once both have lost their signs.
pub spec fn widened_bits(x: F16) -> Int {
  opaque
  bits = x.bits() % (1 << 15)
  exponent = max(bits / f16_steps - 1, 0)
  normalized(2 * (bits - exponent * f16_steps), exponent + f16_scale - 1)
}

// Every F16 is also a finite F64, whose last bit is 0.
pub proof fn widening_is_exact(x: F16) {
  claim 0 <= widened_bits(x) < f64_infinity and widened_bits(x) % 2 == 0
  claim f16_value(x) == f64_size(widened_bits(x)) or f16_value(x) == -f64_size(widened_bits(x))

  bits = x.bits() % (1 << 15)
  exponent = max(bits / f16_steps - 1, 0)
  mantissa = bits - exponent * f16_steps
  magnitude_of_parts(mantissa, exponent, f16_steps)
  big.exponents_add(2, exponent, f16_scale)
  normalizing_is_exact(2 * mantissa, exponent + f16_scale - 1)
  prove f64_size(widened_bits(x)) == f16_size(bits)
}

// The bits of the F64 whose size is mantissa * 2^exponent units.
spec fn normalized(mantissa: Int, exponent: Int) -> Int {
  if exponent <= 0 or mantissa >= f64_steps { return exponent * f64_steps + mantissa }
  normalized(2 * mantissa, exponent - 1)
}

proof fn normalizing_is_exact(mantissa: Int, exponent: Int) {
  require 0 <= mantissa < 2 * f64_steps, mantissa % 2 == 0, exponent >= 0
  decreases exponent
  claim f64_size(normalized(mantissa, exponent)) == mantissa * power(2, exponent)
  claim 0 <= normalized(mantissa, exponent) < (exponent + 2) * f64_steps
  claim normalized(mantissa, exponent) % 2 == 0

  if exponent > 0 and mantissa < f64_steps { normalizing_is_exact(2 * mantissa, exponent - 1) }
}
