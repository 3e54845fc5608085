// Finds the 16-bit floats on either side of a number.
import half { F16 }

// The largest finite F16. A number beyond it doesn't lie between two of them.
pub const largest = 65_504.0

// The two are the same if the number is an F16 already.
pub data Neighbors { nearest: F16, other: F16 }

pub fn is_in_range(x: F64) -> Bool { x.abs() <= largest }

pub fn widen(entry: F16) -> F64 { F64(entry.to_f32()) }

pub fn around(x: F64) -> Neighbors {
  require is_in_range(x)

  nearest = F16.from_f64(x)

  // Rounding keeps the sign, even of a zero, and F16s of one sign are in the order of their bits.
  size = widen(nearest).abs()
  step = Int(size < x.abs()) - Int(size > x.abs())
  Neighbors { nearest, other: F16.from_bits(u16(Int(nearest.bits()) + step)) }
}
