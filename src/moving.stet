// Moves a matrix to a plane behind the lens, with no rounding on the way.
import half { F16 }
import ./exact { stands_for }
import ./floats { f16_value, f64_value, one }
import ./optics { Matrix }

// The matrix (a + Pc, b + Pd, c, d), where P is the plane. Its entries may not fit in any float, so
// it's kept as what it was made from.
pub data Moved { original: Matrix<F64>, plane: F16 }

// The plane that the file measures from. Moving there changes nothing.
pub const no_plane = F16.from_bits(0)

// The entries, in the square of a float's unit.
pub spec fn Moved.a(self) -> Int { moved_value(@original.a, @plane, @original.c) }
pub spec fn Moved.b(self) -> Int { moved_value(@original.b, @plane, @original.d) }
pub spec fn Moved.c(self) -> Int { f64_value(@original.c) * one() }
pub spec fn Moved.d(self) -> Int { f64_value(@original.d) * one() }

spec fn moved_value(height: F64, plane: F16, angle: F64) -> Int {
  f64_value(height) * one() + f16_value(plane) * f64_value(angle)
}

// A moved matrix in floats. Each entry of `near` has the true one's 16-bit neighbors, and
// `remainder` is what it leaves out, which is only needed for predictions.
pub data Estimate { near: Matrix<F64>, remainder: Matrix<F64> }

pub spec fn is_near(near: Matrix<F64>, truth: Moved) -> Bool {
  stands_for(near.a, truth.a())
    and stands_for(near.b, truth.b())
    and stands_for(near.c, truth.c())
    and stands_for(near.d, truth.d())
}

pub fn Moved.estimate(self) -> Estimate {
  claim is_near(result.near, self)

  (a, a_remainder) = moved_entry(@original.a, @plane, @original.c)
  (b, b_remainder) = moved_entry(@original.b, @plane, @original.d)
  Estimate {
    near: Matrix { ..@original, a, b },
    remainder: Matrix { a: a_remainder, b: b_remainder, c: 0.0, d: 0.0 },
  }
}

// Returns height + plane * angle, as a float and a remainder.
fn moved_entry(height: F64, plane: F16, angle: F64) -> (F64, F64) {
  claim stands_for(result.0, moved_value(height, plane, angle))

  if plane == no_plane or angle == 0.0 { return (height, 0.0) }

  shift = exact.product(floats.split_f16(plane), floats.split_f64(angle))
  sum = exact.from_float(height).plus(shift)
  near = sum.rounded_to_odd()
  (near, sum.minus(exact.from_float(near)).rounded_to_odd())
}
