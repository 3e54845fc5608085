// Values that several modules' tests build on.
import half { F16 }
import ./accuracy { Errors }
import ./moving { Moved }
import ./optics { Matrix }
import ./rounding { Outcome, Rounding }

pub const identity = Matrix { a: 1.0, b: 0.0, c: 0.0, d: 1.0 }

pub fn matrix(a: F64, b: F64, c: F64, d: F64) -> Matrix<F64> { Matrix { a, b, c, d } }

pub fn at(plane: F64, original: Matrix<F64>) -> Moved {
  Moved { original, plane: F16.from_f64(plane) }
}

// A stored position with these errors.
pub fn stored(determinant: F64, back_focus: F64) -> Outcome {
  errors = Errors { determinant, back_focus }
  :stored(Rounding { matrix: identity.map(F16.from_f64), errors })
}
