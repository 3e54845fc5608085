// Measures how far a stored matrix's properties are from the true ones.
import half { F16 }
import ./exact { Exact, product }
import ./floats { Parts }
import ./optics { Matrix }

// Absolute errors, or the bounds on them. The back focus is in the unit of length of the matrices.
pub data Errors { determinant: F64, back_focus: F64 }

pub fn Errors.are_within(self, bounds: Errors) -> Bool {
  @determinant <= bounds.determinant and @back_focus <= bounds.back_focus
}

// Each error is worked out exactly, and then rounded up. So comparing it with a bound gives the
// exact answer, however close the two are.
pub fn measure(truth: Matrix<F64>, stored: Matrix<F16>) -> Errors {
  (wanted, rounded) = (truth.map(floats.split_f64), stored.map(floats.split_f16))
  Errors {
    determinant: determinant_error(wanted, rounded),
    back_focus: back_focus_error(wanted, rounded),
  }
}

fn determinant_error(truth: Matrix<Parts>, rounded: Matrix<Parts>) -> F64 {
  one = floats.split_f64(1.0)
  exact.ratio_rounded_up(determinant(rounded).minus(determinant(truth)), product(one, one))
}

fn determinant(lens: Matrix<Parts>) -> Exact {
  product(lens.a, lens.d).minus(product(lens.b, lens.c))
}

fn back_focus_error(truth: Matrix<Parts>, rounded: Matrix<Parts>) -> F64 {
  // A lens whose c is zero has no focus, and only another such lens is near it.
  if truth.c.mantissa == 0 and rounded.c.mantissa == 0 { return 0.0 }
  if truth.c.mantissa == 0 or rounded.c.mantissa == 0 { return F64.infinity() }

  // The difference between the two values of -a/c, over a common denominator.
  difference = product(truth.a, rounded.c).minus(product(rounded.a, truth.c))
  exact.ratio_rounded_up(difference, product(truth.c, rounded.c))
}
