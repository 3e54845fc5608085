// Measures how far a stored matrix's properties are from the true ones.
import half { F16 }
import ./exact { Exact, product, ratio_is_within }
import ./floats { Parts, f16_value, f64_value, one }
import ./moving { Moved }
import ./optics { Matrix }

// Absolute errors, or the bounds on them. The back focus is in the unit of length of the matrices.
pub data Errors { determinant: F64, back_focus: F64 }

pub fn Errors.are_within(self, bounds: Errors) -> Bool {
  @determinant <= bounds.determinant and @back_focus <= bounds.back_focus
}

pub spec fn is_real(errors: Errors) -> Bool {
  errors.determinant >= 0.0 and errors.back_focus >= 0.0
}

// Rule 2: the two values of ad - bc differ by no more than the bound. A move leaves it as it was.
pub spec fn determinant_is_within(truth: Moved, stored: Matrix<F16>, bound: F64) -> Bool {
  opaque
  lens = truth.original
  wanted = f64_value(lens.a) * f64_value(lens.d) - f64_value(lens.b) * f64_value(lens.c)
  got = f16_value(stored.a) * f16_value(stored.d) - f16_value(stored.b) * f16_value(stored.c)

  // Each product is in the square of the unit.
  ratio_is_within(got - wanted, one() * one(), bound)
}

// Rule 3: the controller's P - A/C differs from the file's -a/c by no more than the bound.
pub spec fn back_focus_is_within(truth: Moved, stored: Matrix<F16>, bound: F64) -> Bool {
  opaque
  (a, c) = (f64_value(truth.original.a), f64_value(truth.original.c))
  (stored_a, stored_c) = (f16_value(stored.a), f16_value(stored.c))
  if c == 0 and stored_c == 0 { return bound >= 0.0 }
  if c == 0 or stored_c == 0 { return bound == F64.infinity() }

  // Each product is in the cube of the unit.
  difference = f16_value(truth.plane) * stored_c * c + (a * stored_c - stored_a * c) * one()
  ratio_is_within(difference, c * stored_c * one(), bound)
}

pub spec fn meets(truth: Moved, stored: Matrix<F16>, bounds: Errors) -> Bool {
  determinant_is_within(truth, stored, bounds.determinant)
    and back_focus_is_within(truth, stored, bounds.back_focus)
}

// Whether each error is the least bound that the stored matrix meets.
pub spec fn are_errors_of(errors: Errors, truth: Moved, stored: Matrix<F16>) -> Bool {
  errors.determinant >= 0.0 and errors.back_focus >= 0.0 and every bound: F64 {
    (errors.determinant <= bound) == determinant_is_within(truth, stored, bound)
      and (errors.back_focus <= bound) == back_focus_is_within(truth, stored, bound)
  }
}

// Each error is worked out exactly, and then rounded up. So comparing it with a bound gives the
// exact answer, however close the two are.
pub fn measure(truth: Moved, stored: Matrix<F16>) -> Errors {
  claim are_errors_of(result, truth, stored)

  Errors {
    determinant: determinant_error(truth, stored),
    back_focus: back_focus_error(truth, stored),
  }
}

fn determinant_error(truth: Moved, stored: Matrix<F16>) -> F64 {
  claim result >= 0.0
  claim every bound: F64 {
    (result <= bound) == determinant_is_within(truth, stored, bound)
  }

  wanted = determinant(truth.original.map(floats.split_f64))
  got = determinant(stored.map(floats.split_f16))
  exact.ratio_rounded_up(got.minus(wanted), product(floats.one_in_parts(), floats.one_in_parts()))
}

fn determinant(lens: Matrix<Parts>) -> Exact {
  claim result.value() == lens.a.value() * lens.d.value() - lens.b.value() * lens.c.value()

  product(lens.a, lens.d).minus(product(lens.b, lens.c))
}

fn back_focus_error(truth: Moved, stored: Matrix<F16>) -> F64 {
  claim result >= 0.0
  claim every bound: F64 {
    (result <= bound) == back_focus_is_within(truth, stored, bound)
  }

  (a, c) = (floats.split_f64(truth.original.a), floats.split_f64(truth.original.c))
  (stored_a, stored_c) = (floats.split_f16(stored.a), floats.split_f16(stored.c))

  // A lens whose c is zero has no focus, and only another such lens is near it.
  if c.is_zero() and stored_c.is_zero() { return 0.0 }
  if c.is_zero() or stored_c.is_zero() { return F64.infinity() }

  // The difference between P - A/C and -a/c, over a common denominator.
  var difference = product(a, stored_c).minus(product(stored_a, c))
  if truth.plane != moving.no_plane {
    difference = difference.plus(product(floats.f16_product(truth.plane, stored.c), c))
  }

  prove difference.value() * one()
    == f16_value(truth.plane) * stored_c.value() * c.value()
      + (a.value() * stored_c.value() - stored_a.value() * c.value()) * one()
  proof exact.scaling_keeps_ratio(difference.value(), c.value() * stored_c.value())
  exact.ratio_rounded_up(difference, product(c, stored_c))
}
