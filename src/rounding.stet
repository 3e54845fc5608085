// Chooses which way to round each entry of a matrix.
//
// The sensitivities rank the 16 ways to round, and exact measurement decides whether one is good
// enough. So a poor ranking can cost some accuracy, but can't break a bound or fail a position.
// If none is good enough, the best try is picked by the measurements alone.
part proofs/rounding

import half { F16 }
import ./accuracy { Errors, is_real }
import ./floats { f16_value, one }
import ./moving { Estimate, Moved }
import ./neighbors { Neighbors }
import ./optics { Matrix, Sensitivity }

pub data Rounding { matrix: Matrix<F16>, errors: Errors }

pub type Outcome =
  | stored(Rounding)
  | missed(Errors)  // No rounding meets both bounds. These are the errors of the best try.
  | out_of_range    // An entry is too large for 16 bits.

// A number with a bit for each entry, which is set if that entry goes to its further neighbor.
type Way = Int where 0 <= it < 16

// Rules 1 to 4 and 10, for one position.
pub spec fn is_right(outcome: Outcome, truth: Moved, bounds: Errors) -> Bool {
  match outcome {
    :stored(rounding) => is_rounding_of(rounding.matrix, truth)
      and accuracy.meets(truth, rounding.matrix, bounds)
      and accuracy.are_errors_of(rounding.errors, truth, rounding.matrix)
    :missed(errors) => cannot_be_stored(truth, bounds)
      and is_unbeaten(errors, truth)
      and any matrix: Matrix<F16> {
        is_rounding_of(matrix, truth) and accuracy.are_errors_of(errors, truth, matrix)
      }
    :out_of_range => not is_in_range(truth)
  }
}

// None of its errors is negative, or a NaN, which can't be compared.
pub spec fn has_real_errors(outcome: Outcome) -> Bool {
  match outcome {
    :stored(rounding) => is_real(rounding.errors)
    :missed(errors) => is_real(errors)
    :out_of_range => true
  }
}

pub spec fn is_rounding_of(matrix: Matrix<F16>, truth: Moved) -> Bool {
  is_in_range(truth)
    and neighbors.is_next_to(matrix.a, truth.a())
    and neighbors.is_next_to(matrix.b, truth.b())
    and neighbors.is_next_to(matrix.c, truth.c())
    and neighbors.is_next_to(matrix.d, truth.d())
}

pub spec fn cannot_be_stored(truth: Moved, bounds: Errors) -> Bool {
  every matrix: Matrix<F16> {
    not (is_rounding_of(matrix, truth) and accuracy.meets(truth, matrix, bounds))
  }
}

// Rule 10: no rounding would meet bounds that beat these errors.
pub spec fn is_unbeaten(errors: Errors, truth: Moved) -> Bool {
  every bounds: Errors {
    if beats(bounds, errors) { cannot_be_stored(truth, bounds) }
  }
}

// Whether x is better on one error and as good on the other, or alone has a finite back-focus
// error.
spec fn beats(x: Errors, y: Errors) -> Bool {
  (x.determinant < y.determinant and x.back_focus <= y.back_focus)
    or (x.back_focus < y.back_focus and x.determinant <= y.determinant)
    or (x.back_focus < F64.infinity() and y.back_focus == F64.infinity())
}

spec fn is_in_range(truth: Moved) -> Bool {
  limit = 65_504 * one() * one()
  -limit <= truth.a() <= limit
    and -limit <= truth.b() <= limit
    and -limit <= truth.c() <= limit
    and -limit <= truth.d() <= limit
}

pub fn choose(truth: Moved, bounds: Errors) -> Outcome {
  claim is_right(result, truth, bounds)
  claim (result is :out_of_range) == not is_in_range(truth)

  estimate = truth.estimate()
  proof near_is_in_range(estimate.near, truth)
  if not estimate.near.entries().all(neighbors.is_in_range) { return :out_of_range }

  choices = estimate.near.map(neighbors.around)
  prove are_around(choices, truth)
  ways = ranked_ways(estimate, choices, bounds)
  var tries = List<Errors>()
  for at, way in ways {
    // None of the ways so far was good enough.
    invariant every tried in ways[..at] {
      not accuracy.meets(truth, rounded(choices, tried), bounds)
    }

    // Their errors have been kept, for the best try.
    invariant are_measured(tries, truth, choices, ways[..at])

    matrix = rounded(choices, way)
    errors = accuracy.measure(truth, matrix)
    if errors.are_within(bounds) { return :stored(Rounding { matrix, errors }) }
    tries.push(errors)
  }

  // Every way has been tried, and every rounding has the values of one of them.
  proof no_other_rounding(truth, choices, bounds)
  best = best_try(tries, bounds)
  proof no_rounding_beats(best, truth, choices, ways, tries)
  :missed(best)
}

fn best_try(tries: [Errors], bounds: Errors) -> Errors {
  proved require every each in tries { is_real(each) }
  claim any each in tries { identical(each, result) }
  claim every each in tries { not beats(each, result) }

  best = tries.min_by(errors => shortfall(errors, bounds)) else panic("nothing was tried")
  prove every each in tries { not beats(each, best) } by { beating_is_less(each, best, bounds) }
  best
}

// Orders a failed position's roundings, with the best try least. Every share of a bound of 0 would
// be infinite, so there the errors themselves are compared.
fn shortfall(errors: Errors, bounds: Errors) -> (Bool, F64, F64, F64, F64) {
  (first, second) = if bounds.determinant > 0.0 and bounds.back_focus > 0.0 {
    strain(errors, bounds)
  } else if bounds.back_focus > 0.0 {
    (errors.determinant, errors.back_focus)
  } else {
    (errors.back_focus, errors.determinant)
  }

  (not errors.back_focus.is_finite(), first, second, errors.back_focus, errors.determinant)
}

fn rounded(choices: Matrix<Neighbors>, way: Way) -> Matrix<F16> {
  Matrix {
    a: if way & 1 == 0 { choices.a.nearest } else { choices.a.other },
    b: if way & 2 == 0 { choices.b.nearest } else { choices.b.other },
    c: if way & 4 == 0 { choices.c.nearest } else { choices.c.other },
    d: if way & 8 == 0 { choices.d.nearest } else { choices.d.other },
  }
}

// Puts the most promising first. The sort is stable, so a tie goes to the nearer neighbor.
fn ranked_ways(estimate: Estimate, choices: Matrix<Neighbors>, bounds: Errors) -> [Way; 16] {
  claim every way: Way { result.has(way) }

  sensitivity = optics.sensitivity(estimate.near)
  var ways: [Way; 16] = [0, 1, 2, 3, 4, 5, 6, 7, 8, 9, 10, 11, 12, 13, 14, 15]

  // The sort would work a key out again for each comparison.
  var strains = [(0.0, 0.0); 16]
  for way in ways {
    strains[way] = strain(predict(sensitivity, estimate, rounded(choices, way)), bounds)
  }

  ways.sort_by(way => strains[way])
  ways
}

// Predicts the errors, to first order.
fn predict(sensitivity: Sensitivity, estimate: Estimate, stored: Matrix<F16>) -> Errors {
  Errors {
    determinant: change(sensitivity.determinant, estimate, stored).abs(),
    back_focus: change(sensitivity.back_focus, estimate, stored).abs(),
  }
}

fn change(slopes: Matrix<F64>, estimate: Estimate, stored: Matrix<F16>) -> F64 {
  var total = 0.0
  for i in 0..4 {
    offset = neighbors.widen(stored.entries()[i]) - estimate.near.entries()[i]
    total += slopes.entries()[i] * (offset - estimate.remainder.entries()[i])
  }

  total
}

// The share of its bound that each error takes up, with the larger share first.
fn strain(errors: Errors, bounds: Errors) -> (F64, F64) {
  determinant = share(errors.determinant, bounds.determinant)
  back_focus = share(errors.back_focus, bounds.back_focus)
  (max(determinant, back_focus), min(determinant, back_focus))
}

// A NaN, as is predicted for a lens with no focus, takes no share, and nothing takes a share of an
// infinite bound. `abs` is for a bound of -0.
fn share(error: F64, bound: F64) -> F64 {
  if error > 0.0 and bound.is_finite() { error / bound.abs() } else { 0.0 }
}
