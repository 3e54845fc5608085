// Chooses which way to round each entry of a matrix.
//
// The sensitivities rank the 16 ways to round, and exact measurement decides whether one is good
// enough. So a poor ranking can cost some accuracy, but can't break a bound or fail a position.
import half { F16 }
import ./accuracy { Errors }
import ./neighbors { Neighbors }
import ./optics { Matrix, Sensitivity }

pub data Rounding { matrix: Matrix<F16>, errors: Errors }

pub type Outcome =
  | stored(Rounding)
  | missed(Errors)  // No rounding meets both bounds. These are the errors of the best ranked.
  | out_of_range    // An entry is too large for 16 bits.

// A number with a bit for each entry, which is set if that entry goes to its further neighbor.
type Way = Int where 0 <= it < 16

pub fn choose(truth: Matrix<F64>, bounds: Errors) -> Outcome {
  claim (result is :out_of_range) == not is_in_range(truth)

  // What's stored is a rounding of the truth that meets both bounds, with its own errors.
  claim if result is :stored(rounding) {
    is_rounding_of(rounding.matrix, truth)
      and identical(rounding.errors, accuracy.measure(truth, rounding.matrix))
      and rounding.errors.determinant <= bounds.determinant
      and rounding.errors.back_focus <= bounds.back_focus
  }

  // A position that could have been stored is never refused.
  claim if result is :missed(_) {
    every matrix: Matrix<F16> {
      if is_rounding_of(matrix, truth) { misses(accuracy.measure(truth, matrix), bounds) }
    }
  }

  if not truth.entries().all(neighbors.is_in_range) { return :out_of_range }

  choices = truth.map(neighbors.around)
  ways = ranked_ways(truth, choices, bounds)
  for way in ways {
    matrix = rounded(choices, way)
    errors = accuracy.measure(truth, matrix)
    if errors.are_within(bounds) { return :stored(Rounding { matrix, errors }) }
  }

  // Every way has been tried, and every rounding is one of the ways.
  prove every way: Way {
    misses(accuracy.measure(truth, rounded(choices, way)), bounds)
  }

  prove every matrix: Matrix<F16> {
    if is_rounding_of(matrix, truth) { matrix == rounded(choices, way_to(matrix, choices)) }
  }

  :missed(accuracy.measure(truth, rounded(choices, ways[0])))
}

spec fn is_in_range(truth: Matrix<F64>) -> Bool {
  truth.a.abs() <= 65_504.0
    and truth.b.abs() <= 65_504.0
    and truth.c.abs() <= 65_504.0
    and truth.d.abs() <= 65_504.0
}

spec fn is_rounding_of(matrix: Matrix<F16>, truth: Matrix<F64>) -> Bool {
  is_neighbor(matrix.a, truth.a)
    and is_neighbor(matrix.b, truth.b)
    and is_neighbor(matrix.c, truth.c)
    and is_neighbor(matrix.d, truth.d)
}

spec fn is_neighbor(entry: F16, x: F64) -> Bool {
  neighbors.is_in_range(x)
    and (entry == neighbors.around(x).nearest or entry == neighbors.around(x).other)
}

spec fn misses(errors: Errors, bounds: Errors) -> Bool {
  not (errors.determinant <= bounds.determinant and errors.back_focus <= bounds.back_focus)
}

// The inverse of `rounded`.
spec fn way_to(matrix: Matrix<F16>, choices: Matrix<Neighbors>) -> Int {
  Int(matrix.a != choices.a.nearest)
    + 2 * Int(matrix.b != choices.b.nearest)
    + 4 * Int(matrix.c != choices.c.nearest)
    + 8 * Int(matrix.d != choices.d.nearest)
}

fn rounded(choices: Matrix<Neighbors>, way: Way) -> Matrix<F16> {
  Matrix {
    a: if way & 1 == 0 { choices.a.nearest } else { choices.a.other },
    b: if way & 2 == 0 { choices.b.nearest } else { choices.b.other },
    c: if way & 4 == 0 { choices.c.nearest } else { choices.c.other },
    d: if way & 8 == 0 { choices.d.nearest } else { choices.d.other },
  }
}

// Puts the most promising first. The sort is stable, so a tie goes to the nearer neighbor.
fn ranked_ways(truth: Matrix<F64>, choices: Matrix<Neighbors>, bounds: Errors) -> [Way; 16] {
  claim every way: Way { result.has(way) }

  sensitivity = optics.sensitivity(truth)
  var ways: [Way; 16] = [0, 1, 2, 3, 4, 5, 6, 7, 8, 9, 10, 11, 12, 13, 14, 15]
  ways.sort_by(way => strain(predict(sensitivity, truth, rounded(choices, way)), bounds))
  ways
}

// Estimates the errors, to first order.
fn predict(sensitivity: Sensitivity, truth: Matrix<F64>, stored: Matrix<F16>) -> Errors {
  Errors {
    determinant: change(sensitivity.determinant, truth, stored).abs(),
    back_focus: change(sensitivity.back_focus, truth, stored).abs(),
  }
}

fn change(slopes: Matrix<F64>, truth: Matrix<F64>, stored: Matrix<F16>) -> F64 {
  var total = 0.0
  for i in 0..4 {
    total += slopes.entries()[i] * (neighbors.widen(stored.entries()[i]) - truth.entries()[i])
  }

  total
}

// The share of its bound that each error takes up, with the larger share first.
fn strain(errors: Errors, bounds: Errors) -> (F64, F64) {
  determinant = share(errors.determinant, bounds.determinant)
  back_focus = share(errors.back_focus, bounds.back_focus)
  (max(determinant, back_focus), min(determinant, back_focus))
}

// A NaN, as is predicted for a lens with no focus, takes no share. `abs` is for a bound of -0.
fn share(error: F64, bound: F64) -> F64 {
  if error > 0.0 { error / bound.abs() } else { 0.0 }
}
