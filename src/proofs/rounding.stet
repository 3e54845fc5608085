part of rounding

spec fn are_around(choices: Matrix<Neighbors>, truth: Moved) -> Bool {
  choices.a.are_around(truth.a())
    and choices.b.are_around(truth.b())
    and choices.c.are_around(truth.c())
    and choices.d.are_around(truth.d())
}

proof fn near_is_in_range(near: Matrix<F64>, truth: Moved) {
  require moving.is_near(near, truth)
  claim is_in_range(truth)
    == (neighbors.is_in_range(near.a)
      and neighbors.is_in_range(near.b)
      and neighbors.is_in_range(near.c)
      and neighbors.is_in_range(near.d))

  // Each entry goes by itself.
  neighbors.same_range(near.a, truth.a())
  neighbors.same_range(near.b, truth.b())
  neighbors.same_range(near.c, truth.c())
  neighbors.same_range(near.d, truth.d())
}

// A rounding's bits may differ from those of its way, but only in the sign of a zero.
proof fn no_other_rounding(truth: Moved, choices: Matrix<Neighbors>, bounds: Errors) {
  require are_around(choices, truth)
  require every way: Way { not accuracy.meets(truth, rounded(choices, way), bounds) }
  claim cannot_be_stored(truth, bounds)

  prove every matrix: Matrix<F16> {
    if is_rounding_of(matrix, truth) { not accuracy.meets(truth, matrix, bounds) }
  } by {
    if is_rounding_of(matrix, truth) {
      neighbors.only_two(choices.a, truth.a(), matrix.a)
      neighbors.only_two(choices.b, truth.b(), matrix.b)
      neighbors.only_two(choices.c, truth.c(), matrix.c)
      neighbors.only_two(choices.d, truth.d(), matrix.d)
      same_values_meet_alike(truth, matrix, rounded(choices, way_to(matrix, choices)), bounds)
    }
  }
}

spec fn are_measured(
  tries: [Errors],
  truth: Moved,
  choices: Matrix<Neighbors>,
  ways: [Way],
) -> Bool {
  tries.size == ways.size and every at, way in ways {
    accuracy.are_errors_of(tries[at], truth, rounded(choices, way))
  }
}

// A smaller error never has a larger share, and where the shares tie, the errors decide.
proof fn beating_is_less(x: Errors, y: Errors, bounds: Errors) {
  require is_real(x), is_real(y)
  claim shortfall(x, bounds) == shortfall(x, bounds)  // It has no NaN.
  claim if beats(x, y) { shortfall(x, bounds) < shortfall(y, bounds) }
}

// A way that met bounds which beat the best try would have errors that beat it too.
proof fn no_rounding_beats(
  best: Errors,
  truth: Moved,
  choices: Matrix<Neighbors>,
  ways: [Way],
  tries: [Errors],
) {
  require are_around(choices, truth), are_measured(tries, truth, choices, ways)
  require every way: Way { ways.has(way) }
  require every each in tries { not beats(each, best) }
  claim is_unbeaten(best, truth)

  prove every bounds: Errors {
    if beats(bounds, best) { cannot_be_stored(truth, bounds) }
  } by {
    if beats(bounds, best) { no_other_rounding(truth, choices, bounds) }
  }
}

proof fn same_values_meet_alike(truth: Moved, x: Matrix<F16>, y: Matrix<F16>, bounds: Errors) {
  require f16_value(x.a) == f16_value(y.a), f16_value(x.b) == f16_value(y.b)
  require f16_value(x.c) == f16_value(y.c), f16_value(x.d) == f16_value(y.d)
  claim accuracy.meets(truth, x, bounds) == accuracy.meets(truth, y, bounds)
}

// The inverse of `rounded`.
spec fn way_to(matrix: Matrix<F16>, choices: Matrix<Neighbors>) -> Int {
  Int(f16_value(matrix.a) != f16_value(choices.a.nearest))
    + 2 * Int(f16_value(matrix.b) != f16_value(choices.b.nearest))
    + 4 * Int(f16_value(matrix.c) != f16_value(choices.c.nearest))
    + 8 * Int(f16_value(matrix.d) != f16_value(choices.d.nearest))
}
