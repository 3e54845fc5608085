part of rounding

spec fn are_around(choices: Matrix<Neighbors>, truth: Matrix<F64>) -> Bool {
  choices.a.are_around(truth.a)
    and choices.b.are_around(truth.b)
    and choices.c.are_around(truth.c)
    and choices.d.are_around(truth.d)
}

// A rounding's bits may differ from those of its way, but only in the sign of a zero.
proof fn no_other_rounding(truth: Matrix<F64>, choices: Matrix<Neighbors>, bounds: Errors) {
  require are_around(choices, truth)
  require every way: Way { not accuracy.meets(truth, rounded(choices, way), bounds) }
  claim cannot_be_stored(truth, bounds)

  prove every matrix: Matrix<F16> {
    if is_rounding_of(matrix, truth) { not accuracy.meets(truth, matrix, bounds) }
  } by {
    if is_rounding_of(matrix, truth) {
      neighbors.only_two(choices.a, truth.a, matrix.a)
      neighbors.only_two(choices.b, truth.b, matrix.b)
      neighbors.only_two(choices.c, truth.c, matrix.c)
      neighbors.only_two(choices.d, truth.d, matrix.d)
      same_values_meet_alike(truth, matrix, rounded(choices, way_to(matrix, choices)), bounds)
    }
  }
}

proof fn same_values_meet_alike(
  truth: Matrix<F64>,
  x: Matrix<F16>,
  y: Matrix<F16>,
  bounds: Errors,
) {
  require f16_value(x.a) == f16_value(y.a), f16_value(x.b) == f16_value(y.b)
  require f16_value(x.c) == f16_value(y.c), f16_value(x.d) == f16_value(y.d)
  claim accuracy.meets(truth, x, bounds) == accuracy.meets(truth, y, bounds)
}

// The inverse of `rounded`.
spec fn way_to(matrix: Matrix<F16>, choices: Matrix<Neighbors>) -> Int {
  Int(f16_value(matrix.a) != f16_value(choices.a.nearest))
    + 2 * Int(f16_value(matrix.b) != f16_value(choices.b.nearest))
    + 4 * Int(f16_value(matrix.c) != f16_value(choices.c.nearest))
    + 8 * Int(f16_value(matrix.d) != f16_value(choices.d.nearest))
}
