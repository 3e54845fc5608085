import ./fixtures { at, matrix }

fn errors_of_nearest(truth: Matrix<F64>) -> Errors {
  measure(at(0.0, truth), truth.map(F16.from_f64))
}

test "a matrix that's stored exactly has no error" {
  expect errors_of_nearest(matrix(1.0, 8.0, -0.03125, 0.75))
    == Errors { determinant: 0.0, back_focus: 0.0 }
}

test "errors worked by hand" {
  // The determinants are 1 and 2.5, and the back focuses are 32 and 24.
  stored = matrix(1.5, 16.0, -0.0625, 1.0).map(F16.from_f64)
  expect measure(at(0.0, matrix(1.0, 8.0, -0.03125, 0.75)), stored)
    == Errors { determinant: 1.5, back_focus: 8.0 }
}

test "the stored back focus is counted from the plane" {
  // The true back focus is 32, and the stored one is 24 beyond the plane.
  stored = matrix(1.5, 16.0, -0.0625, 1.0).map(F16.from_f64)
  (plane, back_focus) = each((8.0, 0.0), (10.5, 2.5), (-8.0, 16.0))
  expect measure(at(plane, matrix(1.0, 8.0, -0.03125, 0.75)), stored)
    == Errors { determinant: 1.5, back_focus }
}

test "an error that floats would lose is seen" {
  expect errors_of_nearest(matrix(1.0, 1e-200, 1e-200, 1.0)).determinant > 0.0
}

test "a lens with no focus keeps none, and one with a focus mustn't lose it" {
  expect errors_of_nearest(matrix(0.3, 10.0, 0.0, 3.3)).back_focus == 0.0
  expect errors_of_nearest(matrix(1.0, 10.0, -1e-9, 1.0)).back_focus == F64.infinity()
}

test "an error may equal its bound, and both have to be met" {
  errors = Errors { determinant: 0.25, back_focus: 2.0 }
  expect errors.are_within(errors)
  expect not errors.are_within(Errors { determinant: 0.24, back_focus: 9.0 })
  expect not errors.are_within(Errors { determinant: 9.0, back_focus: 1.99 })
}
