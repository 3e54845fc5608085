// A gap of 8, and then a thin lens whose focal length is 32.
const lens = Matrix { a: 1.0, b: 8.0, c: -0.03125, d: 0.75 }

test "a matrix acts on a ray's height and angle" {
  expect transform(lens, Ray { height: 2.0, angle: 0.5 }) == Ray { height: 6.0, angle: 0.3125 }
}

test "a thin lens in air has a determinant of 1, and focuses at its focal length" {
  expect determinant(lens) == 1.0
  expect back_focus(lens) == 32.0
}

test "the sensitivities are the derivatives of ad - bc and -a/c" (entries: [i16; 4]) {
  [a, b, c, d] = entries
  matrix = Matrix { a, b, c, d }.map(entry => F64(entry) / 7.0)
  found = sensitivity(matrix)
  expect found.determinant == Matrix { a: matrix.d, b: -matrix.c, c: -matrix.b, d: matrix.a }
  if c == 0 { return }

  expected = [-1.0 / matrix.c, 0.0, matrix.a / (matrix.c * matrix.c), 0.0]
  for i, slope in found.back_focus.entries() {
    expect (slope - expected[i]).abs() <= 1e-12 * expected[i].abs()
  }
}
