test "an error is rounded up to three digits, or to a bound that it meets" {
  expect shown(0.0, 1.0) == 0.0
  expect shown(0.000123, 1.0) == 0.000123
  expect shown(0.00012301, 1.0) == 0.000124
  expect shown(999.01, 1.0) == 1000.0
  expect shown(0.12341, 0.12345) == 0.12345
  expect shown(0.12346, 0.12345) == 0.124
}

test "an error is never shown smaller, or on the wrong side of its bound" (bits: u64, step: i8) {
  error = F64.from_bits(bits).abs()
  if error.is_nan() { return }

  bound = error * (1.0 + F64(step) / 10_000.0)
  expect shown(error, bound) >= error
  expect (shown(error, bound) <= bound) == (error <= bound)
}

// The claims take it on trust that a figure's text stands for that figure.
test "a figure is written so that it reads back as itself" (bits: u64) {
  figure = F64.from_bits(bits).abs()
  if figure.is_finite() { expect numeral(figure).to_float() == figure }
}
