import ./neighbors

fn moved(a: F64, b: F64, c: F64, d: F64, plane: F64) -> Estimate {
  Moved { original: Matrix { a, b, c, d }, plane: F16.from_f64(plane) }.estimate()
}

// The nearer neighbor of a + Pc, and then the other.
fn around_moved(a: F64, plane: F64, c: F64) -> (F64, F64) {
  pair = neighbors.around(moved(a, 0.0, c, 0.0, plane).near.a)
  (neighbors.widen(pair.nearest), neighbors.widen(pair.other))
}

// The gap between 16-bit values from 1 to 2.
const gap = 1.0 / 1024.0

test "a lens that's moved to its focus has an a of 0" {
  expect moved(1.0, 8.0, -0.03125, 0.75, 32.0) == Estimate {
    near: Matrix { a: 0.0, b: 32.0, c: -0.03125, d: 0.75 },
    remainder: Matrix { a: 0.0, b: 0.0, c: 0.0, d: 0.0 },
  }
}

test "a move too small for a float to show still decides the neighbors" {
  expect around_moved(1.0, 1.0, 1e-300) == (1.0, 1.0 + gap)
  expect around_moved(1.0, -1.0, 1e-300) == (1.0, 1.0 - gap / 2.0)
  expect around_moved(1.0 + gap / 2.0, 1.0, 1e-300) == (1.0 + gap, 1.0)
  expect around_moved(1.0 + 1.5 * gap, -1.0, 1e-300) == (1.0 + gap, 1.0 + 2.0 * gap)
  expect around_moved(0.0, 0.25, 5e-324) == (0.0, F64(1).ldexp(-24))
}

test "a move too small for a float to show still decides whether an entry is in range" {
  expect neighbors.is_in_range(moved(65_504.0, 0.0, -1e-300, 0.0, 1.0).near.a)
  expect not neighbors.is_in_range(moved(65_504.0, 0.0, 1e-300, 0.0, 1.0).near.a)
  expect not neighbors.is_in_range(moved(0.0, 1e308, 0.0, 1e308, 65_504.0).near.b)
}

test "the remainder is what the float leaves out" {
  found = moved(1.0, 0.0, F64(1).ldexp(-60), 0.0, 1.0)
  expect (found.near.a - 1.0) + found.remainder.a == F64(1).ldexp(-60)
}

test "adding nothing keeps the sign of a zero" {
  (plane, angle) = each((0.0, 1.0), (1.0, 0.0))
  expect moved(-0.0, 0.0, angle, 0.0, plane).near.a.bits() == 1 << 63
}
