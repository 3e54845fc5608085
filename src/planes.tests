import random
import ./optics { Matrix }

fn nearest_bits(distance: F64) -> u16 { nearest(distance).bits() }

test nearest_bits {
  70.0              => 0x5460
  70.03125          => 0x5460
  70.03125000000001 => 0x5461
  70.09375          => 0x5462
  -70.09375         => 0xd462
  65_504.0          => 0x7bff
  -65_504.0         => 0xfbff
  -0.0              => 0
  -2.9e-8           => 0
  -3e-8             => 0x8001
}

// Rule 12 rests on this. The report writes a plane as a Request does.
test "every plane reads back from its text" {
  for bits in 0..=0xffff {
    plane = F16.from_bits(u16(bits))
    if widen(plane).is_finite() and bits != 0x8000 {
      expect Request.read("{Request.given(plane)}") == :given(plane)
    }
  }
}

fn position(a: F64, c: F64) -> Position {
  Position { name: "", matrix: Matrix { a, b: 0.0, c, d: 0.0 } }
}

fn planes_for(distances: [F64]) -> List<F64> {
  candidates(distances.map(distance => position(distance, -1.0))).map(widen)
}

test "ties go to the plane nearest the rounded middle, and then to the lower" {
  expect planes_for([80.0, 40.0, 50.0]) == [60.0, 50.0, 40.0, 80.0, 0.0]

  // The middle is 2049, which rounds to 2048. So 2046 is as near as 2050.
  expect planes_for([2050.0, 2046.0, 2052.0]) == [2048.0, 2046.0, 2050.0, 2052.0, 0.0]
}

test "seventeen distances are taken at even places, counting repeats" {
  // With 25 distances, place k is 1.5k, rounded down.
  expect planes_for(List.filled_by(25, i => F64(100 + i))).sorted_by(plane => plane)
    == [0.0] + List.filled_by(17, k => F64(100 + 3 * k / 2))
  expect planes_for(List.filled(32, 10.0) + [12.0, 30.0]) == [20.0, 10.0, 30.0, 0.0]
}

test "a focus that's missing or too far away is left out" {
  no_distance = [
    position(1.0, 0.0),
    position(0.0, -0.0),
    position(65_504.5, 1.0),
    position(1e300, 1e-300),
  ]
  expect candidates(no_distance) == [no_plane]
  expect candidates(no_distance + [position(65_504.0, 1.0)]).map(widen) == [-65_504.0, 0.0]
}

test "the plane is the first with the most stored, if every count is made in full" (seed: u32) {
  var rng = random.new(seed)
  positions =
    List.filled_by(1 + rng.below(12), _ => position(2.0 * rng.float(), -0.01 - 0.03 * rng.float()))
  bounds = Errors { determinant: 1.0, back_focus: each(0.0, 0.001, 0.01) }
  stored_counts = candidates(positions).map(plane => {
    positions.count(
      each => rounding.choose(Moved { original: each.matrix, plane }, bounds) is :stored(_)
    )
  })

  most = stored_counts.max() else panic("0 is always considered")
  expect candidates(positions).find(best_plane(positions, bounds)) == stored_counts.find(most)
}
