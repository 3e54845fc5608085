import random
import ./fixtures { at, matrix }

fn lens(a: F64, b: F64, c: F64, d: F64) -> Moved { at(0.0, matrix(a, b, c, d)) }

fn limits(determinant: F64, back_focus: F64) -> Errors { Errors { determinant, back_focus } }

fn stored_values(truth: Moved, bounds: Errors) -> Matrix<F64>? {
  :stored(rounding) = choose(truth, bounds) else return none
  rounding.matrix.map(neighbors.widen)
}

// The gap between 16-bit values from 1 to 2.
const gap = 1.0 / 1024.0

test "a matrix of 16-bit values is stored as it is, even with bounds of zero" {
  truth = lens(1.0, 8.0, -0.03125, 0.75)
  expect stored_values(truth, limits(0.0, 0.0)) == truth.original
}

test "an entry is rounded the further way if that cancels another's error" {
  // Rounding both down would take 0.85 of a gap from the determinant.
  truth = lens(1.0 + 0.4 * gap, 0.0, -1.0, 1.0 + 0.45 * gap)
  expect stored_values(truth, limits(0.2 * gap, gap)) == matrix(1.0, 0.0, -1.0, 1.0 + gap)
}

test "the tighter bound decides" {
  // The determinant is a + c, and the back focus is -a/c.
  truth = lens(1.0 + 0.3 * gap, -1.0, 1.0 + 0.6 * gap, 1.0)
  expect stored_values(truth, limits(1.0, 0.5 * gap)) == matrix(1.0, -1.0, 1.0, 1.0)
  expect stored_values(truth, limits(0.5 * gap, 1.0)) == matrix(1.0, -1.0, 1.0 + gap, 1.0)

  // Each of those bounds can be met, but not both at once.
  expect choose(truth, limits(0.5 * gap, 0.5 * gap)) is :missed(_)
}

test "a tie in the larger share goes by the other error" {
  // The back focus takes the larger share whichever way d goes, and doesn't depend on d.
  truth = lens(1.0 + 0.4 * gap, 0.0, -1.0, 1.0 + 0.45 * gap)
  expect stored_values(truth, limits(1.0, gap)) == matrix(1.0, 0.0, -1.0, 1.0 + gap)
}

fn missed_by(truth: Moved, best_try: Matrix<F64>) -> Outcome {
  :missed(accuracy.measure(truth, best_try.map(F16.from_f64)))
}

test "a failure's best try needn't be its nearest rounding" {
  truth = lens(1.0 + 0.4 * gap, 0.0, -1.0, 1.0 + 0.45 * gap)
  expect choose(truth, limits(0.1 * gap, gap))
    == missed_by(truth, matrix(1.0, 0.0, -1.0, 1.0 + gap))
}

test "a bound of zero ranks first what meets it, whatever its sign" {
  // The determinant is a + c, which only stays as it is if they go opposite ways.
  truth = lens(1.0 + 0.25 * gap, -1.0, 1.0 + 0.75 * gap, 1.0)
  (bounds, opposite) = (limits(each(0.0, -0.0), 0.1 * gap), matrix(1.0, -1.0, 1.0 + gap, 1.0))
  choices = truth.original.map(neighbors.around)
  first = ranked_ways(truth.estimate(), choices, bounds)[0]
  expect rounded(choices, first).map(neighbors.widen) == opposite
  expect choose(truth, bounds) == missed_by(truth, opposite)
}

test "an entry that affects nothing goes to its nearest neighbor" {
  truth = lens(1.0, 1.0 + 0.9 * gap, 0.0, 1.0)
  expect stored_values(truth, limits(1.0, 1.0)) == matrix(1.0, 1.0 + gap, 0.0, 1.0)
}

test "an entry that affects nothing goes to its nearest neighbor, whichever ways the others go" {
  // With c at 0, nothing depends on b. With a at 0, nothing depends on d.
  (first, second) = (1.0 + F64(each(1..10)) * gap / 10.0, 1.0 + F64(each(1..10)) * gap / 10.0)
  idle = 1.0 + 0.9 * gap
  expect stored_values(lens(first, idle, 0.0, second), limits(1.0, 1.0))?.b == 1.0 + gap
  expect stored_values(lens(0.0, first, second, idle), limits(1.0, 1.0))?.d == 1.0 + gap
}

test "a lens with no focus is rounded for its determinant" {
  truth = lens(1.0 + 0.4 * gap, 5.0, 0.0, 1.0 + 0.45 * gap)
  expect stored_values(truth, limits(1.0, 0.0)) == matrix(1.0, 5.0, 0.0, 1.0 + gap)
}

test "a weak lens doesn't lose its focus, though the sensitivities favor that" {
  expect stored_values(lens(1.0, 0.0, 1e-9, 1.0), limits(1.0, 1e9))?.c == F64(1).ldexp(-24)
}

test "an entry beyond the largest 16-bit value is out of range" {
  var entries = [1.0, 1.0, 1.0, 1.0]
  entries[each(0..4)] = each(65_504.5, -1e300)
  [a, b, c, d] = entries
  expect choose(lens(a, b, c, d), limits(1e308, 1e308)) is :out_of_range
}

test "the range is that of the moved entries" {
  exact_bounds = limits(0.0, 0.0)
  expect stored_values(at(-1000.0, matrix(1.0, 66_000.0, -0.25, 2.0)), exact_bounds)
    == matrix(251.0, 64_000.0, -0.25, 2.0)
  expect choose(at(-1000.0, matrix(1.0, 65_000.0, -0.25, -1.0)), exact_bounds) is :out_of_range
}

test "the ranking goes by the true size of a move that's too small for a float to show" {
  // The moved a is 4096 + 2^-48, so storing 4096 takes 2^-48 from the determinant. Rounding b down
  // makes up for that, unless the moved b is more than 2^-24 past the middle of its gap.
  tiny = F64(1).ldexp(-24)
  (past_middle, wanted) = each((0.5 * tiny, 1.0), (2.0 * tiny, 1.0 + gap))
  truth = at(tiny, matrix(4096.0, 1.0 + gap / 2.0 + past_middle - tiny, tiny, 1.0))
  expect stored_values(truth, limits(1.0, 1e300))?.b == wanted
}

fn every_rounding(truth: Moved) -> List<Matrix<F16>> {
  pairs =
    truth.estimate().near.entries().map(neighbors.around).map(pair => [pair.nearest, pair.other])
  var all = List<Matrix<F16>>()
  for a in pairs[0] {
    for b in pairs[1] {
      for c in pairs[2] {
        for d in pairs[3] { all.push(Matrix { a, b, c, d }) }
      }
    }
  }

  all
}

// Most are of a lens's size, and the rest are zero, already 16-bit, subnormal or far smaller.
fn random_entry(edit rng: random.Rng) -> F64 {
  x = 2.0 * rng.float() - 1.0
  match rng.below(12) {
    0 => 0.0
    1 => neighbors.widen(F16.from_f64(x))
    2 => x.ldexp(-14 - rng.below(14))
    3 => x.ldexp(-rng.below(1075))
    else => x.ldexp(rng.below(24) - 8)
  }
}

// The plane is small enough that the moved entries stay in range.
fn random_lens(edit rng: random.Rng, has_plane: Bool) -> Moved {
  original = matrix(0.0, 0.0, 0.0, 0.0).map(_ => random_entry(edit rng))
  at(if has_plane { 1.98 * rng.float() - 0.99 } else { 0.0 }, original)
}

// The bounds are one rounding's own errors, or a hair less, so that they're met only just or
// missed.
test "agrees with trying every rounding" (seed: u32, is_tighter: [Bool; 2]) {
  var rng = random.new(seed)
  truth = random_lens(edit rng, each(false, true))
  all = every_rounding(truth)
  edge = accuracy.measure(truth, all[rng.below(16)])
  bounds = limits(
    if is_tighter[0] { edge.determinant.nextafter(0.0) } else { edge.determinant },
    if is_tighter[1] { edge.back_focus.nextafter(0.0) } else { edge.back_focus },
  )

  good = all.filter(stored => accuracy.measure(truth, stored).are_within(bounds))
  match choose(truth, bounds) {
    :stored(rounding) => {
      expect good.has(rounding.matrix)
      expect rounding.errors == accuracy.measure(truth, rounding.matrix)
    }
    :missed(errors) => {
      expect good.is_empty()
      expect all.any(stored => accuracy.measure(truth, stored) == errors)
    }
    :out_of_range => expect false
  }
}

test "with room to spare, the choice is the best but for second-order terms" (seed: u32) {
  var rng = random.new(seed)
  (a, b, c) = (0.2 + rng.float(), 50.0 * rng.float(), -0.01 - 0.03 * rng.float())
  truth = at(each(0.0, 68.0), matrix(a, b, c, (1.0 + b * c) / a))
  bounds = limits(0.01, 0.5)
  :stored(chosen) = choose(truth, bounds) else panic("these bounds are loose")
  for stored in every_rounding(truth) {
    errors = accuracy.measure(truth, stored)
    larger_share = max(errors.determinant / 0.01, errors.back_focus / 0.5)
    expect chosen.errors.determinant / 0.01 <= larger_share + 0.002
    expect chosen.errors.back_focus / 0.5 <= larger_share + 0.002
  }
}

// The ranking as NOTES.md gives it, with the derivatives worked by hand.
fn model_rank(truth: Moved, stored: Matrix<F16>, bounds: Errors) -> List<F64> {
  (plane, c, d) = (neighbors.widen(truth.plane), truth.original.c, truth.original.d)
  (a, b) = (truth.original.a + plane * c, truth.original.b + plane * d)
  wide = stored.map(neighbors.widen)
  (da, db, dc, dd) = (wide.a - a, wide.b - b, wide.c - c, wide.d - d)
  shares = [
    (d * da + a * dd - c * db - b * dc) / bounds.determinant,
    (a * dc / (c * c) - da / c) / bounds.back_focus,
  ]

  shares.map(each => each.abs()).sorted_by(each => -each)
}

test "the choice is the first by a plain ranking that meets both bounds" (seed: u32) {
  var rng = random.new(seed)
  (a, b, c) = (0.2 + rng.float(), 50.0 * rng.float(), -0.01 - 0.03 * rng.float())
  truth = at(each(0.0, 68.0), matrix(a, b, c, (1.0 + b * c) / a))
  bounds = limits(each(0.0, -0.0, 1e-5, 2e-4, 1.0), each(0.0, -0.0, 1e-3, 1e-2, 100.0))
  ranked = every_rounding(truth).sorted_by(stored => model_rank(truth, stored, bounds))
  measured =
    ranked.map(stored => Rounding { matrix: stored, errors: accuracy.measure(truth, stored) })
  expect choose(truth, bounds)
    == match measured.first_where(each => each.errors.are_within(bounds)) {
      some(first) => Outcome.stored(first)
      none => :missed(model_best_try(truth, bounds))
    }
}

fn keep_least(edit tries: List<Errors>, key: fn(Errors) -> F64) {
  least = tries.map(key).min() else panic("there are always roundings")
  tries.retain(errors => key(errors) == least)
}

// The best try as NOTES.md gives it, with each point in turn narrowing the field.
fn model_best_try(truth: Moved, bounds: Errors) -> Errors {
  var tries = every_rounding(truth).map(stored => accuracy.measure(truth, stored))
  if tries.any(errors => errors.back_focus.is_finite()) {
    tries.retain(errors => errors.back_focus.is_finite())
  }

  (det_bound, focus_bound) = (bounds.determinant, bounds.back_focus)
  if det_bound > 0.0 and focus_bound > 0.0 {
    keep_least(edit tries, each => max(each.determinant / det_bound, each.back_focus / focus_bound))
    keep_least(edit tries, each => min(each.determinant / det_bound, each.back_focus / focus_bound))
  } else if focus_bound > 0.0 {
    keep_least(edit tries, each => each.determinant)
  }

  keep_least(edit tries, each => each.back_focus)
  keep_least(edit tries, each => each.determinant)
  tries[0]
}

// Shares of the least and the greatest of these bounds overflow or vanish, and so they tie.
const odd_bounds = [0.0, -0.0, 5e-324, 1e-9, 1e-4, 0.01, 1.7e308]

test "a best try is the best of all the roundings, by their real errors" (seed: u32) {
  var rng = random.new(seed)
  truth = random_lens(edit rng, each(false, true))
  for det_bound in odd_bounds {
    for focus_bound in odd_bounds {
      bounds = limits(det_bound, focus_bound)
      if choose(truth, bounds) is :missed(errors) { expect errors == model_best_try(truth, bounds) }
    }
  }
}
