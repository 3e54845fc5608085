// Settles which plane the matrices are measured from.
import half { F16 }
import ./accuracy { Errors }
import ./calibration { Position }
import ./moving { Moved, no_plane }
import ./neighbors { widen }
import ./rounding

// What the engineer asks for, by --plane.
pub type Request = auto | given(F16)

pub Request is Shown {
  fn text(self) -> Text {
    match self {
      :auto => "auto"
      :given(plane) => "{widen(plane)}"
    }
  }
}

pub Request is FromText {
  misfit = "has to be auto, or a number from -65504 to 65504"

  fn read(text: Str) -> Request? {
    if text == "auto" { return :auto }
    distance = try text.to_float()
    if neighbors.is_in_range(distance) { :given(nearest(distance)) } else { none }
  }
}

// A tie goes to the even one, and a zero is +0.
fn nearest(distance: F64) -> F16 {
  plane = neighbors.around(distance).nearest
  if widen(plane) == 0.0 { no_plane } else { plane }
}

// How many positions have no rounding that meets the bounds, when they're measured from this plane.
pub spec fn unstorable_count(positions: [Position], plane: F16, bounds: Errors) -> Int {
  positions.count(position => {
    rounding.cannot_be_stored(Moved { original: position.matrix, plane }, bounds)
  })
}

// Rule 11: a plane that's chosen is no worse than none. One that's given is used as it is.
pub spec fn is_answer_to(
  request: Request,
  plane: F16,
  positions: [Position],
  bounds: Errors,
) -> Bool {
  match request {
    :auto =>
      unstorable_count(positions, plane, bounds) <= unstorable_count(positions, no_plane, bounds)
    :given(wanted) => plane == wanted
  }
}

pub fn settle(request: Request, positions: [Position], bounds: Errors) -> F16 {
  claim is_answer_to(request, result, positions, bounds)

  match request {
    :auto => best_plane(positions, bounds)
    :given(plane) => plane
  }
}

fn best_plane(positions: [Position], bounds: Errors) -> F16 {
  claim unstorable_count(positions, result, bounds) <= unstorable_count(positions, no_plane, bounds)

  var best = no_plane, fewest = positions.size + 1
  planes = candidates(positions)
  for at, plane in planes {
    invariant if at == 0 {
      fewest == positions.size + 1
    } else {
      fewest == unstorable_count(positions, best, bounds)
    }

    invariant every tried in planes[..at] { fewest <= unstorable_count(positions, tried, bounds) }

    failures = failure_count(positions, plane, bounds, fewest)
    if failures < fewest {
      best = plane
      fewest = failures
    }
  }

  best
}

// Stops counting at the limit, since a plane with that many can't win.
fn failure_count(positions: [Position], plane: F16, bounds: Errors, limit: Int) -> Int {
  require limit >= 0
  claim result == min(unstorable_count(positions, plane, bounds), limit)

  var count = 0
  for position in positions {
    if count == limit { break }
    outcome = rounding.choose(Moved { original: position.matrix, plane }, bounds)
    if outcome is not :stored(_) { count += 1 }
  }

  count
}

// Returns the planes that `auto` considers, in the order in which they win a tie.
fn candidates(positions: [Position]) -> List<F16> {
  claim result.has(no_plane)

  distances = positions.filter_map(focus_distance).sorted_by(distance => distance)
  if distances.is_empty() { return [no_plane] }

  last = distances.size - 1
  middle = nearest((distances[0] + distances[last]) / 2.0)
  var planes: List<F16> = [no_plane]
  planes.push_unique(middle)
  for k in 0..=16 { planes.push_unique(nearest(distances[k * last / 16])) }

  planes.sorted_by(plane => ((widen(plane) - widen(middle)).abs(), widen(plane)))
}

// Returns none if there's no focus, or it's too far away to be a plane.
fn focus_distance(position: Position) -> F64? {
  if position.matrix.c == 0.0 { return none }
  distance = -position.matrix.a / position.matrix.c
  if neighbors.is_in_range(distance) { distance } else { none }
}
