// Settles which plane the matrices are measured from.
import half { F16 }
import ./moving
import ./neighbors

// A tie goes to the even one, and a zero is +0.
pub fn nearest(distance: F64) -> F16 {
  plane = neighbors.around(distance).nearest
  if neighbors.widen(plane) == 0.0 { moving.no_plane } else { plane }
}
