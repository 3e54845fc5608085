// The table that the controller reads. It has no header, and a slot of 8 bytes for each position:
// a, b, c and d, each a little-endian IEEE 754 binary16. If a plane was asked for, it follows
// the last slot, in the same format.
import half { F16 }
import ./moving
import ./optics { Matrix }
import ./rounding { Outcome }

// A quiet NaN. It fills the slot of a failed position, so that later ones stay in their places.
const failure_mark: u16 = 0x7e00

pub fn encode(outcomes: [Outcome], plane: F16?) -> List<u8> {
  claim is_table_of(result, outcomes)
  claim result.size == 8 * outcomes.size + if plane is none { 0 } else { 2 }
  claim plane_in(result) == (plane else moving.no_plane)

  var bytes = List<u8>()
  for outcome in outcomes {
    for word in slot(outcome) { bytes.put_le16(word) }
  }

  if plane is some(distance) { bytes.put_le16(distance.bits()) }
  bytes
}

pub spec fn is_table_of(bytes: [u8], outcomes: [Outcome]) -> Bool {
  bytes.size / 8 == outcomes.size and every i, outcome in outcomes { holds(bytes, 8 * i, outcome) }
}

// Whether the slot that starts at this byte has the outcome's matrix, or four NaNs for a failure.
pub spec fn holds(bytes: [u8], at: Int, outcome: Outcome) -> Bool {
  if outcome is :stored(rounding) {
    word_at(bytes, at) == rounding.matrix.a.bits()
      and word_at(bytes, at + 2) == rounding.matrix.b.bits()
      and word_at(bytes, at + 4) == rounding.matrix.c.bits()
      and word_at(bytes, at + 6) == rounding.matrix.d.bits()
  } else {
    every entry in 0..4 { word_at(bytes, at + 2 * entry) == 0x7e00 }
  }
}

// What the controller finds in a slot: the mark of a failure, or else a matrix.
pub spec fn is_marked(bytes: [u8], index: Int) -> Bool {
  opaque
  every entry in 0..4 { word_at(bytes, 8 * index + 2 * entry) == 0x7e00 }
}

pub spec fn matrix_at(bytes: [u8], index: Int) -> Matrix<F16> {
  opaque
  Matrix {
    a: entry_at(bytes, 8 * index),
    b: entry_at(bytes, 8 * index + 2),
    c: entry_at(bytes, 8 * index + 4),
    d: entry_at(bytes, 8 * index + 6),
  }
}

// The plane that the controller measures from: the two bytes after the last slot, if there are any.
pub spec fn plane_in(bytes: [u8]) -> F16 {
  opaque
  if has_plane(bytes) { entry_at(bytes, bytes.size - 2) } else { F16.from_bits(0) }
}

pub spec fn has_plane(bytes: [u8]) -> Bool { bytes.size % 8 == 2 }

spec fn entry_at(bytes: [u8], at: Int) -> F16 { F16.from_bits(u16(word_at(bytes, at) else 0x7e00)) }

spec fn word_at(bytes: [u8], at: Int) -> Int? {
  if 0 <= at and at + 1 < bytes.size { Int(bytes[at]) + 256 * Int(bytes[at + 1]) } else { none }
}

fn slot(outcome: Outcome) -> [u16; 4] {
  match outcome {
    :stored(rounding) => rounding.matrix.map(entry => entry.bits()).entries()
    :missed(_) | :out_of_range => [failure_mark; 4]
  }
}
