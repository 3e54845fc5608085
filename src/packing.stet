// The table that the controller reads. It has no header, and a slot of 8 bytes for each position:
// a, b, c and d, each a little-endian IEEE 754 binary16.
import ./rounding { Outcome }

// A quiet NaN. It fills the slot of a failed position, so that later ones stay in their places.
const failure_mark: u16 = 0x7e00

pub fn encode(outcomes: [Outcome]) -> List<u8> {
  claim result.size == 8 * outcomes.size
  claim every i, outcome in outcomes { holds(result, 8 * i, outcome) }

  var bytes = List<u8>()
  for outcome in outcomes {
    for word in slot(outcome) { bytes.put_le16(word) }
  }

  bytes
}

// Whether the slot that starts at this byte has the outcome's matrix, or four NaNs for a failure.
spec fn holds(bytes: [u8], at: Int, outcome: Outcome) -> Bool {
  if outcome is :stored(rounding) {
    word_at(bytes, at) == rounding.matrix.a.bits()
      and word_at(bytes, at + 2) == rounding.matrix.b.bits()
      and word_at(bytes, at + 4) == rounding.matrix.c.bits()
      and word_at(bytes, at + 6) == rounding.matrix.d.bits()
  } else {
    every entry in 0..4 { word_at(bytes, at + 2 * entry) == 0x7e00 }
  }
}

spec fn word_at(bytes: [u8], at: Int) -> Int? {
  if 0 <= at and at + 1 < bytes.size { Int(bytes[at]) + 256 * Int(bytes[at + 1]) } else { none }
}

fn slot(outcome: Outcome) -> [u16; 4] {
  match outcome {
    :stored(rounding) => rounding.matrix.map(entry => entry.bits()).entries()
    :missed(_) | :out_of_range => [failure_mark; 4]
  }
}
