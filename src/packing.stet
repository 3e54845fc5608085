// The table that the controller reads. It has no header, and a slot of 8 bytes for each position:
// a, b, c and d, each a little-endian IEEE 754 binary16.
import ./rounding { Outcome }

// A quiet NaN. It fills the slot of a failed position, so that later ones stay in their places.
const failure_mark: u16 = 0x7e00

pub fn encode(outcomes: [Outcome]) -> List<u8> {
  var bytes = List<u8>()
  for outcome in outcomes {
    for word in slot(outcome) { bytes.put_le16(word) }
  }

  bytes
}

fn slot(outcome: Outcome) -> [u16; 4] {
  match outcome {
    :stored(rounding) => rounding.matrix.map(entry => entry.bits()).entries()
    :missed(_) | :out_of_range => [failure_mark; 4]
  }
}
