// Tells the engineer how the packing went.
import printf
import ./calibration { Position }
import ./rounding { Outcome }

pub fn text(positions: [Position], outcomes: [Outcome]) -> Text {
  require positions.size == outcomes.size

  stored = outcomes.count(outcome => outcome is :stored(_))
  var report = "Stored {stored} of {outcomes.size.with_noun("position", "positions")}.\n"
  for slot, outcome in outcomes {
    if failure(outcome) is some(reason) {
      report.add("FAILED {place(positions, slot)}: {reason}\n")
    }
  }

  report
}

fn failure(outcome: Outcome) -> Text? {
  match outcome {
    :stored(_) => none
    :missed(_) => "no rounding meets both bounds"
    :out_of_range => "an entry is outside the 16-bit range of -65504 to 65504"
  }
}

fn place(positions: [Position], slot: Int) -> Text {
  "{printf.replace_control_chars(positions[slot].name)} (slot {slot})"
}
