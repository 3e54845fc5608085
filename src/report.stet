// Tells the engineer which positions failed, and what the worst errors are.
part proofs/report

import printf
import ./accuracy { Errors }
import ./calibration { Position }
import ./rounding { Outcome }

data Measured { slot: Int, errors: Errors }

// Rule 5: the report names this slot's position as failed.
pub spec fn lists_failure(report: [u8], positions: [Position], slot: Int) -> Bool {
  has_piece(report, failure_start(positions, slot))
}

spec fn failure_start(positions: [Position], slot: Int) -> [u8] {
  "FAILED ".bytes + named(positions, slot) + ": ".bytes
}

spec fn named(positions: [Position], slot: Int) -> [u8] {
  opaque
  position = positions.get(slot) else return []
  printf.replace_control_chars(position.name).bytes + " (slot {slot})".bytes
}

spec fn has_piece(text: [u8], piece: [u8]) -> Bool {
  opaque
  text.contains(piece)
}

pub fn text(positions: [Position], outcomes: [Outcome], bounds: Errors) -> Text {
  require positions.size == outcomes.size
  claim every slot, outcome in outcomes {
    outcome is :stored(_) or lists_failure(result.bytes, positions, slot)
  }

  stored_count = outcomes.count(outcome => outcome is :stored(_))
  total = outcomes.size.with_noun("position", "positions")
  summary = "Stored {stored_count.with_commas()} of {total}.\n"
  failures = failure_lines(positions, outcomes, bounds)
  worst = worst_errors(positions, outcomes, bounds)
  prove every slot, outcome in outcomes {
    outcome is :stored(_)
      or lists_failure(summary.bytes + failures.bytes + worst.bytes, positions, slot)
  } by {
    stays_in_longer(summary.bytes, failures.bytes, worst.bytes, failure_start(positions, slot))
  }

  summary + failures + worst
}

fn failure_lines(positions: [Position], outcomes: [Outcome], bounds: Errors) -> Text {
  require positions.size == outcomes.size
  claim every slot, outcome in outcomes {
    outcome is :stored(_) or lists_failure(result.bytes, positions, slot)
  }

  claim if outcomes.all(outcome => outcome is :stored(_)) { result == "" }

  var lines = ""
  for slot, outcome in outcomes {
    invariant every earlier in 0..slot {
      outcomes[earlier] is :stored(_) or lists_failure(lines.bytes, positions, earlier)
    }

    reason = match outcome {
      :stored(_) => continue
      :missed(errors) => missed_text(errors, bounds)
      :out_of_range => "an entry is outside -65504 to 65504"
    }

    spec before = lines.bytes
    lines.add("FAILED {place(positions, slot)}: {reason}\n")
    spec rest = reason.bytes + "\n".bytes
    prove lines.bytes == before + failure_start(positions, slot) + rest
    proof is_in_middle(before, failure_start(positions, slot), rest)
    prove every earlier in 0..slot {
      if lists_failure(before, positions, earlier) {
        lists_failure(lines.bytes, positions, earlier)
      }
    } by {
      stays_in_longer(
        [],
        before,
        failure_start(positions, slot) + rest,
        failure_start(positions, earlier),
      )
    }
  }

  lines
}

fn missed_text(errors: Errors, bounds: Errors) -> Text {
  determinant = shown(errors.determinant, bounds.determinant)
  back_focus = shown(errors.back_focus, bounds.back_focus)
  "no rounding meets both bounds (best try: determinant {determinant}, back focus {back_focus})"
}

fn worst_errors(positions: [Position], outcomes: [Outcome], bounds: Errors) -> Text {
  var stored = List<Measured>(), measured = List<Measured>()
  for slot, outcome in outcomes {
    match outcome {
      :stored(rounding) => {
        stored.push(Measured { slot, errors: rounding.errors })
        measured.push(Measured { slot, errors: rounding.errors })
      }
      :missed(errors) => measured.push(Measured { slot, errors })
      :out_of_range => {}
    }
  }

  var report = ""
  if not stored.is_empty() {
    report.add("Worst errors in the table:\n{worst_text(positions, stored, bounds)}")
  }

  if measured.size > stored.size {
    report.add("Worst errors, counting failures:\n{worst_text(positions, measured, bounds)}")
  }

  report
}

fn worst_text(positions: [Position], measured: [Measured], bounds: Errors) -> Text {
  worst_line("determinant", positions, measured, bounds, errors => errors.determinant)
    + worst_line("back focus ", positions, measured, bounds, errors => errors.back_focus)
}

fn worst_line(
  label: Str,
  positions: [Position],
  measured: [Measured],
  bounds: Errors,
  property: fn(Errors) -> F64,
) -> Text {
  worst = measured.max_by(each => property(each.errors)) else panic("nothing was measured")
  bound = property(bounds)
  error = shown(property(worst.errors), bound)
  "  {label} {error} at {place(positions, worst.slot)}, bound {bound}\n"
}

fn place(positions: [Position], slot: Int) -> Text {
  claim result.bytes == named(positions, slot)

  "{printf.replace_control_chars(positions[slot].name)} (slot {slot})"
}

// Shortens an error for printing, without understating it or moving it across its bound.
fn shown(error: F64, bound: F64) -> F64 {
  short = up_to_three_digits(error)
  if error <= bound < short { bound } else { short }
}

fn up_to_three_digits(x: F64) -> F64 {
  (all_digits, first_exponent) = x.decimal_digits() else return x
  var digits = all_digits, exponent = first_exponent
  while digits >= 1000 {
    digits = digits.ceil_div(10)
    exponent += 1
  }

  F64.from_decimal(digits, exponent)
}
