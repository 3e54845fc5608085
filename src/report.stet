// Tells the engineer which positions failed, and what the worst errors are.
part report_rules, proofs/report

import half { F16 }
import printf
import ./accuracy { Errors, is_real }
import ./calibration { Position }
import ./neighbors
import ./rounding { Outcome, has_real_errors }
import ./showing { are_fair, numeral, shown, shown_errors, shown_name }

// The largest error of one kind, and the first slot that has it.
data WorstError { error: F64, slot: Int }
data Worst { determinant: WorstError, back_focus: WorstError }

const in_table_heading = "Worst errors in the table:\n"
const with_failures_heading = "Worst errors, counting failures:\n"

pub fn text(positions: [Position], outcomes: [Outcome], bounds: Errors, plane: F16?) -> Text {
  require positions.size == outcomes.size
  proved require every outcome in outcomes { has_real_errors(outcome) }
  claim every slot, outcome in outcomes {
    outcome is :stored(_) or lists_failure(result.bytes, positions, slot)
  }

  claim gives_best_tries(result.bytes, positions, outcomes, bounds)
  claim gives_worst(result.bytes, positions, outcomes, bounds)
  claim if plane is some(distance) { gives_plane(result.bytes, distance) }

  stored_count = outcomes.count(outcome => outcome is :stored(_))
  total = outcomes.size.with_noun("position", "positions")
  var summary = "Stored {stored_count.with_commas()} of {total}.\n"
  if plane is some(distance) { summary.add("Plane: {numeral(neighbors.widen(distance))}\n") }
  failures = failure_lines(positions, outcomes, bounds)
  worst = worst_errors(positions, outcomes, bounds)
  proof worst_stays(summary.bytes + failures.bytes, worst.bytes, positions, outcomes, bounds)

  summary + failures + worst
}

fn failure_lines(positions: [Position], outcomes: [Outcome], bounds: Errors) -> Text {
  require positions.size == outcomes.size
  proved require every outcome in outcomes { has_real_errors(outcome) }
  claim every slot, outcome in outcomes {
    outcome is :stored(_) or lists_failure(result.bytes, positions, slot)
  }

  claim gives_best_tries(result.bytes, positions, outcomes, bounds)
  claim if outcomes.all(outcome => outcome is :stored(_)) { result == "" }

  var lines = ""
  for slot, outcome in outcomes {
    reason = match outcome {
      :stored(_) => continue
      :missed(errors) => missed_text(errors, bounds)
      :out_of_range => "an entry is outside -65504 to 65504"
    }

    lines.add("FAILED {place(positions, slot)}: {reason}\n")
  }

  lines
}

fn missed_text(errors: Errors, bounds: Errors) -> Text {
  claim if is_real(errors) {
    any figures: Errors {
      result.bytes == best_try(figures) and are_fair(figures, errors, bounds)
    }
  }

  best_try_text(shown_errors(errors, bounds))
}

fn best_try_text(figures: Errors) -> Text {
  claim result.bytes == best_try(figures)

  (determinant, back_focus) = (numeral(figures.determinant), numeral(figures.back_focus))
  "no rounding meets both bounds (best try: determinant {determinant}, back focus {back_focus})"
}

fn worst_errors(positions: [Position], outcomes: [Outcome], bounds: Errors) -> Text {
  proved require every outcome in outcomes { has_real_errors(outcome) }
  claim gives_worst(result.bytes, positions, outcomes, bounds)

  var in_table = "", with_failures = ""
  if outcomes.any(outcome => outcome is :stored(_)) {
    worst = worst_of(outcomes, bounds, counts_missed: false)
    in_table = worst_text(in_table_heading, worst, positions, bounds)
  }

  if outcomes.any(outcome => outcome is :missed(_)) {
    worst = worst_of(outcomes, bounds, counts_missed: true)
    with_failures = worst_text(with_failures_heading, worst, positions, bounds)
  }

  in_table + with_failures
}

// Returns the worst errors as they're shown.
fn worst_of(outcomes: [Outcome], bounds: Errors, counts_missed: Bool) -> Worst {
  proved require every outcome in outcomes { has_real_errors(outcome) }
  claim covers_stored(result, outcomes)
  claim if counts_missed { covers_missed(result, outcomes) }

  var so_far: Worst? = none
  for slot, outcome in outcomes {
    invariant is_worst_so_far(so_far, outcomes[..slot], counts_missed)

    errors = match outcome {
      :stored(rounding) => rounding.errors
      :missed(best) if counts_missed => best
      :missed(_) | :out_of_range => continue
    }

    so_far = Worst {
      determinant: worse(so_far?.determinant, errors.determinant, slot),
      back_focus: worse(so_far?.back_focus, errors.back_focus, slot),
    }
  }

  Worst { determinant, back_focus } = so_far else panic("nothing was measured")
  Worst {
    determinant: WorstError { ..determinant, error: shown(determinant.error, bounds.determinant) },
    back_focus: WorstError { ..back_focus, error: shown(back_focus.error, bounds.back_focus) },
  }
}

fn worse(so_far: WorstError?, error: F64, slot: Int) -> WorstError {
  if so_far is some(worst) and worst.error >= error { worst } else { WorstError { error, slot } }
}

fn worst_text(heading: Str, worst: Worst, positions: [Position], bounds: Errors) -> Text {
  claim result.bytes == section(heading.bytes, worst, positions, bounds)

  heading
    + worst_line("determinant", worst.determinant, positions, bounds.determinant)
    + worst_line("back focus ", worst.back_focus, positions, bounds.back_focus)
}

fn worst_line(label: Str, worst: WorstError, positions: [Position], bound: F64) -> Text {
  claim result.bytes == error_line(label.bytes, worst, positions, bound)

  "  {label} {numeral(worst.error)} at {place(positions, worst.slot)}, bound {numeral(bound)}\n"
}

fn place(positions: [Position], slot: Int) -> Text {
  claim result.bytes == named(positions, slot)

  "{shown_name(positions[slot])} (slot {slot})"
}
