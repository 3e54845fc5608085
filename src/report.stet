// Tells the engineer which positions failed, and what the worst errors are.
part report_rules, proofs/report

import half { F16 }
import printf
import ./accuracy { Errors, is_real }
import ./calibration { Position }
import ./neighbors
import ./rounding { Outcome, has_real_errors }
import ./showing { are_fair, numeral, shown, shown_errors, shown_name }

data Measured { slot: Int, errors: Errors }

// The largest error of one kind, as it's shown, with the slot that has it.
data Figure { error: F64, slot: Int }
data Worst { determinant: Figure, back_focus: Figure }

const in_table_heading = "Worst errors in the table:\n"
const with_failures_heading = "Worst errors, counting failures:\n"

pub fn text(positions: [Position], outcomes: [Outcome], bounds: Errors, plane: F16?) -> Text {
  require positions.size == outcomes.size
  proved require every outcome in outcomes { has_real_errors(outcome) }
  claim every slot, outcome in outcomes {
    outcome is :stored(_) or lists_failure(result.bytes, positions, slot)
  }

  claim gives_best_tries(result.bytes, positions, outcomes, bounds)
  claim gives_worst(result.bytes, positions, outcomes, bounds)
  claim if plane is some(distance) { gives_plane(result.bytes, distance) }

  stored_count = outcomes.count(outcome => outcome is :stored(_))
  total = outcomes.size.with_noun("position", "positions")
  var summary = "Stored {stored_count.with_commas()} of {total}.\n"
  if plane is some(distance) { summary.add("Plane: {numeral(neighbors.widen(distance))}\n") }
  failures = failure_lines(positions, outcomes, bounds)
  worst = worst_errors(positions, outcomes, bounds)
  proof worst_stays(summary.bytes + failures.bytes, worst.bytes, positions, outcomes, bounds)

  summary + failures + worst
}

fn failure_lines(positions: [Position], outcomes: [Outcome], bounds: Errors) -> Text {
  require positions.size == outcomes.size
  proved require every outcome in outcomes { has_real_errors(outcome) }
  claim every slot, outcome in outcomes {
    outcome is :stored(_) or lists_failure(result.bytes, positions, slot)
  }

  claim gives_best_tries(result.bytes, positions, outcomes, bounds)
  claim if outcomes.all(outcome => outcome is :stored(_)) { result == "" }

  var lines = ""
  for slot, outcome in outcomes {
    reason = match outcome {
      :stored(_) => continue
      :missed(errors) => missed_text(errors, bounds)
      :out_of_range => "an entry is outside -65504 to 65504"
    }

    lines.add("FAILED {place(positions, slot)}: {reason}\n")
  }

  lines
}

fn missed_text(errors: Errors, bounds: Errors) -> Text {
  claim if is_real(errors) {
    any figures: Errors {
      result.bytes == best_try(figures) and are_fair(figures, errors, bounds)
    }
  }

  best_try_text(shown_errors(errors, bounds))
}

fn best_try_text(figures: Errors) -> Text {
  claim result.bytes == best_try(figures)

  (determinant, back_focus) = (numeral(figures.determinant), numeral(figures.back_focus))
  "no rounding meets both bounds (best try: determinant {determinant}, back focus {back_focus})"
}

fn worst_errors(positions: [Position], outcomes: [Outcome], bounds: Errors) -> Text {
  proved require every outcome in outcomes { has_real_errors(outcome) }
  claim gives_worst(result.bytes, positions, outcomes, bounds)

  var stored = List<Measured>(), measured = List<Measured>()
  for slot, outcome in outcomes {
    invariant measured.size >= stored.size
    invariant every done in outcomes[..slot] {
      match done {
        :stored(rounding) =>
          has_errors(stored, rounding.errors) and has_errors(measured, rounding.errors)
        :missed(errors) => has_errors(measured, errors) and measured.size > stored.size
        :out_of_range => true
      }
    }

    match outcome {
      :stored(rounding) => {
        stored.push(Measured { slot, errors: rounding.errors })
        measured.push(Measured { slot, errors: rounding.errors })
      }
      :missed(errors) => measured.push(Measured { slot, errors })
      :out_of_range => {}
    }
  }

  var in_table = "", with_failures = ""
  if not stored.is_empty() {
    worst = worst_of(stored, bounds)
    in_table = worst_text(in_table_heading, worst, positions, bounds)
  }

  if measured.size > stored.size {
    worst = worst_of(measured, bounds)
    with_failures = worst_text(with_failures_heading, worst, positions, bounds)
  }

  in_table + with_failures
}

fn worst_of(measured: [Measured], bounds: Errors) -> Worst {
  proved require every each in measured { is_real(each.errors) }
  claim every each in measured { covers(result, each.errors) }

  determinant = measured.max_by(each => each.errors.determinant) else panic("nothing was measured")
  back_focus = measured.max_by(each => each.errors.back_focus) else panic("nothing was measured")
  determinant_shown = shown(determinant.errors.determinant, bounds.determinant)
  back_focus_shown = shown(back_focus.errors.back_focus, bounds.back_focus)
  Worst {
    determinant: Figure { error: determinant_shown, slot: determinant.slot },
    back_focus: Figure { error: back_focus_shown, slot: back_focus.slot },
  }
}

fn worst_text(heading: Str, worst: Worst, positions: [Position], bounds: Errors) -> Text {
  claim result.bytes == section(heading.bytes, worst, positions, bounds)

  heading
    + worst_line("determinant", worst.determinant, positions, bounds.determinant)
    + worst_line("back focus ", worst.back_focus, positions, bounds.back_focus)
}

fn worst_line(label: Str, figure: Figure, positions: [Position], bound: F64) -> Text {
  claim result.bytes == figure_line(label.bytes, figure, positions, bound)

  "  {label} {numeral(figure.error)} at {place(positions, figure.slot)}, bound {numeral(bound)}\n"
}

fn place(positions: [Position], slot: Int) -> Text {
  claim result.bytes == named(positions, slot)

  "{shown_name(positions[slot])} (slot {slot})"
}
