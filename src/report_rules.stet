// What the report's claims say of its text.
part of report

// Rule 5: the report names this slot's position as failed.
pub spec fn lists_failure(report: [u8], positions: [Position], slot: Int) -> Bool {
  has_piece(report, failure_start(positions, slot))
}

// The report has a line that gives this plane in full.
pub spec fn gives_plane(report: [u8], plane: F16) -> Bool {
  has_piece(report, "Plane: ".bytes + numeral(neighbors.widen(plane)).bytes + "\n".bytes)
}

// Rule 6: if anything is stored, the report gives worst errors that no stored position's exceed.
// If any position missed its bounds, it gives worst errors that no position's exceed.
pub spec fn gives_worst(
  report: [u8],
  positions: [Position],
  outcomes: [Outcome],
  bounds: Errors,
) -> Bool {
  every outcome in outcomes {
    match outcome {
      :stored(_) => any worst: Worst {
        has_piece(report, section(in_table_heading, worst, positions, bounds))
          and covers_stored(worst, outcomes)
      }
      :missed(_) => any worst: Worst {
        has_piece(report, section(with_failures_heading, worst, positions, bounds))
          and covers_stored(worst, outcomes)
          and covers_missed(worst, outcomes)
      }
      :out_of_range => true
    }
  }
}

// Rule 6: each position that missed its bounds has a line with fair figures for its own errors.
pub spec fn gives_best_tries(
  report: [u8],
  positions: [Position],
  outcomes: [Outcome],
  bounds: Errors,
) -> Bool {
  every slot, outcome in outcomes {
    if outcome is :missed(errors) {
      any figures: Errors {
        has_piece(report, failure_start(positions, slot) + best_try(figures) + "\n".bytes)
          and are_fair(figures, errors, bounds)
      }
    }
  }
}

spec fn covers_stored(worst: Worst, outcomes: [Outcome]) -> Bool {
  every outcome in outcomes {
    if outcome is :stored(rounding) { covers(worst, rounding.errors) }
  }
}

spec fn covers_missed(worst: Worst, outcomes: [Outcome]) -> Bool {
  every outcome in outcomes {
    if outcome is :missed(errors) { covers(worst, errors) }
  }
}

spec fn covers(worst: Worst, errors: Errors) -> Bool {
  errors.determinant <= worst.determinant.error and errors.back_focus <= worst.back_focus.error
}

spec fn section(heading: [u8], worst: Worst, positions: [Position], bounds: Errors) -> [u8] {
  opaque
  heading
    + error_line("determinant", worst.determinant, positions, bounds.determinant)
    + error_line("back focus ", worst.back_focus, positions, bounds.back_focus)
}

spec fn error_line(label: [u8], worst: WorstError, positions: [Position], bound: F64) -> [u8] {
  opaque
  "  ".bytes
    + label
    + " ".bytes
    + numeral(worst.error).bytes
    + " at ".bytes
    + named(positions, worst.slot)
    + ", bound ".bytes
    + numeral(bound).bytes
    + "\n".bytes
}

spec fn failure_start(positions: [Position], slot: Int) -> [u8] {
  "FAILED ".bytes + named(positions, slot) + ": ".bytes
}

spec fn best_try(figures: Errors) -> [u8] {
  opaque
  "no rounding meets both bounds (best try: determinant ".bytes
    + numeral(figures.determinant).bytes
    + ", back focus ".bytes
    + numeral(figures.back_focus).bytes
    + ")".bytes
}

spec fn named(positions: [Position], slot: Int) -> [u8] {
  opaque
  position = positions.get(slot) else return []
  printf.replace_control_chars(position.name).bytes + " (slot {slot})".bytes
}

spec fn has_piece(text: [u8], piece: [u8]) -> Bool {
  opaque
  text.contains(piece)
}
