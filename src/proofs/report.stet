part of report

// It covers each of these outcomes that counts, and is none only if none of them does.
spec fn is_worst_so_far(so_far: Worst?, outcomes: [Outcome], counts_missed: Bool) -> Bool {
  match so_far {
    some(worst) => worst.determinant.error >= 0.0
      and worst.back_focus.error >= 0.0
      and covers_stored(worst, outcomes)
      and (not counts_missed or covers_missed(worst, outcomes))
    none => every outcome in outcomes {
      outcome is :out_of_range or (outcome is :missed(_) and not counts_missed)
    }
  }
}

// Text in front of the worst errors leaves them in the report.
proof fn worst_stays(
  before: [u8],
  text: [u8],
  positions: [Position],
  outcomes: [Outcome],
  bounds: Errors,
) {
  require gives_worst(text, positions, outcomes, bounds)
  claim gives_worst(before + text, positions, outcomes, bounds)
}
