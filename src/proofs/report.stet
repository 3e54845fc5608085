part of report

spec fn has_errors(measured: [Measured], errors: Errors) -> Bool {
  any each in measured { identical(each.errors, errors) }
}

// Text in front of the worst errors leaves them in the report.
proof fn worst_stays(
  before: [u8],
  text: [u8],
  positions: [Position],
  outcomes: [Outcome],
  bounds: Errors,
) {
  require gives_worst(text, positions, outcomes, bounds)
  claim gives_worst(before + text, positions, outcomes, bounds)
}
