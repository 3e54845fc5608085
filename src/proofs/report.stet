part of report

// What a text has, it still has with more on either side.
proof fn stays_in_longer(before: [u8], text: [u8], after: [u8], piece: [u8]) {
  claim if has_piece(text, piece) { has_piece(before + text + after, piece) }

  prove every at in 0..text.size + 1 {
    if appears_at(text, piece, at) { appears_at(before + text + after, piece, before.size + at) }
  }
}

proof fn is_in_middle(before: [u8], piece: [u8], after: [u8]) {
  claim has_piece(before + piece + after, piece)

  prove appears_at(before + piece + after, piece, before.size)
}

spec fn has_errors(measured: [Measured], errors: Errors) -> Bool {
  any each in measured { identical(each.errors, errors) }
}

proof fn worst_stays(
  before: [u8],
  text: [u8],
  positions: [Position],
  outcomes: [Outcome],
  bounds: Errors,
) {
  require gives_worst(text, positions, outcomes, bounds)
  claim gives_worst(before + text, positions, outcomes, bounds)

  section_stays(before, text, in_table_heading, positions, bounds)
  section_stays(before, text, with_failures_heading, positions, bounds)
}

proof fn section_stays(
  before: [u8],
  text: [u8],
  heading: [u8],
  positions: [Position],
  bounds: Errors,
) {
  claim every worst: Worst {
    piece = section(heading, worst, positions, bounds)
    if has_piece(text, piece) { has_piece(before + text, piece) }
  } by {
    stays_in_longer(before, text, [], section(heading, worst, positions, bounds))
  }
}

proof fn failures_stay(before: [u8], text: [u8], after: [u8], positions: [Position]) {
  claim every slot in 0..positions.size {
    if lists_failure(text, positions, slot) {
      lists_failure(before + text + after, positions, slot)
    }
  } by {
    stays_in_longer(before, text, after, failure_start(positions, slot))
  }
}
