import ./fixtures { identity, stored }

fn report_of(outcomes: [Outcome]) -> Text {
  positions = List.filled_by(outcomes.size, i => Position { name: "p{i}", matrix: identity })
  text(positions, outcomes, Errors { determinant: 0.5, back_focus: 4.0 }, none)
}

test "each property has its own worst position, and a tie goes to the first" {
  outcomes = [
    Outcome.out_of_range,
    stored(0.1, 3.0),
    :missed(Errors { determinant: 0.75, back_focus: 1.0 }),
    stored(0.25, 2.0),
    stored(0.25, 3.0),
  ]

  expect report_of(outcomes) == """
    Stored 3 of 5 positions.
    FAILED p0 (slot 0): an entry is outside -65504 to 65504
    FAILED p2 (slot 2): no rounding meets both bounds (best try: determinant 0.75, back focus 1)
    Worst errors in the table:
      determinant 0.25 at p3 (slot 3), bound 0.5
      back focus  3 at p1 (slot 1), bound 4
    Worst errors, counting failures:
      determinant 0.75 at p2 (slot 2), bound 0.5
      back focus  3 at p1 (slot 1), bound 4

    """
}

test "an empty table has no worst errors" {
  expect report_of([:missed(Errors { determinant: 0.0, back_focus: F64.infinity() })]) == """
    Stored 0 of 1 position.
    FAILED p0 (slot 0): no rounding meets both bounds (best try: determinant 0, back focus Infinity)
    Worst errors, counting failures:
      determinant 0 at p0 (slot 0), bound 0.5
      back focus  Infinity at p0 (slot 0), bound 4

    """
}

test "each error is shortened against its own bound, in every line" {
  // Three digits would take the errors that meet their bounds past them.
  bounds = Errors { determinant: 0.12345, back_focus: 6.7891 }
  outcomes = [
    Outcome.missed(Errors { determinant: 0.12341, back_focus: 7.0001 }),
    :missed(Errors { determinant: 0.20001, back_focus: 6.7881 }),
    stored(0.12342, 6.7882),
  ]

  positions = List.filled_by(3, i => Position { name: "p{i}", matrix: identity })
  expect text(positions, outcomes, bounds, none) == """
    Stored 1 of 3 positions.
    FAILED p0 (slot 0): no rounding meets both bounds (best try: determinant 0.12345, back focus 7.01)
    FAILED p1 (slot 1): no rounding meets both bounds (best try: determinant 0.201, back focus 6.7891)
    Worst errors in the table:
      determinant 0.12345 at p2 (slot 2), bound 0.12345
      back focus  6.7891 at p2 (slot 2), bound 6.7891
    Worst errors, counting failures:
      determinant 0.201 at p1 (slot 1), bound 0.12345
      back focus  7.01 at p0 (slot 0), bound 6.7891

    """
}
