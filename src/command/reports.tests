// The table and the report of a run with no plane.
import server/scenarios { CommandResult, read_file_bytes, run_command, write_file }
import ../main { failed, loose, middle, run_on, sample, tele, tight, wide, with_tool }

test "a lens that meets its bounds is stored whole" with scenarios {
  with_tool(() => {
    stdout = """
      Stored 3 of 3 positions.
      Worst errors in the table:
        determinant 0.000245 at middle (slot 1), bound 0.001
        back focus  0.00782 at middle (slot 1), bound 0.01

      """
    expect run_command(loose) == CommandResult { stdout }
    expect read_file_bytes("table") == concat([wide, middle, tele])
  })
}

test "the sample gives the report that README.md shows" with scenarios {
  with_tool(() => {
    write_file("lens.csv", sample)
    stdout = """
      Stored 7 of 7 positions.
      Worst errors in the table:
        determinant 0.00029 at 35mm (slot 2), bound 0.001
        back focus  0.011 at 60mm (slot 5), bound 0.03

      """
    expect run_command("lens.csv -o table --det-bound 0.001 --focus-bound 0.03")
      == CommandResult { stdout }
  })
}

test "a position that misses its bounds is listed, and its slot is marked" with scenarios {
  with_tool(() => {
    stdout = """
      Stored 2 of 3 positions.
      FAILED middle (slot 1): no rounding meets both bounds (best try: determinant 0.000245, back focus 0.00782)
      Worst errors in the table:
        determinant 0 at wide (slot 0), bound 0.001
        back focus  0 at wide (slot 0), bound 0.005
      Worst errors, counting failures:
        determinant 0.000245 at middle (slot 1), bound 0.001
        back focus  0.00782 at middle (slot 1), bound 0.005

      """
    expect run_command(tight) == CommandResult { exit_code: 1, stdout }
    expect read_file_bytes("table") == concat([wide, failed, tele])
  })
}

test "a position that's too large is listed and marked, and its name can't disturb the report"
    with scenarios {
  with_tool(() => {
    write_file("lens.csv", "position,a,b,c,d\nfar\u{1b}out,1,70000,0,1\n")
    stdout = """
      Stored 0 of 1 position.
      FAILED far\u{fffd}out (slot 0): an entry is outside -65504 to 65504

      """
    expect run_command(loose) == CommandResult { exit_code: 1, stdout }
    expect read_file_bytes("table") == concat([failed])
  })
}

test "repeated positions each have a slot, and the first is named as the worst" with scenarios {
  with_tool(() => {
    rows = """
      huge,1.0,70000.0,0.0,1.0
      in,1.7,35.0,-0.02857142857142857,0.0
      weak,1.0,0.0,1e-09,1.0
      in,1.7,35.0,-0.02857142857142857,0.0
      weak,1.0,0.0,1e-09,1.0
      """
    stdout = """
      Stored 2 of 5 positions.
      FAILED huge (slot 0): an entry is outside -65504 to 65504
      FAILED weak (slot 2): no rounding meets both bounds (best try: determinant 0, back focus 984000000)
      FAILED weak (slot 4): no rounding meets both bounds (best try: determinant 0, back focus 984000000)
      Worst errors in the table:
        determinant 0.00029 at in (slot 1), bound 0.001
        back focus  0.0105 at in (slot 1), bound 0.03
      Worst errors, counting failures:
        determinant 0.00029 at in (slot 1), bound 0.001
        back focus  984000000 at weak (slot 2), bound 0.03

      """
    expect run_on(rows, "0.001", "0.03") == CommandResult { exit_code: 1, stdout }
  })
}

test "an error that only just meets its bound is shown as the bound" with scenarios {
  with_tool(() => {
    stdout = """
      Stored 1 of 1 position.
      Worst errors in the table:
        determinant 0.0002442 at middle (slot 0), bound 0.0002442
        back focus  0.0078125 at middle (slot 0), bound 0.0078125

      """
    expect run_on("middle,1.000244140625,0.0,-0.03125,1.0", "0.0002442", "0.0078125")
      == CommandResult { stdout }
  })
}

test "a best try has the least back-focus error if that bound is 0" with scenarios {
  with_tool(() => {
    rows = "x,1.2,10,-0.02,0.66"
    stdout = """
      Stored 0 of 1 position.
      FAILED x (slot 0): no rounding meets both bounds (best try: determinant 0.000227, back focus 0.00306)
      Worst errors, counting failures:
        determinant 0.000227 at x (slot 0), bound 0.001
        back focus  0.00306 at x (slot 0), bound 0

      """
    expect run_on(rows, "0.001", "0") == CommandResult { exit_code: 1, stdout }
  })
}

test "a weak lens's best try keeps its focus" with scenarios {
  with_tool(() => {
    rows = """
      x,1,0,1e-9,1
      y,1,1,2e-8,1
      z,1,65505,0,1
      """
    stdout = """
      Stored 0 of 3 positions.
      FAILED x (slot 0): no rounding meets both bounds (best try: determinant 0, back focus 984000000)
      FAILED y (slot 1): no rounding meets both bounds (best try: determinant 3.97e-8, back focus 33300000)
      FAILED z (slot 2): an entry is outside -65504 to 65504
      Worst errors, counting failures:
        determinant 3.97e-8 at y (slot 1), bound 0.001
        back focus  984000000 at x (slot 0), bound 0.03

      """
    expect run_on(rows, "0.001", "0.03") == CommandResult { exit_code: 1, stdout }
  })
}

test "with both bounds at 0, a best try goes by its back focus first" with scenarios {
  with_tool(() => {
    rows = """
      24mm,2.158333333333333,57.91666666666667,-0.041666666666666664,-0.6547619047619049
      28mm,1.95,47.5,-0.03571428571428571,-0.3571428571428572
      60mm,1.2833333333333334,14.166666666666668,-0.016666666666666666,0.5952380952380951
      70mm,1.2,10.0,-0.014285714285714285,0.7142857142857143
      """
    stdout = """
      Stored 0 of 4 positions.
      FAILED 24mm (slot 0): no rounding meets both bounds (best try: determinant 0.0000659, back focus 0.00953)
      FAILED 28mm (slot 1): no rounding meets both bounds (best try: determinant 0.000204, back focus 0.00855)
      FAILED 60mm (slot 2): no rounding meets both bounds (best try: determinant 0.00059, back focus 0.000915)
      FAILED 70mm (slot 3): no rounding meets both bounds (best try: determinant 0.000265, back focus 0.0107)
      Worst errors, counting failures:
        determinant 0.00059 at 60mm (slot 2), bound 0
        back focus  0.0107 at 70mm (slot 3), bound 0

      """
    expect run_on(rows, "0", "0") == CommandResult { exit_code: 1, stdout }
  })
}

test "with only the determinant's bound at 0, a best try goes by its determinant first"
    with scenarios {
  with_tool(() => {
    rows = """
      exact,1.5,20,-0.03125,0.25
      35mm,1.7,35.0,-0.02857142857142857,0.0
      50mm,1.4,20.0,-0.02,0.4285714285714286
      y,1,1,2e-8,1
      """
    stdout = """
      Stored 1 of 4 positions.
      FAILED 35mm (slot 1): no rounding meets both bounds (best try: determinant 0.000245, back focus 0.0129)
      FAILED 50mm (slot 2): no rounding meets both bounds (best try: determinant 0.0000296, back focus 0.0443)
      FAILED y (slot 3): no rounding meets both bounds (best try: determinant 3.97e-8, back focus 33300000)
      Worst errors in the table:
        determinant 0 at exact (slot 0), bound 0
        back focus  0 at exact (slot 0), bound 0.03
      Worst errors, counting failures:
        determinant 0.000245 at 35mm (slot 1), bound 0
        back focus  33300000 at y (slot 3), bound 0.03

      """
    expect run_on(rows, "0", "0.03") == CommandResult { exit_code: 1, stdout }
  })
}

test "with both bounds above 0, a best try has the least larger share" with scenarios {
  with_tool(() => {
    rows = """
      35mm,1.7,35.0,-0.02857142857142857,0.0
      60mm,1.2833333333333334,14.166666666666668,-0.016666666666666666,0.5952380952380951
      70mm,1.2,10.0,-0.014285714285714285,0.7142857142857143
      """
    stdout = """
      Stored 0 of 3 positions.
      FAILED 35mm (slot 0): no rounding meets both bounds (best try: determinant 0.000245, back focus 0.0129)
      FAILED 60mm (slot 1): no rounding meets both bounds (best try: determinant 0.0000783, back focus 0.011)
      FAILED 70mm (slot 2): no rounding meets both bounds (best try: determinant 0.000265, back focus 0.0107)
      Worst errors, counting failures:
        determinant 0.000265 at 70mm (slot 2), bound 0.0001
        back focus  0.0129 at 35mm (slot 0), bound 0.005

      """
    expect run_on(rows, "0.0001", "0.005") == CommandResult { exit_code: 1, stdout }
  })
}
