// The list that --errors writes.
import server/scenarios { CommandResult, read_file, run_command, write_file }
import ../main { listing, loose, run_on, sample, saved_table, tight, with_tool }

test "the sample gives the report and the list that README.md shows" with scenarios {
  with_tool(() => {
    write_file("lens.csv", sample)
    stdout = """
      Stored 5 of 7 positions.
      FAILED 35mm (slot 2): no rounding meets both bounds (best try: determinant 0.00029, back focus 0.0105)
      FAILED 70mm (slot 6): no rounding meets both bounds (best try: determinant 0.000265, back focus 0.0107)
      Worst errors in the table:
        determinant 0.00059 at 60mm (slot 5), bound 0.001
        back focus  0.01 at 42mm (slot 3), bound 0.01
      Worst errors, counting failures:
        determinant 0.00059 at 60mm (slot 5), bound 0.001
        back focus  0.0107 at 70mm (slot 6), bound 0.01

      """
    expect run_command("{loose} {listing}") == CommandResult { exit_code: 1, stdout }
    expect read_file("errors.csv") == """
      slot,position,status,determinant,back_focus
      0,24mm,stored,0.0000659,0.00953
      1,28mm,stored,0.000204,0.00855
      2,35mm,missed,0.00029,0.0105
      3,42mm,stored,0.000117,0.01
      4,50mm,stored,0.000107,0.00458
      5,60mm,stored,0.00059,0.000915
      6,70mm,missed,0.000265,0.0107

      """
  })
}

test "the list has a row for each position, whatever became of it" with scenarios {
  with_tool(() => {
    rows = """
      "50mm, near",1.4,20.0,-0.02,0.4285714285714286
      35mm,1.7,35.0,-0.02857142857142857,0.0
      tele,1,70000,0,1
      """
    stdout = """
      Stored 1 of 3 positions.
      FAILED 35mm (slot 1): no rounding meets both bounds (best try: determinant 0.00029, back focus 0.0105)
      FAILED tele (slot 2): an entry is outside -65504 to 65504
      Worst errors in the table:
        determinant 0.000107 at 50mm, near (slot 0), bound 0.001
        back focus  0.00458 at 50mm, near (slot 0), bound 0.01
      Worst errors, counting failures:
        determinant 0.00029 at 35mm (slot 1), bound 0.001
        back focus  0.0105 at 35mm (slot 1), bound 0.01

      """
    expect run_on(rows, "0.001", "0.01", listing) == CommandResult { exit_code: 1, stdout }
    expect read_file("errors.csv") == """
      slot,position,status,determinant,back_focus
      0,"50mm, near",stored,0.000107,0.00458
      1,35mm,missed,0.00029,0.0105
      2,tele,out of range,,

      """
  })
}

test "with a plane, the list gives the errors at that plane" with scenarios {
  with_tool(() => {
    write_file("lens.csv", sample)
    stdout = """
      Stored 7 of 7 positions.
      Plane: 67.875
      Worst errors in the table:
        determinant 0.000287 at 50mm (slot 4), bound 0.001
        back focus  0.00468 at 24mm (slot 0), bound 0.005

      """
    expect run_command("{tight} --plane auto {listing}") == CommandResult { stdout }

    list = read_file("errors.csv") else panic("there's no list")
    expect list.count("\n") == 8 and list.ends_with("\n6,70mm,stored,0.0000341,0.00314\n")
  })
}

test "the list replaces an older one, and doubles a name's quote" with scenarios {
  with_tool(() => {
    write_file("errors.csv", "stale\n")
    rows = """
      "2"" stop",1,8,-0.03125,0.75
      far,1,8,1e-9,1
      """
    stdout = """
      Stored 1 of 2 positions.
      FAILED far (slot 1): no rounding meets both bounds (best try: determinant 4.69e-7, back focus 984000000)
      Worst errors in the table:
        determinant 0 at 2" stop (slot 0), bound 0
        back focus  0 at 2" stop (slot 0), bound 0
      Worst errors, counting failures:
        determinant 4.69e-7 at far (slot 1), bound 0
        back focus  984000000 at far (slot 1), bound 0

      """
    expect run_on(rows, "0", "0", listing) == CommandResult { exit_code: 1, stdout }
    expect read_file("errors.csv") == """
      slot,position,status,determinant,back_focus
      0,"2"" stop",stored,0,0
      1,far,missed,4.69e-7,984000000

      """
  })
}

test "a position that the plane moves out of range is listed with no errors" with scenarios {
  with_tool(() => {
    stdout = """
      Stored 0 of 1 position.
      Plane: 1000
      FAILED far\u{fffd}out (slot 0): an entry is outside -65504 to 65504

      """
    expect run_on("far\u{1b}out,1.0,65000.0,-0.25,1.0", "1", "1", "--plane 1000 {listing}")
      == CommandResult { exit_code: 1, stdout }
    expect read_file("errors.csv") == """
      slot,position,status,determinant,back_focus
      0,far\u{fffd}out,out of range,,

      """
  })
}

test "the list changes neither the table nor the report" with scenarios {
  with_tool(() => {
    command = "{each(loose, tight)} {each("", "--plane 30", "--plane auto")}"
    without = run_command(command)
    bytes = saved_table()
    expect read_file("errors.csv") is none

    write_file("table", "old")
    expect run_command("{command} {listing}") == without
    expect saved_table() == bytes
  })
}
