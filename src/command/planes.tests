// Runs with --plane.
import server/scenarios { CommandResult, read_file, run_command, write_file }
import ../main { failed, loose, run_on, sample, saved_table, tele, tight, wide, with_tool }

test "a plane near the focus lets the sample meet a tighter bound" with scenarios {
  with_tool(() => {
    write_file("lens.csv", sample)
    stdout = """
      Stored 7 of 7 positions.
      Plane: 70
      Worst errors in the table:
        determinant 0.00029 at 35mm (slot 2), bound 0.001
        back focus  0.00205 at 24mm (slot 0), bound 0.005

      """
    expect run_command("{tight} --plane 70") == CommandResult { stdout }
    expect saved_table().size == 58 and saved_table()[56..] == [0x60, 0x54]
  })
}

test "the plane is rounded to 16 bits, but the move isn't rounded" with scenarios {
  with_tool(() => {
    stdout = """
      Stored 1 of 1 position.
      Plane: 70
      Worst errors in the table:
        determinant 0.0000754 at 50mm (slot 0), bound 0.0001
        back focus  5.9e-15 at 50mm (slot 0), bound 1e-14

      """
    expect run_on("50mm,1.4,20,-0.02,0.4285714285714286", "0.0001", "1e-14", "--plane 70.03125")
      == CommandResult { stdout }
  })
}

test "the limit on entries applies to the moved ones" with scenarios {
  with_tool(() => {
    rows = """
      in,1,66000,-0.25,2
      out,1,65000,-0.25,-1
      afocal,2,10,0,0.5
      """
    stdout = """
      Stored 2 of 3 positions.
      Plane: -1000
      FAILED out (slot 1): an entry is outside -65504 to 65504
      Worst errors in the table:
        determinant 0 at in (slot 0), bound 0
        back focus  0 at in (slot 0), bound 0

      """
    expect run_on(rows, "0", "0", "--plane -1000") == CommandResult { exit_code: 1, stdout }
  })
}

test "a plane of zero is +0, and changes no slot" with scenarios {
  with_tool(() => {
    result = run_command("{tight} --plane {each("0", "-0", "-1e-30")}")
    expect result.stdout.starts_with("Stored 2 of 3 positions.\nPlane: 0\nFAILED middle")
    expect saved_table() == concat([wide, failed, tele, [u8(0), 0]])
  })
}

test "the plane is there even if every position fails" with scenarios {
  with_tool(() => {
    stdout = """
      Stored 0 of 1 position.
      Plane: -65504
      FAILED huge (slot 0): an entry is outside -65504 to 65504

      """
    expect run_on("huge,1e308,1e308,-1e308,1e308", "1", "1", "--plane -65504")
      == CommandResult { exit_code: 1, stdout }
    expect saved_table() == concat([failed, [u8(0xff), 0xfb]])
  })
}

test "auto finds a plane for the sample, as README.md shows" with scenarios {
  with_tool(() => {
    write_file("lens.csv", sample)
    expect run_command(tight).stdout.starts_with("Stored 2 of 7 positions.\n")

    stdout = """
      Stored 7 of 7 positions.
      Plane: 67.875
      Worst errors in the table:
        determinant 0.000287 at 50mm (slot 4), bound 0.001
        back focus  0.00468 at 24mm (slot 0), bound 0.005

      """
    expect run_command("{tight} --plane auto") == CommandResult { stdout }
    expect saved_table()[56..] == [0x3e, 0x54]
  })
}

test "auto keeps to 0 if that stores the most" with scenarios {
  with_tool(() => {
    rows = """
      wide,1.5,20,-0.03125,0.25
      tele,1.25,12,-0.015625,0.625
      weak,1.0009765625,0.0009765625,-0.0009765625,1
      """
    stdout = """
      Stored 3 of 3 positions.
      Plane: 0
      Worst errors in the table:
        determinant 0 at wide (slot 0), bound 0
        back focus  0 at wide (slot 0), bound 0

      """
    expect run_on(rows, "0", "0", "--plane auto") == CommandResult { stdout }
  })
}

test "auto isn't led away by one distant focus" with scenarios {
  with_tool(() => {
    rows = """
      70mm,0.786,47.9,-0.0142857,0.402
      135mm,0.4081,108,-0.0074074,0.49
      200mm,0.2747,167,-0.005,0.6
      macro,0.9,150,-0.0011,0.93
      """
    stdout = """
      Stored 3 of 4 positions.
      Plane: 55.09375
      FAILED macro (slot 3): no rounding meets both bounds (best try: determinant 0.000139, back focus 0.0316)
      Worst errors in the table:
        determinant 0.000131 at 135mm (slot 1), bound 0.001
        back focus  0.0000506 at 200mm (slot 2), bound 0.001
      Worst errors, counting failures:
        determinant 0.000139 at macro (slot 3), bound 0.001
        back focus  0.0316 at macro (slot 3), bound 0.001

      """
    expect run_on(rows, "0.001", "0.001", "--plane auto") == CommandResult { exit_code: 1, stdout }
  })
}

test "auto uses 0 if no focus is in reach" with scenarios {
  with_tool(() => {
    rows = "afocal,2,10,0,0.5\nnearly,1,0,-0.00000762939453125,1"
    stdout = """
      Stored 2 of 2 positions.
      Plane: 0
      Worst errors in the table:
        determinant 0 at afocal (slot 0), bound 0.001
        back focus  0 at afocal (slot 0), bound 0.01

      """
    expect run_on(rows, "0.001", "0.01", "--plane auto") == CommandResult { stdout }
    expect saved_table()[16..] == [0, 0]
  })
}

test "giving the plane that auto printed gives the same table and report" with scenarios {
  with_tool(() => {
    rows = each("x,1.4,20,-0.02,0.43\ny,0.9,150,-0.0011,0.93", "x,0.1,2,3,0", "x,7e-8,1,1.1,1")
    chosen = run_on(rows, "0.001", "0.001", "--plane auto")
    bytes = saved_table()
    plane = chosen.stdout.lines()[1].trim_prefix("Plane: ")
    expect plane != "0"

    write_file("table", "old")
    expect run_on(rows, "0.001", "0.001", "--plane {plane}") == chosen
    expect saved_table() == bytes
  })
}

test "a plane that isn't auto or a number in range is refused" with scenarios {
  with_tool(() => {
    bad = each("65505", "-65504.001", "1e999", "nan", "inf", "-inf", "70mm", "AUTO", "")
    result = run_command("{loose} --plane {bad}")
    expect result.exit_code == 2 and result.stdout == ""
    expect result.stderr.lines()[0].contains("--plane")
    expect read_file("table") == "old"
  })
}
