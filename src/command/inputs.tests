// Calibration files and bounds that are accepted or refused.
import server/scenarios { CommandResult, read_file, run_command, write_file }
import ../main { lens, listing, loose, refused, run_on, with_tool }

// Two ditto marks are valid CSV, for a note that runs from one to the other.
const ditto_marks = """
  position,a,b,c,d,notes
  24mm,1.5,20,-0.03125,0.25,measured
  35mm,1.25,16,-0.03125,0.5,"
  50mm,1,8,-0.03125,0.75,"
  70mm,0.5,4,-0.03125,1.75,repeat

  """

test "a file as a spreadsheet would save it is read by its columns' names" with scenarios {
  with_tool(() => {
    lines = [
      "\u{feff}D, C,note,B,A,Position",
      "0.4285714285714286,-2e-2,bench,+20, 1.4 , 50mm ",
      "",
      "0,-0.02857142857142857,,35,1.7,35mm",
    ]
    write_file("lens.csv", lines.join("\r\n"))
    stdout = """
      Stored 2 of 2 positions.
      Worst errors in the table:
        determinant 0.00029 at 35mm (slot 1), bound 0.001
        back focus  0.0105 at 35mm (slot 1), bound 0.03

      """
    expect run_command("lens.csv -o table --det-bound 0.001 --focus-bound 0.03")
      == CommandResult { stdout }
  })
}

test "quoted cells on one line may have commas and doubled quotes" with scenarios {
  with_tool(() => {
    write_file(
      "lens.csv",
      [
        "position,a,b,c,d,notes",
        `"24mm, wide",1.5,20,-0.03125,0.25,measured`,
        `35mm,1.25,16,-0.03125,0.5,""""`,
        `50mm,1,8,-0.03125,0.75,""""`,
        "70mm,0.5,4,-0.03125,1.75,repeat",
      ].join("\n"),
    )

    stdout = """
      Stored 4 of 4 positions.
      Worst errors in the table:
        determinant 0 at 24mm, wide (slot 0), bound 0.001
        back focus  0 at 24mm, wide (slot 0), bound 0.03

      """
    expect run_command("lens.csv -o table --det-bound 0.001 --focus-bound 0.03")
      == CommandResult { stdout }
  })
}

test "ditto marks are refused, rather than swallowing a position" with scenarios {
  with_tool(() => {
    write_file("lens.csv", ditto_marks)
    expect run_command(loose) == refused("line 3: a cell contains a line break")

    write_file(
      "lens.csv",
      [
        `position,a,b,c,d,"`,
        `24mm,1.5,20,-0.03125,0.25,"`,
        "35mm,1.25,16,-0.03125,0.5,measured\r\n",
      ].join("\r\n"),
    )

    expect run_command(loose) == refused("line 1: a cell contains a line break")
    expect read_file("table") == "old"
  })
}

test "bad input leaves the old table alone" with scenarios {
  with_tool(() => {
    expect run_command("x -o table --det-bound 1 --focus-bound 1")
      == refused(`"x": no such file or folder`)
    write_file("lens.csv", "{lens}\nmacro,1,2,?,4")
    expect run_command(loose) == refused("line 5: column c isn't a finite number")
    expect read_file("table") == "old"
  })
}

test "bad input leaves the old list alone" with scenarios {
  with_tool(() => {
    write_file("errors.csv", "stale\n")
    expect run_on("wide,1,8,x,0.75", "0.001", "0.01", listing)
      == refused("line 2: column c isn't a finite number")
    expect run_command("lens.csv -o lens.csv --det-bound 1 --focus-bound 1 {listing}").exit_code
      == 2
    expect read_file("errors.csv") == "stale\n"
  })
}

test "both bounds are needed, and have to be finite and not negative" with scenarios {
  with_tool(() => {
    (given, other) = each(("--det-bound", "--focus-bound"), ("--focus-bound", "--det-bound"))
    bad = each("", "{other} -1", "{other} nan", "{other} inf", "{other} 1e999")
    result = run_command("lens.csv -o table {given} 1 {bad}")
    expect result.exit_code == 2 and result.stderr.contains(other)
    expect read_file("table") == "old"
  })
}
