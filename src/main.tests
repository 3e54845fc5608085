// These tests run the real main on a simulated machine.
import server/scenarios {
  CommandResult, check_all_or_nothing, check_concurrent, main_host, read_file, read_file_bytes,
  remove_file, run_command, start_command, write_file,
}

// The first position is stored exactly. In the second, a is 1 + 1/4096, which is a quarter of the
// way to the next 16-bit value.
const lens = """
  position,a,b,c,d
  wide,1,8,-0.03125,0.75
  middle,1.000244140625,0,-0.03125,1
  tele,2,0,-0.015625,0.5
  """

const wide = [u8(0x00), 0x3c, 0x00, 0x48, 0x00, 0xa8, 0x00, 0x3a]
const middle = [u8(0x00), 0x3c, 0x00, 0x00, 0x00, 0xa8, 0x00, 0x3c]
const tele = [u8(0x00), 0x40, 0x00, 0x00, 0x00, 0xa4, 0x00, 0x38]
const failed = [u8(0x00), 0x7e, 0x00, 0x7e, 0x00, 0x7e, 0x00, 0x7e]

const tight_list = """
  slot,position,status,determinant,back_focus
  0,wide,stored,0,0
  1,middle,missed,0.000245,0.00782
  2,tele,stored,0,0

  """

const sample: [u8] = embed "../examples/zoom.csv"

const loose = "lens.csv -o table --det-bound 0.001 --focus-bound 0.01"
const tight = "lens.csv -o table --det-bound 0.001 --focus-bound 0.005"
const listing = "--errors errors.csv"

fn with_tool(scene: fn()) {
  scenarios.run(main, autostart: false, files: [("lens.csv", lens), ("table", "old")], scene)
}

// Runs the tool on these rows, with more options after the two bounds.
fn run_on(rows: Str, det_bound: Str, focus_bound: Str, more: Str = "") -> CommandResult {
  write_file("lens.csv", "position,a,b,c,d\n{rows}\n")
  run_command("lens.csv -o table --det-bound {det_bound} --focus-bound {focus_bound} {more}")
}

fn saved_table() -> List<u8> { read_file_bytes("table") else panic("there's no table") }

fn refused(message: Str) -> CommandResult {
  CommandResult { exit_code: 2, stderr: "zoomtable: {message}\n" }
}

test "a lens that meets its bounds is stored whole" with scenarios {
  with_tool(() => {
    stdout = """
      Stored 3 of 3 positions.
      Worst errors in the table:
        determinant 0.000245 at middle (slot 1), bound 0.001
        back focus  0.00782 at middle (slot 1), bound 0.01

      """
    expect run_command(loose) == CommandResult { stdout }
    expect read_file_bytes("table") == concat([wide, middle, tele])
  })
}

test "a position that misses its bounds is listed, and its slot is marked" with scenarios {
  with_tool(() => {
    stdout = """
      Stored 2 of 3 positions.
      FAILED middle (slot 1): no rounding meets both bounds (best try: determinant 0.000245, back focus 0.00782)
      Worst errors in the table:
        determinant 0 at wide (slot 0), bound 0.001
        back focus  0 at wide (slot 0), bound 0.005
      Worst errors, counting failures:
        determinant 0.000245 at middle (slot 1), bound 0.001
        back focus  0.00782 at middle (slot 1), bound 0.005

      """
    expect run_command(tight) == CommandResult { exit_code: 1, stdout }
    expect read_file_bytes("table") == concat([wide, failed, tele])
  })
}

test "a position that's too large is listed and marked, and its name can't disturb the report"
    with scenarios {
  with_tool(() => {
    write_file("lens.csv", "position,a,b,c,d\nfar\u{1b}out,1,70000,0,1\n")
    stdout = """
      Stored 0 of 1 position.
      FAILED far\u{fffd}out (slot 0): an entry is outside -65504 to 65504

      """
    expect run_command(loose) == CommandResult { exit_code: 1, stdout }
    expect read_file_bytes("table") == concat([failed])
  })
}

test "a best try has the least back-focus error if that bound is 0" with scenarios {
  with_tool(() => {
    rows = "x,1.2,10,-0.02,0.66"
    stdout = """
      Stored 0 of 1 position.
      FAILED x (slot 0): no rounding meets both bounds (best try: determinant 0.000227, back focus 0.00306)
      Worst errors, counting failures:
        determinant 0.000227 at x (slot 0), bound 0.001
        back focus  0.00306 at x (slot 0), bound 0

      """
    expect run_on(rows, "0.001", "0") == CommandResult { exit_code: 1, stdout }
  })
}

test "a weak lens's best try keeps its focus" with scenarios {
  with_tool(() => {
    rows = """
      x,1,0,1e-9,1
      y,1,1,2e-8,1
      z,1,65505,0,1
      """
    stdout = """
      Stored 0 of 3 positions.
      FAILED x (slot 0): no rounding meets both bounds (best try: determinant 0, back focus 984000000)
      FAILED y (slot 1): no rounding meets both bounds (best try: determinant 3.97e-8, back focus 33300000)
      FAILED z (slot 2): an entry is outside -65504 to 65504
      Worst errors, counting failures:
        determinant 3.97e-8 at y (slot 1), bound 0.001
        back focus  984000000 at x (slot 0), bound 0.03

      """
    expect run_on(rows, "0.001", "0.03") == CommandResult { exit_code: 1, stdout }
  })
}

test "with both bounds at 0, a best try goes by its back focus first" with scenarios {
  with_tool(() => {
    rows = """
      24mm,2.158333333333333,57.91666666666667,-0.041666666666666664,-0.6547619047619049
      28mm,1.95,47.5,-0.03571428571428571,-0.3571428571428572
      60mm,1.2833333333333334,14.166666666666668,-0.016666666666666666,0.5952380952380951
      70mm,1.2,10.0,-0.014285714285714285,0.7142857142857143
      """
    stdout = """
      Stored 0 of 4 positions.
      FAILED 24mm (slot 0): no rounding meets both bounds (best try: determinant 0.0000659, back focus 0.00953)
      FAILED 28mm (slot 1): no rounding meets both bounds (best try: determinant 0.000204, back focus 0.00855)
      FAILED 60mm (slot 2): no rounding meets both bounds (best try: determinant 0.00059, back focus 0.000915)
      FAILED 70mm (slot 3): no rounding meets both bounds (best try: determinant 0.000265, back focus 0.0107)
      Worst errors, counting failures:
        determinant 0.00059 at 60mm (slot 2), bound 0
        back focus  0.0107 at 70mm (slot 3), bound 0

      """
    expect run_on(rows, "0", "0") == CommandResult { exit_code: 1, stdout }
  })
}

test "with only the determinant's bound at 0, a best try goes by its determinant first"
    with scenarios {
  with_tool(() => {
    rows = """
      exact,1.5,20,-0.03125,0.25
      35mm,1.7,35.0,-0.02857142857142857,0.0
      50mm,1.4,20.0,-0.02,0.4285714285714286
      y,1,1,2e-8,1
      """
    stdout = """
      Stored 1 of 4 positions.
      FAILED 35mm (slot 1): no rounding meets both bounds (best try: determinant 0.000245, back focus 0.0129)
      FAILED 50mm (slot 2): no rounding meets both bounds (best try: determinant 0.0000296, back focus 0.0443)
      FAILED y (slot 3): no rounding meets both bounds (best try: determinant 3.97e-8, back focus 33300000)
      Worst errors in the table:
        determinant 0 at exact (slot 0), bound 0
        back focus  0 at exact (slot 0), bound 0.03
      Worst errors, counting failures:
        determinant 0.000245 at 35mm (slot 1), bound 0
        back focus  33300000 at y (slot 3), bound 0.03

      """
    expect run_on(rows, "0", "0.03") == CommandResult { exit_code: 1, stdout }
  })
}

test "with both bounds above 0, a best try has the least larger share" with scenarios {
  with_tool(() => {
    rows = """
      35mm,1.7,35.0,-0.02857142857142857,0.0
      60mm,1.2833333333333334,14.166666666666668,-0.016666666666666666,0.5952380952380951
      70mm,1.2,10.0,-0.014285714285714285,0.7142857142857143
      """
    stdout = """
      Stored 0 of 3 positions.
      FAILED 35mm (slot 0): no rounding meets both bounds (best try: determinant 0.000245, back focus 0.0129)
      FAILED 60mm (slot 1): no rounding meets both bounds (best try: determinant 0.0000783, back focus 0.011)
      FAILED 70mm (slot 2): no rounding meets both bounds (best try: determinant 0.000265, back focus 0.0107)
      Worst errors, counting failures:
        determinant 0.000265 at 70mm (slot 2), bound 0.0001
        back focus  0.0129 at 35mm (slot 0), bound 0.005

      """
    expect run_on(rows, "0.0001", "0.005") == CommandResult { exit_code: 1, stdout }
  })
}

test "the sample gives the report that README.md shows" with scenarios {
  with_tool(() => {
    write_file("lens.csv", sample)
    stdout = """
      Stored 7 of 7 positions.
      Worst errors in the table:
        determinant 0.00029 at 35mm (slot 2), bound 0.001
        back focus  0.011 at 60mm (slot 5), bound 0.03

      """
    expect run_command("lens.csv -o table --det-bound 0.001 --focus-bound 0.03")
      == CommandResult { stdout }
  })
}

test "a plane near the focus lets the sample meet a tighter bound" with scenarios {
  with_tool(() => {
    write_file("lens.csv", sample)
    stdout = """
      Stored 7 of 7 positions.
      Plane: 70
      Worst errors in the table:
        determinant 0.00029 at 35mm (slot 2), bound 0.001
        back focus  0.00205 at 24mm (slot 0), bound 0.005

      """
    expect run_command("{tight} --plane 70") == CommandResult { stdout }
    expect saved_table().size == 58 and saved_table()[56..] == [0x60, 0x54]
  })
}

test "the plane is rounded to 16 bits, but the move isn't rounded" with scenarios {
  with_tool(() => {
    stdout = """
      Stored 1 of 1 position.
      Plane: 70
      Worst errors in the table:
        determinant 0.0000754 at 50mm (slot 0), bound 0.0001
        back focus  5.9e-15 at 50mm (slot 0), bound 1e-14

      """
    expect run_on("50mm,1.4,20,-0.02,0.4285714285714286", "0.0001", "1e-14", "--plane 70.03125")
      == CommandResult { stdout }
  })
}

test "the limit on entries applies to the moved ones" with scenarios {
  with_tool(() => {
    rows = """
      in,1,66000,-0.25,2
      out,1,65000,-0.25,-1
      afocal,2,10,0,0.5
      """
    stdout = """
      Stored 2 of 3 positions.
      Plane: -1000
      FAILED out (slot 1): an entry is outside -65504 to 65504
      Worst errors in the table:
        determinant 0 at in (slot 0), bound 0
        back focus  0 at in (slot 0), bound 0

      """
    expect run_on(rows, "0", "0", "--plane -1000") == CommandResult { exit_code: 1, stdout }
  })
}

test "a plane of zero is +0, and changes no slot" with scenarios {
  with_tool(() => {
    result = run_command("{tight} --plane {each("0", "-0", "-1e-30")}")
    expect result.stdout.starts_with("Stored 2 of 3 positions.\nPlane: 0\nFAILED middle")
    expect saved_table() == concat([wide, failed, tele, [u8(0), 0]])
  })
}

test "the plane is there even if every position fails" with scenarios {
  with_tool(() => {
    stdout = """
      Stored 0 of 1 position.
      Plane: -65504
      FAILED huge (slot 0): an entry is outside -65504 to 65504

      """
    expect run_on("huge,1e308,1e308,-1e308,1e308", "1", "1", "--plane -65504")
      == CommandResult { exit_code: 1, stdout }
    expect saved_table() == concat([failed, [u8(0xff), 0xfb]])
  })
}

test "auto finds a plane for the sample, as README.md shows" with scenarios {
  with_tool(() => {
    write_file("lens.csv", sample)
    expect run_command(tight).stdout.starts_with("Stored 2 of 7 positions.\n")

    stdout = """
      Stored 7 of 7 positions.
      Plane: 67.875
      Worst errors in the table:
        determinant 0.000287 at 50mm (slot 4), bound 0.001
        back focus  0.00468 at 24mm (slot 0), bound 0.005

      """
    expect run_command("{tight} --plane auto") == CommandResult { stdout }
    expect saved_table()[56..] == [0x3e, 0x54]
  })
}

test "auto keeps to 0 if that stores the most" with scenarios {
  with_tool(() => {
    rows = """
      wide,1.5,20,-0.03125,0.25
      tele,1.25,12,-0.015625,0.625
      weak,1.0009765625,0.0009765625,-0.0009765625,1
      """
    stdout = """
      Stored 3 of 3 positions.
      Plane: 0
      Worst errors in the table:
        determinant 0 at wide (slot 0), bound 0
        back focus  0 at wide (slot 0), bound 0

      """
    expect run_on(rows, "0", "0", "--plane auto") == CommandResult { stdout }
  })
}

test "auto isn't led away by one distant focus" with scenarios {
  with_tool(() => {
    rows = """
      70mm,0.786,47.9,-0.0142857,0.402
      135mm,0.4081,108,-0.0074074,0.49
      200mm,0.2747,167,-0.005,0.6
      macro,0.9,150,-0.0011,0.93
      """
    stdout = """
      Stored 3 of 4 positions.
      Plane: 55.09375
      FAILED macro (slot 3): no rounding meets both bounds (best try: determinant 0.000139, back focus 0.0316)
      Worst errors in the table:
        determinant 0.000131 at 135mm (slot 1), bound 0.001
        back focus  0.0000506 at 200mm (slot 2), bound 0.001
      Worst errors, counting failures:
        determinant 0.000139 at macro (slot 3), bound 0.001
        back focus  0.0316 at macro (slot 3), bound 0.001

      """
    expect run_on(rows, "0.001", "0.001", "--plane auto") == CommandResult { exit_code: 1, stdout }
  })
}

test "auto uses 0 if no focus is in reach" with scenarios {
  with_tool(() => {
    rows = "afocal,2,10,0,0.5\nnearly,1,0,-0.00000762939453125,1"
    stdout = """
      Stored 2 of 2 positions.
      Plane: 0
      Worst errors in the table:
        determinant 0 at afocal (slot 0), bound 0.001
        back focus  0 at afocal (slot 0), bound 0.01

      """
    expect run_on(rows, "0.001", "0.01", "--plane auto") == CommandResult { stdout }
    expect saved_table()[16..] == [0, 0]
  })
}

test "giving the plane that auto printed gives the same table and report" with scenarios {
  with_tool(() => {
    rows = each("x,1.4,20,-0.02,0.43\ny,0.9,150,-0.0011,0.93", "x,0.1,2,3,0", "x,7e-8,1,1.1,1")
    chosen = run_on(rows, "0.001", "0.001", "--plane auto")
    bytes = saved_table()
    plane = chosen.stdout.lines()[1].trim_prefix("Plane: ")
    expect plane != "0"

    write_file("table", "old")
    expect run_on(rows, "0.001", "0.001", "--plane {plane}") == chosen
    expect saved_table() == bytes
  })
}

test "a plane that isn't auto or a number in range is refused" with scenarios {
  with_tool(() => {
    bad = each("65505", "-65504.001", "1e999", "nan", "inf", "-inf", "70mm", "AUTO", "")
    result = run_command("{loose} --plane {bad}")
    expect result.exit_code == 2 and result.stdout == ""
    expect result.stderr.lines()[0].contains("--plane")
    expect read_file("table") == "old"
  })
}

test "bad input leaves the old table alone" with scenarios {
  with_tool(() => {
    expect run_command("x -o table --det-bound 1 --focus-bound 1")
      == refused(`"x": no such file or folder`)
    write_file("lens.csv", "{lens}\nmacro,1,2,?,4")
    expect run_command(loose) == refused("line 5: column c isn't a finite number")
    expect read_file("table") == "old"
  })
}

// Two ditto marks are valid CSV, for a note that runs from one to the other.
const ditto_marks = """
  position,a,b,c,d,notes
  24mm,1.5,20,-0.03125,0.25,measured
  35mm,1.25,16,-0.03125,0.5,"
  50mm,1,8,-0.03125,0.75,"
  70mm,0.5,4,-0.03125,1.75,repeat

  """

test "ditto marks are refused, rather than swallowing a position" with scenarios {
  with_tool(() => {
    write_file("lens.csv", ditto_marks)
    expect run_command(loose) == refused("line 3: a cell contains a line break")

    write_file(
      "lens.csv",
      [
        `position,a,b,c,d,"`,
        `24mm,1.5,20,-0.03125,0.25,"`,
        "35mm,1.25,16,-0.03125,0.5,measured\r\n",
      ].join("\r\n"),
    )

    expect run_command(loose) == refused("line 1: a cell contains a line break")
    expect read_file("table") == "old"
  })
}

test "quoted cells on one line may have commas and doubled quotes" with scenarios {
  with_tool(() => {
    write_file(
      "lens.csv",
      [
        "position,a,b,c,d,notes",
        `"24mm, wide",1.5,20,-0.03125,0.25,measured`,
        `35mm,1.25,16,-0.03125,0.5,""""`,
        `50mm,1,8,-0.03125,0.75,""""`,
        "70mm,0.5,4,-0.03125,1.75,repeat",
      ].join("\n"),
    )

    stdout = """
      Stored 4 of 4 positions.
      Worst errors in the table:
        determinant 0 at 24mm, wide (slot 0), bound 0.001
        back focus  0 at 24mm, wide (slot 0), bound 0.03

      """
    expect run_command("lens.csv -o table --det-bound 0.001 --focus-bound 0.03")
      == CommandResult { stdout }
  })
}

test "both bounds are needed, and have to be finite and not negative" with scenarios {
  with_tool(() => {
    (given, other) = each(("--det-bound", "--focus-bound"), ("--focus-bound", "--det-bound"))
    bad = each("", "{other} -1", "{other} nan", "{other} inf", "{other} 1e999")
    result = run_command("lens.csv -o table {given} 1 {bad}")
    expect result.exit_code == 2 and result.stderr.contains(other)
    expect read_file("table") == "old"
  })
}

test "the table never replaces the calibration" with scenarios {
  with_tool(() => {
    expect run_command("lens.csv -o ./lens.csv --det-bound 1 --focus-bound 1")
      == refused("the table would overwrite the calibration file")
    expect read_file("lens.csv") == lens
  })
}

// The simulated machine takes whatever is in /dev already for a device.
test "a new file in /dev is refused, unless it's in /dev/shm" with scenarios {
  with_tool(() => {
    expect run_command("lens.csv -o /dev/new --det-bound 1 --focus-bound 1")
      == refused("the table can't be saved whole under that name")
    expect read_file("/dev/new") is none

    write_file("/dev/shm/old", "old")
    name = each("old", "new")
    expect run_command("lens.csv -o /dev/shm/{name} --det-bound 1 --focus-bound 1").exit_code == 0
    expect read_file_bytes("/dev/shm/{name}") == concat([wide, middle, tele])
  })
}

test "a lost report isn't a success" with scenarios {
  with_tool(() => {
    process = start_command(loose)
    process.close_output()
    expect process.wait_for_exit(1m) == 3
  })
}

test "whatever fails, the table is the old one or the new one" with scenarios {
  with_tool(() => check_all_or_nothing(loose))
}

test "two runs at once act as if one ran after the other" with scenarios {
  with_tool(() => check_concurrent(loose, tight))
}

test "the list has a row for each position, as README.md shows" with scenarios {
  with_tool(() => {
    rows = """
      "50mm, near",1.4,20.0,-0.02,0.4285714285714286
      35mm,1.7,35.0,-0.02857142857142857,0.0
      tele,1,70000,0,1
      """
    stdout = """
      Stored 1 of 3 positions.
      FAILED 35mm (slot 1): no rounding meets both bounds (best try: determinant 0.00029, back focus 0.0105)
      FAILED tele (slot 2): an entry is outside -65504 to 65504
      Worst errors in the table:
        determinant 0.000107 at 50mm, near (slot 0), bound 0.001
        back focus  0.00458 at 50mm, near (slot 0), bound 0.01
      Worst errors, counting failures:
        determinant 0.00029 at 35mm (slot 1), bound 0.001
        back focus  0.0105 at 35mm (slot 1), bound 0.01

      """
    expect run_on(rows, "0.001", "0.01", listing) == CommandResult { exit_code: 1, stdout }
    expect read_file("errors.csv") == """
      slot,position,status,determinant,back_focus
      0,"50mm, near",stored,0.000107,0.00458
      1,35mm,missed,0.00029,0.0105
      2,tele,out of range,,

      """
  })
}

test "with a plane, the list gives the errors at that plane" with scenarios {
  with_tool(() => {
    write_file("lens.csv", sample)
    stdout = """
      Stored 7 of 7 positions.
      Plane: 67.875
      Worst errors in the table:
        determinant 0.000287 at 50mm (slot 4), bound 0.001
        back focus  0.00468 at 24mm (slot 0), bound 0.005

      """
    expect run_command("{tight} --plane auto {listing}") == CommandResult { stdout }

    list = read_file("errors.csv") else panic("there's no list")
    expect list.count("\n") == 8 and list.ends_with("\n6,70mm,stored,0.0000341,0.00314\n")
  })
}

test "the list replaces an older one, and doubles a name's quote" with scenarios {
  with_tool(() => {
    write_file("errors.csv", "stale\n")
    rows = """
      "2"" stop",1,8,-0.03125,0.75
      far,1,8,1e-9,1
      """
    stdout = """
      Stored 1 of 2 positions.
      FAILED far (slot 1): no rounding meets both bounds (best try: determinant 4.69e-7, back focus 984000000)
      Worst errors in the table:
        determinant 0 at 2" stop (slot 0), bound 0
        back focus  0 at 2" stop (slot 0), bound 0
      Worst errors, counting failures:
        determinant 4.69e-7 at far (slot 1), bound 0
        back focus  984000000 at far (slot 1), bound 0

      """
    expect run_on(rows, "0", "0", listing) == CommandResult { exit_code: 1, stdout }
    expect read_file("errors.csv") == """
      slot,position,status,determinant,back_focus
      0,"2"" stop",stored,0,0
      1,far,missed,4.69e-7,984000000

      """
  })
}

test "the list changes neither the table nor the report" with scenarios {
  with_tool(() => {
    command = "{each(loose, tight)} {each("", "--plane 30", "--plane auto")}"
    without = run_command(command)
    bytes = saved_table()
    expect read_file("errors.csv") is none

    write_file("table", "old")
    expect run_command("{command} {listing}") == without
    expect saved_table() == bytes
  })
}

test "bad input leaves the old list alone" with scenarios {
  with_tool(() => {
    write_file("errors.csv", "stale\n")
    expect run_on("wide,1,8,x,0.75", "0.001", "0.01", listing)
      == refused("line 2: column c isn't a finite number")
    expect run_command("lens.csv -o lens.csv --det-bound 1 --focus-bound 1 {listing}").exit_code
      == 2
    expect read_file("errors.csv") == "stale\n"
  })
}

test "a list that can't be written leaves the table alone, with no report" with scenarios {
  with_tool(() => {
    if each(false, true) { remove_file("table") }
    before = read_file("table")
    stderr = "zoomtable: --errors: \"missing/errors.csv\": no such file or folder\n"
    expect run_command("{loose} --errors missing/errors.csv")
      == CommandResult { exit_code: 3, stderr }
    expect read_file("table") == before
  })
}

test "a bad path is blamed on --errors if it's the list's, and not if it's the table's"
    with scenarios {
  with_tool(() => {
    write_file("notes.txt", "notes\n")
    if each(false, true) { write_file("errors.csv", "old\n") }
    remove_file("table")
    bad = each("lens.csv/t", "notes.txt/out/t")
    options = "--det-bound 0.001 --focus-bound 0.03 {each("", "--plane auto")}"

    expect run_command("lens.csv -o table --errors {bad} {options}") == CommandResult {
      exit_code: 3,
      stderr: "zoomtable: --errors: \"{bad}\": it isn't a folder\n",
    }

    expect read_file("table") is none

    expect run_command("lens.csv -o {bad} {listing} {options}")
      == CommandResult { exit_code: 3, stderr: "zoomtable: \"{bad}\": it isn't a folder\n" }
  })
}

test "the list never takes the place of the calibration or the table" with scenarios {
  with_tool(() => {
    expect run_command("{loose} --errors ./lens.csv")
      == refused("--errors: the list would overwrite the calibration file")
    expect read_file("lens.csv") == lens and read_file("table") == "old"

    if each(false, true) { remove_file("table") }
    before = read_file("table")
    expect run_command("{loose} --errors {each("table", "./table")}")
      == refused("--errors: the list and the table would go to the same place")
    expect read_file("table") == before
  })
}

test "new names that differ in case are two files, unless the disk ignores case" with scenarios {
  with_tool(() => {
    ignores_case = each(false, true)
    remove_file("table")
    main_host().edit_disk(disk => { disk.ignores_case = ignores_case })
    result = run_command("{tight} --errors TABLE")

    expect read_file("TABLE") == tight_list
    if ignores_case {
      stderr = "zoomtable: --errors: the table would overwrite the list\n"
      expect result == CommandResult { exit_code: 3, stderr }
    } else {
      expect result.exit_code == 1 and saved_table() == concat([wide, failed, tele])
    }
  })
}

test "whatever fails, the list is whole, and is never older than the table" with scenarios {
  with_tool(() => {
    write_file("errors.csv", "stale\n")
    result = simulate(() => run_command("{tight} {listing}"))

    is_list_new = read_file("errors.csv") != "stale\n"
    is_table_new = read_file("table") != "old"
    if is_list_new { expect read_file("errors.csv") == tight_list }
    if is_table_new {
      expect is_list_new and saved_table() == concat([wide, failed, tele])
    }

    if result.exit_code == 1 or result.stdout != "" { expect is_table_new }
    if result.stderr.contains("errors.csv") {
      expect result.exit_code == 3 and result.stderr.contains("--errors") and not is_table_new
    }

    if result.exit_code == 2 { expect not is_list_new }
  })
}

test "whatever fails, a message names --errors exactly when it names the list" with scenarios {
  with_tool(() => {
    if each(false, true) { write_file("errors.csv", "stale\n") }
    if each(false, true) { remove_file("table") }
    message = simulate(() => run_command("{tight} {listing}")).stderr
    expect message.contains("--errors") == message.contains("errors.csv")
  })
}

test "two runs at once that share a list leave one run's list, whole" with scenarios {
  with_tool(() => {
    other = "lens.csv -o other --det-bound 0.001 --focus-bound 0.01"
    check_concurrent("{tight} {listing}", "{other} {listing}")
  })
}

const two_positions = """
  35mm,1.7,35.0,-0.02857142857142857,0.0
  50mm,1.4,20.0,-0.02,0.4285714285714286
  """

test "a file as a spreadsheet would save it is read by its columns' names" with scenarios {
  with_tool(() => {
    lines = [
      "\u{feff}D, C,note,B,A,Position",
      "0.4285714285714286,-2e-2,bench,+20, 1.4 , 50mm ",
      "",
      "0,-0.02857142857142857,,35,1.7,35mm",
    ]
    write_file("lens.csv", lines.join("\r\n"))
    stdout = """
      Stored 2 of 2 positions.
      Worst errors in the table:
        determinant 0.00029 at 35mm (slot 1), bound 0.001
        back focus  0.0105 at 35mm (slot 1), bound 0.03

      """
    expect run_command("lens.csv -o table --det-bound 0.001 --focus-bound 0.03")
      == CommandResult { stdout }
  })
}

test "repeated positions each have a slot, and the first is named as the worst" with scenarios {
  with_tool(() => {
    rows = """
      huge,1.0,70000.0,0.0,1.0
      in,1.7,35.0,-0.02857142857142857,0.0
      weak,1.0,0.0,1e-09,1.0
      in,1.7,35.0,-0.02857142857142857,0.0
      weak,1.0,0.0,1e-09,1.0
      """
    stdout = """
      Stored 2 of 5 positions.
      FAILED huge (slot 0): an entry is outside -65504 to 65504
      FAILED weak (slot 2): no rounding meets both bounds (best try: determinant 0, back focus 984000000)
      FAILED weak (slot 4): no rounding meets both bounds (best try: determinant 0, back focus 984000000)
      Worst errors in the table:
        determinant 0.00029 at in (slot 1), bound 0.001
        back focus  0.0105 at in (slot 1), bound 0.03
      Worst errors, counting failures:
        determinant 0.00029 at in (slot 1), bound 0.001
        back focus  984000000 at weak (slot 2), bound 0.03

      """
    expect run_on(rows, "0.001", "0.03") == CommandResult { exit_code: 1, stdout }
  })
}

test "an error that only just meets its bound is shown as the bound" with scenarios {
  with_tool(() => {
    stdout = """
      Stored 1 of 1 position.
      Worst errors in the table:
        determinant 0.0002442 at middle (slot 0), bound 0.0002442
        back focus  0.0078125 at middle (slot 0), bound 0.0078125

      """
    expect run_on("middle,1.000244140625,0.0,-0.03125,1.0", "0.0002442", "0.0078125")
      == CommandResult { stdout }
  })
}

test "a position that the plane moves out of range is listed with no errors" with scenarios {
  with_tool(() => {
    stdout = """
      Stored 0 of 1 position.
      Plane: 1000
      FAILED far\u{fffd}out (slot 0): an entry is outside -65504 to 65504

      """
    expect run_on("far\u{1b}out,1.0,65000.0,-0.25,1.0", "1", "1", "--plane 1000 {listing}")
      == CommandResult { exit_code: 1, stdout }
    expect read_file("errors.csv") == """
      slot,position,status,determinant,back_focus
      0,far\u{fffd}out,out of range,,

      """
  })
}

test "the input is checked first, then the table's place, the list's and the saves" with scenarios {
  with_tool(() => {
    (rows, outputs, message) = each(
      ("35mm,1,7,35,0,-0,0286,0", "-o lens.csv", "line 2: expected 5 cells, but found 8"),
      (
        two_positions,
        "-o ./lens.csv --errors lens.csv",
        "the table would overwrite the calibration file",
      ),
      (
        two_positions,
        "-o new.bin --errors ./new.bin",
        "--errors: the list and the table would go to the same place",
      ),
      (
        two_positions,
        "-o missing/table.bin --errors ./lens.csv",
        "--errors: the list would overwrite the calibration file",
      ),
    )

    text = "position,a,b,c,d\n{rows}\n"
    write_file("lens.csv", text)
    expect run_command("lens.csv {outputs} --det-bound 0.001 --focus-bound 0.03")
      == refused(message)
    expect read_file("lens.csv") == text and read_file("new.bin") is none
  })
}
