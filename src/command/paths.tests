// Paths that are refused or can't be written, and the messages about them.
import server/scenarios {
  CommandResult, main_host, read_file, read_file_bytes, remove_file, run_command, write_file,
}
import ../main {
  failed, lens, listing, loose, middle, refused, saved_table, tele, tight, tight_list, wide,
  with_tool,
}

const two_positions = """
  35mm,1.7,35.0,-0.02857142857142857,0.0
  50mm,1.4,20.0,-0.02,0.4285714285714286
  """

test "the table never replaces the calibration" with scenarios {
  with_tool(() => {
    expect run_command("lens.csv -o ./lens.csv --det-bound 1 --focus-bound 1")
      == refused("the table would overwrite the calibration file")
    expect read_file("lens.csv") == lens
  })
}

test "the list never takes the place of the calibration or the table" with scenarios {
  with_tool(() => {
    expect run_command("{loose} --errors ./lens.csv")
      == refused("--errors: the list would overwrite the calibration file")
    expect read_file("lens.csv") == lens and read_file("table") == "old"

    if each(false, true) { remove_file("table") }
    before = read_file("table")
    expect run_command("{loose} --errors {each("table", "./table")}")
      == refused("--errors: the list and the table would go to the same place")
    expect read_file("table") == before
  })
}

// The simulated machine takes whatever is in /dev already for a device.
test "a new file in /dev is refused, unless it's in /dev/shm" with scenarios {
  with_tool(() => {
    expect run_command("lens.csv -o /dev/new --det-bound 1 --focus-bound 1")
      == refused("the table can't be saved whole under that name")
    expect read_file("/dev/new") is none

    write_file("/dev/shm/old", "old")
    name = each("old", "new")
    expect run_command("lens.csv -o /dev/shm/{name} --det-bound 1 --focus-bound 1").exit_code == 0
    expect read_file_bytes("/dev/shm/{name}") == concat([wide, middle, tele])
  })
}

test "new names that differ in case are two files, unless the disk ignores case" with scenarios {
  with_tool(() => {
    ignores_case = each(false, true)
    remove_file("table")
    main_host().edit_disk(disk => { disk.ignores_case = ignores_case })
    result = run_command("{tight} --errors TABLE")

    expect read_file("TABLE") == tight_list
    if ignores_case {
      stderr = "zoomtable: --errors: the table would overwrite the list\n"
      expect result == CommandResult { exit_code: 3, stderr }
    } else {
      expect result.exit_code == 1 and saved_table() == concat([wide, failed, tele])
    }
  })
}

test "the input is checked first, then the table's place, the list's and the saves" with scenarios {
  with_tool(() => {
    (rows, outputs, message) = each(
      ("35mm,1,7,35,0,-0,0286,0", "-o lens.csv", "line 2: expected 5 cells, but found 8"),
      (
        two_positions,
        "-o ./lens.csv --errors lens.csv",
        "the table would overwrite the calibration file",
      ),
      (
        two_positions,
        "-o new.bin --errors ./new.bin",
        "--errors: the list and the table would go to the same place",
      ),
      (
        two_positions,
        "-o missing/table.bin --errors ./lens.csv",
        "--errors: the list would overwrite the calibration file",
      ),
    )

    text = "position,a,b,c,d\n{rows}\n"
    write_file("lens.csv", text)
    expect run_command("lens.csv {outputs} --det-bound 0.001 --focus-bound 0.03")
      == refused(message)
    expect read_file("lens.csv") == text and read_file("new.bin") is none
  })
}

test "a list that can't be written leaves the table alone, with no report" with scenarios {
  with_tool(() => {
    if each(false, true) { remove_file("table") }
    before = read_file("table")
    stderr = "zoomtable: --errors: \"missing/errors.csv\": no such file or folder\n"
    expect run_command("{loose} --errors missing/errors.csv")
      == CommandResult { exit_code: 3, stderr }
    expect read_file("table") == before
  })
}

test "a bad path is blamed on --errors if it's the list's, and not if it's the table's"
    with scenarios {
  with_tool(() => {
    write_file("notes.txt", "notes\n")
    if each(false, true) { write_file("errors.csv", "old\n") }
    remove_file("table")
    bad = each("lens.csv/t", "notes.txt/out/t")
    options = "--det-bound 0.001 --focus-bound 0.03 {each("", "--plane auto")}"

    expect run_command("lens.csv -o table --errors {bad} {options}") == CommandResult {
      exit_code: 3,
      stderr: "zoomtable: --errors: \"{bad}\": it isn't a folder\n",
    }

    expect read_file("table") is none

    expect run_command("lens.csv -o {bad} {listing} {options}")
      == CommandResult { exit_code: 3, stderr: "zoomtable: \"{bad}\": it isn't a folder\n" }
  })
}
