// Checks the places where the table, the list and the report would go, before any is written.
part of main

// The calibration may still be typed at the terminal that shows the report.
fn check_report_destination(file: Path) {
  if io.is_same_file(file, stdout_path()) and is_regular_file(stdout_path()) {
    fail Failure.bad_input("the report would go to the calibration file")
  }
}

fn check_save_destinations(options: Options) {
  (file, out) = (options.file.path(), options.out.path())
  table_refusal = refusal("table", out, file) catch e { fail Failure.write_failed("{e}") }
  if table_refusal is some(reason) { fail Failure.bad_input(reason) }

  if options.errors is some(errors) {
    list = errors.path()
    list_refusal = refusal("list", list, file, table: out) catch e { fail lookup_failure(e, list) }
    if list_refusal is some(reason) { fail Failure.bad_input(about_list(reason)) }
  }
}

// Says why the table or the list can't be saved at this path, if the run needs the place for
// something else or it isn't safe. For the list, pass the table's path too.
fn refusal(noun: Str, path: Path, calibration_file: Path, table: Path? = none) -> Text? {
  if io.is_same_file(calibration_file, path) {
    "the {noun} would overwrite the calibration file"
  } else if is_shared_with_report(path) {
    "the {noun} and the report would go to the same place"
  } else if table is some(out) and (is_shared_with(path, out) or are_one_new_file(path, out)) {
    "the {noun} and the table would go to the same place"
  } else if cannot_be_saved_whole(path) {
    "the {noun} can't be saved whole under that name"
  } else {
    none
  }
}

// Whether this names a regular file that a save would write in place, or an old one that it
// couldn't reach. Anything else that's wrong with a path is left for the save to report.
fn cannot_be_saved_whole(path: Path) -> Bool {
  match io.stat(path) {
    some(stat) => stat.kind is :file and cannot_replace_whole(path)
    none => would_create_in_dev(path)
  }
}

// Here `:denied` means that the name is a link that a save won't follow, such as /proc/self/fd/3.
// The file is there, and could be saved under its own name, so it's this name that's refused.
fn cannot_replace_whole(path: Path) -> Bool {
  target = file_details.resolve_link(path) catch io.Error { reason: :denied, .. } { return true }
  is_in_dev(target.display())
}

// Here there's no file yet, and a save that can't get to the place won't make one to cut off. It
// will just fail, and say why. That goes for a link that it won't follow (`:denied`), a name such
// as /dev/null/t (`:not_folder`) and a descriptor that isn't open.
fn would_create_in_dev(path: Path) -> Bool {
  {
    target = file_details.resolve_link(path)
    name = target.display()
    is_in_dev(name) and not is_descriptor(name) and io.stat_no_follow(target) is none
  } catch io.Error { reason: :denied | :not_folder, .. } {
    false
  }
}

fn is_regular_file(path: Path) -> Bool { io.stat(path) is some(stat) and stat.kind is :file }

// Any number of things can be thrown away in one place.
fn is_shared_with(path: Path, other: Path) -> Bool {
  io.is_same_file(path, other) and not io.is_same_file(path, null_path())
}

// /dev/tty is a device of its own, which stands for the user's terminal.
fn is_shared_with_report(path: Path) -> Bool {
  is_shared_with(path, stdout_path())
    or (Terminal.is_terminal(:output) and io.is_same_file(path, terminal_path()))
}

// Whether two saves would create the same file. A save follows a link that leads to nothing yet.
// A failure names the path as it was given, and not where it leads.
fn are_one_new_file(first: Path, second: Path) -> Bool {
  if io.stat(first) is not none or io.stat(second) is not none { return false }

  (one, other) = (file_details.resolve_link(first), file_details.resolve_link(second))
  (io.is_within(one, other) and io.is_within(other, one)) catch e {
    fail io.error(if e.path == one.display() { first } else { second }, e.reason)
  }
}

// These are functions so that the claims can name them.
fn stdout_path() -> Path { "/dev/stdout" }
fn terminal_path() -> Path { "/dev/tty" }
fn null_path() -> Path { "/dev/null" }
