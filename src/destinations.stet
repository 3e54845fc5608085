// Checks the places where the table, the list and the report would go, before any is written.
part of main

// The calibration may still be typed at the terminal that shows the report.
fn check_report_destination(file: Path) {
  if io.is_same_file(file, stdout_path()) and is_regular_file(stdout_path()) {
    fail Failure.bad_input("the report would go to the calibration file")
  }
}

// Refuses a place for the table that the run needs for something else, or that isn't safe.
fn check_destination(out: Path, file: Path) {
  if io.is_same_file(file, out) {
    fail Failure.bad_input("the table would overwrite the calibration file")
  }

  if is_shared_with_report(out) {
    fail Failure.bad_input("the table and the report would go to the same place")
  }

  if cannot_be_saved_whole(out) {
    fail Failure.bad_input("the table can't be saved whole under that name")
  }
}

// The same, for the list.
fn check_list_destination(list: Path, out: Path, file: Path) {
  if io.is_same_file(file, list) {
    fail Failure.bad_input("--errors: the list would overwrite the calibration file")
  }

  if is_shared_with_report(list) {
    fail Failure.bad_input("--errors: the list and the report would go to the same place")
  }

  if is_shared_with(list, out) or are_one_new_file(list, out) {
    fail Failure.bad_input("--errors: the list and the table would go to the same place")
  }

  if cannot_be_saved_whole(list) {
    fail Failure.bad_input("--errors: the list can't be saved whole under that name")
  }
}

// Whether this names a regular file, old or new, that a save would write in place or couldn't
// reach. Anything else that's wrong with a path is left for the save to report.
fn cannot_be_saved_whole(path: Path) -> Bool {
  some(stat) = io.stat(path) else {
    return is_new_in_dev(path) catch io.Error { reason: :denied | :not_folder, .. } { false }
  }

  if stat.kind is not :file { return false }

  target = file_details.resolve_link(path) catch io.Error { reason: :denied, .. } { return true }
  is_in_dev(target.display())
}

// No file is made by a save to a descriptor that isn't open, or to a name such as /dev/null/t, for
// which `stat_no_follow` fails.
fn is_new_in_dev(path: Path) -> Bool {
  target = file_details.resolve_link(path)
  name = target.display()
  is_in_dev(name) and not is_descriptor(name) and io.stat_no_follow(target) is none
}

fn is_regular_file(path: Path) -> Bool { io.stat(path) is some(stat) and stat.kind is :file }

// Any number of things can be thrown away in one place.
fn is_shared_with(path: Path, other: Path) -> Bool {
  io.is_same_file(path, other) and not io.is_same_file(path, null_path())
}

// /dev/tty is a device of its own, which stands for the user's terminal.
fn is_shared_with_report(path: Path) -> Bool {
  is_shared_with(path, stdout_path())
    or (Terminal.is_terminal(:output) and io.is_same_file(path, terminal_path()))
}

// Whether two saves would create the same file. A save follows a link that leads to nothing yet.
// A failure names the path as it was given, and not where it leads.
fn are_one_new_file(first: Path, second: Path) -> Bool {
  if io.stat(first) is not none or io.stat(second) is not none { return false }

  (one, other) = (file_details.resolve_link(first), file_details.resolve_link(second))
  (io.is_within(one, other) and io.is_within(other, one)) catch e {
    fail io.error(if e.path == one.display() { first } else { second }, e.reason)
  }
}

// These are functions so that the claims can name them.
fn stdout_path() -> Path { "/dev/stdout" }
fn terminal_path() -> Path { "/dev/tty" }
fn null_path() -> Path { "/dev/null" }
