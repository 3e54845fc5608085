// Tells the user why a run stopped early.
part of main

// The ways that a run can stop early. Each one holds the message for the user.
type Failure = bad_input(Text) | write_failed(Text)

// When the list's path is compared with another, either of them may be at fault.
fn lookup_failure(error: io.Error, list: Path) -> Failure {
  if error.path == list.display() { list_failure("{error}") } else { :write_failed("{error}") }
}

fn list_failure(reason: Str) -> Failure { :write_failed(about_list(reason)) }

// Rule 15: only a message about the list's path names the option.
fn about_list(reason: Str) -> Text { "--errors: {reason}" }

// Prints the message, unless that would spoil a file, and returns the exit code.
fn stop_with_message(exit_code: u8, message: Str, options: Options) -> u8 {
  if would_message_spoil_a_file(exit_code, options) { return exit_code }

  io.report(exit_code, "zoomtable: {system.unquoted_line(message)}")
}

// Rule 7. Whether the standard error is the calibration file, the table or the list. One that's
// empty has nothing to lose, and may be told why the run was refused.
fn would_message_spoil_a_file(exit_code: u8, options: Options) -> Bool {
  some(stderr) = known_stat("/dev/stderr") else return false
  if stderr.kind is not :file or (exit_code == 2 and stderr.size == 0) { return false }

  leads_to(options.file.path(), stderr)
    or leads_to(options.out.path(), stderr)
    or (options.errors is some(errors) and leads_to(errors.path(), stderr))
}

fn leads_to(path: Path, file: io.Stat) -> Bool {
  known_stat(path) is some(stat) and stat.is_same_file(file)
}

// A path that can't be looked up is often what the message is about, so it doesn't hold that back.
fn known_stat(path: Path) -> io.Stat? {
  io.stat(path) catch _ { none }
}
