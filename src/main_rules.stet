// The terms in which main.stet's claims are stated.
part of main

// The paths were found to be two files, or else what goes there is being thrown away.
spec fn is_apart_from(path: Path, other: Path) -> Bool {
  io.is_same_file(path, other) returned false or io.is_same_file(path, null_path()) returned true
}

spec fn is_apart_from_report(path: Path) -> Bool {
  is_apart_from(path, stdout_path())
    and (Terminal.is_terminal(:output) returned false
      or io.is_same_file(path, terminal_path()) returned false)
}

// A terminal can be both, since it keeps nothing. So this is only about regular files.
spec fn is_stdout_apart_from_calibration() -> Bool {
  any cli.read<Options>(_, _, _, _, _) returned options {
    io.is_same_file(options.file.path(), stdout_path()) returned false
      or is_regular_file(stdout_path()) returned false
  }
}

spec fn is_found_shared(path: Path, other: Path) -> Bool {
  io.is_same_file(path, other) returned true and io.is_same_file(path, null_path()) returned false
}

spec fn is_found_with_report(path: Path) -> Bool {
  is_found_shared(path, stdout_path())
    or (Terminal.is_terminal(:output) returned true
      and io.is_same_file(path, terminal_path()) returned true)
}

spec fn bounds_in(options: Options) -> Errors {
  Errors { determinant: options.det_bound, back_focus: options.focus_bound }
}
