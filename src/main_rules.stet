// The terms in which main.stet's claims are stated. Each is about the calls that the run has made.
part of main

// The path is the one that was given for the table, and was found not to be the calibration file.
spec fn is_table_path(path: Path) -> Bool {
  any cli.read<Options>(_, _, _, _, _) returned options {
    path == options.out.path() and io.is_same_file(options.file.path(), path) returned false
  }
}

spec fn is_list_path(path: Path) -> Bool {
  any cli.read<Options>(_, _, _, _, _) returned options {
    options.errors is some(errors)
      and path == errors.path()
      and io.is_same_file(options.file.path(), path) returned false
  }
}

// The paths were found to be two files, or else what goes there is being thrown away.
spec fn is_apart_from(path: Path, other: Path) -> Bool {
  io.is_same_file(path, other) returned false or io.is_same_file(path, null_path()) returned true
}

spec fn is_apart_from_table(path: Path) -> Bool {
  any cli.read<Options>(_, _, _, _, _) returned options { is_apart_from(path, options.out.path()) }
}

spec fn is_apart_from_saved_list(path: Path) -> Bool {
  after save_list(list_path, _) returned _ { is_apart_from(list_path, path) }
}

spec fn is_apart_from_report(path: Path) -> Bool {
  is_apart_from(path, stdout_path())
    and (Terminal.is_terminal(:output) returned false
      or io.is_same_file(path, terminal_path()) returned false)
}

// A terminal can be both, since it keeps nothing. So this is only about regular files.
spec fn is_stdout_apart_from_calibration() -> Bool {
  any cli.read<Options>(_, _, _, _, _) returned options {
    io.is_same_file(options.file.path(), stdout_path()) returned false
      or is_regular_file(stdout_path()) returned false
  }
}

// It's the right table for the file, the bounds and the plane that were given.
spec fn is_table_asked_for(table: [u8]) -> Bool {
  any cli.read<Options>(_, _, _, _, _) returned options {
    any io.read_text(file, _) returned text {
      any calibration.parse(parsed) returned positions {
        file == options.file.path()
          and parsed == text
          and output.is_right_table(table, positions, bounds_in(options))
          and output.has_right_plane(table, options.plane, positions, bounds_in(options))
      }
    }
  }
}

// Either no list was asked for, or the right one for this table has been saved.
spec fn is_list_done_for(table: [u8]) -> Bool {
  any cli.read<Options>(_, _, _, _, _) returned options {
    options.errors is none or any save_list(_, list) returned _ {
      any calibration.parse(_) returned positions {
        output.is_right_list(list, table, positions, bounds_in(options))
      }
    }
  }
}

spec fn is_report_of_saved_table(report: [u8]) -> Bool {
  any cli.read<Options>(_, _, _, _, _) returned options {
    any calibration.parse(_) returned positions {
      any save_table(_, table) returned _ {
        output.is_right_report(report, table, positions, bounds_in(options))
      }
    }
  }
}

spec fn are_as_given(positions: [Position], bounds: Errors, request: Request?) -> Bool {
  any cli.read<Options>(_, _, _, _, _) returned options {
    any calibration.parse(_) returned parsed {
      identical(positions, parsed)
        and identical(bounds, bounds_in(options))
        and identical(request, options.plane)
    }
  }
}

spec fn bounds_in(options: Options) -> Errors {
  Errors { determinant: options.det_bound, back_focus: options.focus_bound }
}

// The causes of exit code 2.
spec fn found_cause_to_refuse() -> Bool {
  io.read_text failed _
    or calibration.parse failed _
    or any cli.read<Options>(_, _, _, _, _) returned options {
      (io.is_same_file(options.file.path(), stdout_path()) returned true
          and is_regular_file(stdout_path()) returned true)
        or is_found_unfit(options.out.path(), options.file.path())
        or (options.errors is some(errors)
          and (is_found_unfit(errors.path(), options.file.path())
            or is_found_shared(errors.path(), options.out.path())
            or are_one_new_file(errors.path(), options.out.path()) returned true))
    }
}

// The path was found to be no place for a table or a list.
spec fn is_found_unfit(path: Path, calibration_file: Path) -> Bool {
  io.is_same_file(calibration_file, path) returned true
    or is_found_with_report(path)
    or cannot_be_saved_whole(path) returned true
}

spec fn is_found_shared(path: Path, other: Path) -> Bool {
  io.is_same_file(path, other) returned true and io.is_same_file(path, null_path()) returned false
}

spec fn is_found_with_report(path: Path) -> Bool {
  is_found_shared(path, stdout_path())
    or (Terminal.is_terminal(:output) returned true
      and io.is_same_file(path, terminal_path()) returned true)
}

// The causes of exit code 3.
spec fn found_cause_to_give_up() -> Bool {
  io.is_same_file failed _
    or is_regular_file failed _
    or are_one_new_file failed _
    or cannot_be_saved_whole failed _
    or io.save failed _
    or io.write_stdout failed _
    or (save_list returned _ and is_shared_with returned true)
}
