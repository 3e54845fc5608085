// zoomtable FILE --out TABLE --det-bound ERROR --focus-bound ERROR [--plane Z|auto] [--errors FILE]
part destinations, messages, main_rules

import cli
import file_details
import io
import system
import ./accuracy { Errors }
import ./calibration
import ./device_names { is_descriptor, is_in_dev }
import ./error_list
import ./output
import ./planes { Request }

type Bound = F64 where 0.0 <= it <= F64.max_value(), "has to be a finite number, 0 or more"

// Packs a zoom lens's ray matrices into a table of 16-bit floats.
data Options {
  file: cli.File,  // a CSV file with the columns position, a, b, c and d
  out: cli.File,  // where to write the table
  det_bound: Bound,  // the largest error allowed in a determinant
  focus_bound: Bound,  // the largest error allowed in a back-focus distance, in FILE's unit
  plane: Request?,  // measure from a plane this far behind the lens, or say auto to have one chosen
  errors: cli.File?,  // where to write a CSV list of each position's errors
}

Options is cli.Cli {
  file as "FILE",
  out as "-o --out TABLE",
  det_bound as "--det-bound ERROR",
  focus_bound as "--focus-bound ERROR",
  plane as "--plane Z",
  errors as "--errors FILE"
}

fn main() -> u8 {
  // 0 and 1 both mean that the table was saved and reported, and 1 that it has a failed position.
  claim if result <= 1 and cli.read never failed {
    io.write_stdout returned _
      and any save_table(_, table) returned _ { (result == 0) == output.has_no_mark(table) }
  }

  // It only stops early for a cause, and bad input leaves the table and the list alone.
  claim if result == 2 { io.save never called }
  claim if result == 2 and cli.read never failed {
    io.read_text failed _
      or calibration.parse failed _
      or any cli.read<Options>(_, _, _, _, _) returned options {
        (io.is_same_file(options.file.path(), stdout_path()) returned true
            and is_regular_file(stdout_path()) returned true)
          or io.is_same_file(options.file.path(), options.out.path()) returned true
          or is_found_with_report(options.out.path())
          or cannot_be_saved_whole(options.out.path()) returned true
          or (options.errors is some(errors)
            and (io.is_same_file(options.file.path(), errors.path()) returned true
              or is_found_with_report(errors.path())
              or cannot_be_saved_whole(errors.path()) returned true
              or is_found_shared(errors.path(), options.out.path())
              or are_one_new_file(errors.path(), options.out.path()) returned true))
      }
  }

  claim if cli.read never failed {
    (result > 2)
        == (io.is_same_file failed _
          or is_regular_file failed _
          or are_one_new_file failed _
          or cannot_be_saved_whole failed _
          or io.save failed _
          or io.write_stdout failed _
          or (save_list returned _ and is_shared_with returned true))
      and result <= 3
  }

  options = cli.read<Options>("zoomtable") catch e { return cli.report(e) }
  is_complete = run(options) catch failure {
    return match failure {
      :bad_input(message) => report_error(2, message, options)
      :write_failed(message) => report_error(3, message, options)
    }
  }

  if is_complete { 0 } else { 1 }
}

// Returns whether every position was stored.
fn run(options: Options) -> Bool {
  (file, out) = (options.file.path(), options.out.path())
  text = io.read_text(file) catch e { fail Failure.bad_input("{e}") }
  check_report_destination(file) catch io.Error(e) { fail Failure.write_failed("{e}") }
  positions = calibration.parse(text) catch e { fail Failure.bad_input("{e}") }
  check_destination(out, file) catch io.Error(e) { fail Failure.write_failed("{e}") }
  if options.errors is some(errors) {
    check_list_destination(errors.path(), out, file) catch io.Error(e) {
      fail lookup_failure(e, errors.path())
    }
  }

  bounds = Errors { determinant: options.det_bound, back_focus: options.focus_bound }
  prepared = output.prepare(positions, bounds, options.plane)

  // The list goes first, so that the table is left alone if it can't be written.
  if options.errors is some(errors) {
    list = error_list.text(positions, prepared.outcomes, bounds)
    save_list(errors.path(), list) catch e { fail list_failure("{e}") }

    // On a disk that ignores case, two new names can turn out to be one file.
    is_shared = is_shared_with(errors.path(), out) catch e { fail lookup_failure(e, errors.path()) }
    if is_shared { fail list_failure("the table would overwrite the list") }
  }

  save_table(out, prepared.table) catch e { fail Failure.write_failed("{e}") }
  io.write_stdout(prepared.report) catch e {
    fail Failure.write_failed("the table was written, but the report was lost: {e}")
  }

  prepared.is_complete
}

// These two are separate so that the claims can tell the saves apart.
fn save_table(path: Path, table: [u8]) {
  claim before io.save(to, bytes, is_durable) {
    to == path and bytes == table and is_durable and io.save never called
  }

  claim succeeds == (io.save returned _)

  io.save(path, table)
}

fn save_list(path: Path, list: [u8]) {
  claim before io.save(to, bytes, is_durable) {
    to == path and bytes == list and is_durable and io.save never called
  }

  claim succeeds == (io.save returned _)

  io.save(path, list)
}

// Rule 7. All that changes a file is one atomic save of the table, and one of the list if it's
// asked for, each to a path that was found not to be the input.
claim never uses files except [files.read, io.save]
claim never uses io.save except [save_table, save_list]

claim before save_table(path, _) {
  save_table never called and any cli.read<Options>(_, _, _, _, _) returned options {
    path == options.out.path() and io.is_same_file(options.file.path(), path) returned false
  }
}

claim before save_list(path, _) {
  save_list never called and any cli.read<Options>(_, _, _, _, _) returned options {
    options.errors is some(errors)
      and path == errors.path()
      and io.is_same_file(options.file.path(), path) returned false
  }
}

// Rule 7. Nor does the report go there, and a run that would send it there saves nothing.
claim before io.write_stdout(_) { is_stdout_apart_from_calibration() }
claim before io.save(_, _, _) { is_stdout_apart_from_calibration() }
claim never uses Stdout except [io.write_stdout, cli.read, cli.report]

// Rule 7. A save is only atomic under some names.
claim before io.save(path, _, _) { cannot_be_saved_whole(path) returned false }

// Rules 8 and 14. The table, the list and the report each have a place of their own.
claim before save_table(path, _) { is_apart_from_report(path) }

claim before save_list(path, _) {
  is_apart_from_report(path) and any cli.read<Options>(_, _, _, _, _) returned options {
    is_apart_from(path, options.out.path())
  }
}

// If a list was asked for, the table isn't touched until the right one has been saved.
claim before save_table(_, table) {
  any cli.read<Options>(_, _, _, _, _) returned options {
    options.errors is none or any save_list(_, list) returned _ {
      any calibration.parse(_) returned positions {
        output.is_right_list(list, table, positions, bounds_in(options))
      }
    }
  }
}

// The table doesn't replace that list, going by a check that's made once the list is there.
claim before save_table(path, _) {
  after save_list(list_path, _) returned _ { is_apart_from(list_path, path) }
}

// What's saved is the right table for the file, the bounds and the plane that were asked for.
claim before save_table(_, table) {
  any cli.read<Options>(_, _, _, _, _) returned options {
    any io.read_text(file, _) returned text {
      any calibration.parse(parsed) returned positions {
        file == options.file.path()
          and parsed == text
          and output.is_right_table(table, positions, bounds_in(options))
          and output.has_right_plane(table, options.plane, positions, bounds_in(options))
      }
    }
  }
}

// What's printed is the right report of the table that has been saved.
claim before io.write_stdout(report) {
  any cli.read<Options>(_, _, _, _, _) returned options {
    any calibration.parse(_) returned positions {
      any save_table(_, table) returned _ {
        output.is_right_report(report, table, positions, bounds_in(options))
      }
    }
  }
}

// Rule 14. The table and the report are what `prepare` gives, and it isn't told of the list.
claim before save_table(_, table) {
  any output.prepare(_, _, _) returned prepared { table == prepared.table }
}

claim before io.write_stdout(report) {
  any output.prepare(_, _, _) returned prepared { report == prepared.report.bytes }
}

claim before output.prepare(positions, bounds, request) {
  any cli.read<Options>(_, _, _, _, _) returned options {
    any calibration.parse(_) returned parsed {
      identical(positions, parsed)
        and identical(bounds, bounds_in(options))
        and identical(request, options.plane)
    }
  }
}
