// zoomtable FILE --out TABLE --det-bound ERROR --focus-bound ERROR [--plane Z|auto] [--errors FILE]
part destinations, messages, main_rules

import cli
import file_details
import io
import system
import ./accuracy { Errors }
import ./calibration { Position }
import ./device_names { is_descriptor, is_in_dev }
import ./error_list
import ./output
import ./planes { Request }

type Bound = F64 where 0.0 <= it <= F64.max_value(), "has to be a finite number, 0 or more"

// Packs a zoom lens's ray matrices into a table of 16-bit floats.
data Options {
  file: cli.File,  // a CSV file with the columns position, a, b, c and d
  out: cli.File,  // where to write the table
  det_bound: Bound,  // the largest error allowed in a determinant
  focus_bound: Bound,  // the largest error allowed in a back-focus distance, in FILE's unit
  plane: Request?,  // measure from a plane this far behind the lens, or say auto to have one chosen
  errors: cli.File?,  // where to write a CSV list of each position's errors
}

Options is cli.Cli {
  file as "FILE",
  out as "-o --out TABLE",
  det_bound as "--det-bound ERROR",
  focus_bound as "--focus-bound ERROR",
  plane as "--plane Z",
  errors as "--errors FILE"
}

fn main() -> u8 {
  // 0 and 1 both mean that the table was saved and reported, and 1 that it has a failed position.
  claim if result <= 1 and cli.read never failed {
    io.write_stdout returned _
      and any save_table(_, table) returned _ { (result == 0) == output.has_no_mark(table) }
  }

  // It only stops early for a cause, and bad input leaves the table and the list alone.
  claim if result == 2 { io.save never called }
  claim if result == 2 and cli.read never failed { found_cause_to_refuse() }
  claim if cli.read never failed { (result > 2) == found_cause_to_give_up() and result <= 3 }

  options = cli.read<Options>("zoomtable") catch e { return cli.report(e) }
  is_complete = run(options) catch failure {
    return match failure {
      :bad_input(message) => stop_with_message(2, message, options)
      :write_failed(message) => stop_with_message(3, message, options)
    }
  }

  if is_complete { 0 } else { 1 }
}

// Returns whether every position was stored.
fn run(options: Options) -> Bool {
  (file, out) = (options.file.path(), options.out.path())
  text = io.read_text(file) catch e { fail Failure.bad_input("{e}") }
  check_report_destination(file) catch io.Error(e) { fail Failure.write_failed("{e}") }
  positions = calibration.parse(text) catch e { fail Failure.bad_input("{e}") }
  check_save_destinations(options)

  bounds = Errors { determinant: options.det_bound, back_focus: options.focus_bound }
  prepared = output.prepare(positions, bounds, options.plane)

  // The list goes first, so that the table is left alone if it can't be written.
  if options.errors is some(errors) {
    list = error_list.text(positions, prepared.outcomes, bounds)
    save_list(errors.path(), list) catch e { fail list_failure("{e}") }

    // On a disk that ignores case, two new names can turn out to be one file.
    is_shared = is_shared_with(errors.path(), out) catch e { fail lookup_failure(e, errors.path()) }
    if is_shared { fail list_failure("the table would overwrite the list") }
  }

  save_table(out, prepared.table) catch e { fail Failure.write_failed("{e}") }
  io.write_stdout(prepared.report) catch e {
    fail Failure.write_failed("the table was written, but the report was lost: {e}")
  }

  prepared.is_complete
}

// These two are separate so that the claims can tell the saves apart.
fn save_table(path: Path, table: [u8]) {
  claim before io.save(to, bytes, is_durable) {
    to == path and bytes == table and is_durable and io.save never called
  }

  claim succeeds == (io.save returned _)

  io.save(path, table)
}

fn save_list(path: Path, list: [u8]) {
  claim before io.save(to, bytes, is_durable) {
    to == path and bytes == list and is_durable and io.save never called
  }

  claim succeeds == (io.save returned _)

  io.save(path, list)
}

// The claims from here on are about a whole run, so Stet needs them in this file. Their terms are
// defined in main_rules.stet.

// Rule 7: my files stay whole. Only these saves change a file, each under a name that makes it
// atomic, and nothing is saved or printed if the report would go to the calibration file.
claim never uses files except [files.read, io.save]
claim never uses io.save except [save_table, save_list]
claim never uses Stdout except [io.write_stdout, cli.read, cli.report]
claim before io.save(path, _, _) { cannot_be_saved_whole(path) returned false }
claim before io.save(_, _, _) { is_stdout_apart_from_calibration() }
claim before io.write_stdout(_) { is_stdout_apart_from_calibration() }

// Rules 7, 8 and 14: each output has a place of its own. The list is saved at most once, where it
// was asked for.
claim before save_list(path, _) { save_list never called and is_list_path(path) }
claim before save_list(path, _) { is_apart_from_report(path) and is_apart_from_table(path) }

// So is the table. It's compared with the list again once the list is there.
claim before save_table(path, _) { save_table never called and is_table_path(path) }
claim before save_table(path, _) { is_apart_from_report(path) }
claim before save_table(path, _) { is_apart_from_saved_list(path) }

// The table is the right one, and isn't touched until the right list has been saved. By rule 14 the
// list can't change it, so it's just what `prepare` gave.
claim before save_table(_, table) { is_table_asked_for(table) }
claim before save_table(_, table) { is_list_done_for(table) }

claim before save_table(_, table) {
  any output.prepare(_, _, _) returned prepared { table == prepared.table }
}

// The same goes for the report, which isn't printed until its table has been saved.
claim before io.write_stdout(report) { is_report_of_saved_table(report) }

claim before io.write_stdout(report) {
  any output.prepare(_, _, _) returned prepared { report == prepared.report.bytes }
}

// And `prepare` isn't told of the list.
claim before output.prepare(positions, bounds, request) { are_as_given(positions, bounds, request) }
