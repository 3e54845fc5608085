// zoomtable FILE --out TABLE --det-bound ERROR --focus-bound ERROR
import cli
import io
import system
import ./accuracy { Errors }
import ./calibration
import ./output

type Bound = F64 where 0.0 <= it <= F64.max_value(), "has to be a finite number, 0 or more"

// Packs a zoom lens's ray matrices into a table of 16-bit floats.
data Options {
  file: cli.File,      // a CSV file with the columns position, a, b, c and d
  out: cli.File,       // where to write the table
  det_bound: Bound,    // the largest error allowed in a determinant
  focus_bound: Bound,  // the largest error allowed in a back-focus distance, in FILE's unit
}

Options is cli.Cli {
  file as "FILE",
  out as "-o --out TABLE",
  det_bound as "--det-bound ERROR",
  focus_bound as "--focus-bound ERROR"
}

// The ways that a run can stop early. Each one holds the message for the user.
type Failure = bad_input(Text) | write_failed(Text)

// Returns whether every position was stored.
fn run(options: Options) -> Bool {
  (file, out) = (options.file.path(), options.out.path())
  positions = calibration.parse(io.read_text(file)) catch e { fail Failure.bad_input("{e}") }
  is_input = io.is_same_file(file, out) catch e { fail Failure.write_failed("{e}") }
  if is_input {
    fail Failure.bad_input("the table would overwrite the calibration file")
  }

  bounds = Errors { determinant: options.det_bound, back_focus: options.focus_bound }
  prepared = output.prepare(positions, bounds)

  io.save(out, prepared.table) catch e { fail Failure.write_failed("{e}") }
  io.write_stdout(prepared.report) catch e {
    fail Failure.write_failed("the table was written, but the report was lost: {e}")
  }

  prepared.is_complete
}

fn report_error(exit_code: u8, message: Str) -> u8 {
  io.report(exit_code, "zoomtable: {system.unquoted_line(message)}")
}

fn main() -> u8 {
  options = cli.read<Options>("zoomtable") catch e { return cli.report(e) }
  is_complete = run(options) catch failure {
    return match failure {
      :bad_input(message) => report_error(2, message)
      :write_failed(message) => report_error(3, message)
    }
  }

  if is_complete { 0 } else { 1 }
}
