// Lists every position's errors as CSV, for plotting. Names and figures are as in the report.
import ./accuracy { Errors }
import ./calibration { Position }
import ./report { numeral }
import ./rounding { Outcome }

const header = "slot,position,status,determinant,back_focus\n"

pub fn text(positions: [Position], outcomes: [Outcome], bounds: Errors) -> Text {
  require positions.size == outcomes.size

  var list: Text = header
  for slot, outcome in outcomes { list.add(row(slot, positions[slot], outcome, bounds)) }
  list
}

fn row(slot: Int, position: Position, outcome: Outcome, bounds: Errors) -> Text {
  rest = match outcome {
    :stored(rounding) => "stored,{figure_cells(report.shown_errors(rounding.errors, bounds))}"
    :missed(errors) => "missed,{figure_cells(report.shown_errors(errors, bounds))}"
    :out_of_range => "out of range,,"
  }

  "{slot},{name_cell(position)},{rest}\n"
}

fn figure_cells(figures: Errors) -> Text {
  "{numeral(figures.determinant)},{numeral(figures.back_focus)}"
}

// The csv module would also quote a name that starts with a byte-order mark.
fn name_cell(position: Position) -> Text {
  name = report.shown_name(position)
  if name.has(',') or name.has('"') { `"` + name.replace(`"`, `""`) + `"` } else { name }
}
