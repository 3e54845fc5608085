// Lists every position's errors as CSV, for plotting. Names and figures are as in the report.
import ./accuracy { Errors }
import ./calibration { Position }
import ./rounding { Outcome, has_real_errors }
import ./showing { are_fair, numeral, shown_errors, shown_name }

const header = "slot,position,status,determinant,back_focus\n"

// The list is the header, and then a row for each slot, in order, and nothing else.
pub spec fn is_list_of(
  list: [u8],
  positions: [Position],
  outcomes: [Outcome],
  bounds: Errors,
) -> Bool {
  any rows: List<List<u8>> {
    list == header.bytes + rows.join("") and are_rows_of(rows, positions, outcomes, bounds)
  }
}

spec fn are_rows_of(
  rows: [List<u8>],
  positions: [Position],
  outcomes: [Outcome],
  bounds: Errors,
) -> Bool {
  rows.size == outcomes.size and every slot, outcome in outcomes {
    is_row_of(rows[slot], slot, positions[slot], outcome, bounds)
  }
}

// Rules 6 and 13. A row has its outcome's status, and fair figures for that outcome's errors.
spec fn is_row_of(
  line: [u8],
  slot: Int,
  position: Position,
  outcome: Outcome,
  bounds: Errors,
) -> Bool {
  opaque
  start = "{slot},".bytes + name_cell(position).bytes + ",".bytes
  match outcome {
    :stored(rounding) => any figures: Errors {
      line == start + "stored,".bytes + written(figures) + "\n".bytes
        and are_fair(figures, rounding.errors, bounds)
    }
    :missed(errors) => any figures: Errors {
      line == start + "missed,".bytes + written(figures) + "\n".bytes
        and are_fair(figures, errors, bounds)
    }
    :out_of_range => line == start + "out of range,,\n".bytes
  }
}

spec fn written(figures: Errors) -> [u8] {
  opaque
  numeral(figures.determinant).bytes + ",".bytes + numeral(figures.back_focus).bytes
}

pub fn text(positions: [Position], outcomes: [Outcome], bounds: Errors) -> Text {
  require positions.size == outcomes.size
  proved require every outcome in outcomes { has_real_errors(outcome) }
  claim is_list_of(result.bytes, positions, outcomes, bounds)

  var list: Text = header
  spec var rows = List<List<u8>>()
  for slot, outcome in outcomes {
    // The text so far is the header and the rows so far.
    invariant list.bytes == header.bytes + rows.join("")

    // Each of those is right for its slot.
    invariant are_rows_of(rows, positions, outcomes[..slot], bounds)

    line = row(slot, positions[slot], outcome, bounds)
    list.add(line)
    spec rows = rows + [line.bytes]
  }

  list
}

fn row(slot: Int, position: Position, outcome: Outcome, bounds: Errors) -> Text {
  claim if has_real_errors(outcome) { is_row_of(result.bytes, slot, position, outcome, bounds) }

  rest = match outcome {
    :stored(rounding) => "stored,{figure_cells(shown_errors(rounding.errors, bounds))}"
    :missed(errors) => "missed,{figure_cells(shown_errors(errors, bounds))}"
    :out_of_range => "out of range,,"
  }

  "{slot},{name_cell(position)},{rest}\n"
}

fn figure_cells(figures: Errors) -> Text {
  claim result.bytes == written(figures)

  "{numeral(figures.determinant)},{numeral(figures.back_focus)}"
}

// The csv module would also quote a name that starts with a byte-order mark.
fn name_cell(position: Position) -> Text {
  name = shown_name(position)
  if name.has(',') or name.has('"') { `"` + name.replace(`"`, `""`) + `"` } else { name }
}
