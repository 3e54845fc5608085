// Reads a lens's calibration: a CSV file with a row for each zoom position.
import csv
import ./optics { Matrix }

pub data Position { name: Text, matrix: Matrix<F64> }

pub type Problem =
  | no_positions
  | missing_column(Text)
  | repeated_column(Text)
  | line_break_in_cell(line: Int)
  | wrong_cell_count(line: Int, found: Int, expected: Int)
  | not_a_number(line: Int, column: Text)

Problem is Shown {
  fn text(self) -> Text {
    match self {
      :no_positions => "there are no zoom positions"
      :missing_column(name) => "the header has no column named {name}"
      :repeated_column(name) => "the header has more than one column named {name}"
      :line_break_in_cell(line) => "line {line}: a cell contains a line break"
      :wrong_cell_count(line, found, expected) =>
        "line {line}: expected {expected} cells, but found {found}"
      :not_a_number(line, column) => "line {line}: column {column} isn't a finite number"
    }
  }
}

// Returns the positions in the order of their rows.
pub fn parse(text: Str) -> List<Position> {
  var reader = csv.reader(text, ',')
  if not next_row(edit reader) { fail Problem.no_positions }

  header = reader.row.map(cell => cell.trim().lower_ascii())
  name_column = find_column(header, "position")
  columns = Matrix {
    a: find_column(header, "a"),
    b: find_column(header, "b"),
    c: find_column(header, "c"),
    d: find_column(header, "d"),
  }

  var positions = List<Position>()
  while next_row(edit reader) {
    (row, line) = (reader.row[..], reader.line)
    if row.size != header.size { fail Problem.wrong_cell_count(line, row.size, header.size) }

    matrix = columns.map(column => {
      row[column].trim().to_float() else fail Problem.not_a_number(line, header[column])
    })

    positions.push(Position { name: row[name_column].trim(), matrix })
  }

  if positions.is_empty() { fail Problem.no_positions }
  positions
}

// Rule 9. A row has to be one line. CSV lets a quoted cell have several, but that can't be told
// from two ditto marks ("), which would swallow the rows between them.
fn next_row(edit reader: csv.Reader) -> Bool {
  if not reader.next() { return false }
  if reader.row.any(cell => cell.has('\n') or cell.has('\r')) {
    fail Problem.line_break_in_cell(reader.line)
  }

  true
}

fn find_column(header: [Text], name: Str) -> Int {
  if header.count(cell => cell == name) > 1 { fail Problem.repeated_column(name) }
  header.find_where(cell => cell == name) else fail Problem.missing_column(name)
}
