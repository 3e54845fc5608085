import random

const header = "position,a,b,c,d\n"

test "columns are found by name, in a file as a spreadsheet would save it" {
  text = "\u{feff}D, C,note,B,A,Position\r\n4,-3e-2,x,+2, .5 ,\"wide, near\"\r\n\r\n8,7,,6,5,tele"
  expect parse(text) == [
    Position { name: "wide, near", matrix: Matrix { a: 0.5, b: 2.0, c: -0.03, d: 4.0 } },
    Position { name: "tele", matrix: Matrix { a: 5.0, b: 6.0, c: 7.0, d: 8.0 } },
  ]
}

test "no bit of an entry is lost" (bits: u64) {
  x = F64.from_bits(bits)
  if x.is_finite() { expect parse("{header}24,{x},0,0,0")[0].matrix.a == x }
}

test "a file with no positions is refused" {
  expect parse(each("", "\n", header)) fails Problem.no_positions
}

test "each column has to be named once" {
  expect parse("24,1,0,0,1\n35,1,0,0,1") fails Problem.missing_column("position")
  expect parse("position,a,b,d\n24,1,0,1") fails Problem.missing_column("c")
  expect parse("position,a,b,c,d,A\n24,1,0,0,1,2") fails Problem.repeated_column("a")
}

test "a short row or a long one, as from decimal commas, is refused" {
  expect parse("{header}24,1,0,0") fails Problem.wrong_cell_count(2, 4, 5)
  expect parse("{header}24,1,0,0,1\n\n35,1,5,0,0,1") fails Problem.wrong_cell_count(4, 6, 5)
}

test "a file that's cut off before a row's last cell doesn't just lose that row" {
  row = "35,1,0,-0.5,"
  expect parse("{header}24,1,0,0,1\n{row.first_bytes(each(1..=row.size))}") fails _
}

test "an entry has to be a finite number" {
  cell = each("", "x", "nan", "inf", "1e999", "1 2")
  expect parse("{header}24,1,0,{cell},1") fails Problem.not_a_number(2, "c")
}

test "a quote that's never closed doesn't swallow the rows after it" {
  expect parse("position,a,b,c,d,note\n24,1,0,0,1,\"wide\n35,1,0,0,1,tele\n") fails _
}

test "a line break is refused in any cell, with the line on which its row begins" {
  var cells: List<List<Text>> = [
    ["position", "a", "b", "c", "d", "note"],
    ["35", "1", "0", "0", "1", "x"],
  ]
  (row, column, line_break) = (each(0..2), each(0..6), each("\n", "\r", "\r\n"))

  // Trimming would hide one that's at either end.
  cell = cells[row][column]
  broken = each("{line_break}{cell}", "{cell}{line_break}", "{cell}{line_break}{cell}")
  cells[row][column] = "\"{broken}\""

  text = "\n{cells[0].join(",")}\n24,1,0,0,1,x\r\n\r\n{cells[1].join(",")}"
  if row == 0 {
    expect parse(text) fails Problem.line_break_in_cell(2)
  } else {
    expect parse(text) fails Problem.line_break_in_cell(5)
  }
}

// With so few names, they often repeat and are out of order.
const names = ["35", "24", "", "# note", "wide, \"near\""]

test "every row is read, in order, whatever the order of the columns" (seed: u32) {
  var rng = random.new(seed), order = [0, 1, 2, 3, 4, 5]
  rng.shuffle(edit order)

  var rows = List<List<Text>>(), positions = List<Position>()
  rows.push(["position", "a", "b", "c", "d", "note"])
  for _ in 0..=rng.below(12) {
    name = names[rng.below(names.size)]
    matrix =
      Matrix { a: 0, b: 1, c: 2, d: 3 }.map(_ => (rng.float() - 0.5).ldexp(rng.below(80) - 40))

    // Some rows are there twice.
    for _ in 0..=rng.below(2) {
      positions.push(Position { name, matrix })
      quoted = "\"{name.replace("\"", "\"\"")}\""
      rows.push([quoted, "{matrix.a}", "{matrix.b}", "{matrix.c}", "{matrix.d}", "7"])
    }
  }

  lines = rows.map(row => order.map(column => row[column]).join(","))
  expect parse(lines.join(each("\n", "\r\n"))) == positions
}

// What might be typed as a name or a note. The first kind is a whole cell, and the second isn't.
const whole_cells = ["", "note", `""`, `""""`, `"wide, near"`, `"5"" ring"`]
const stray_quotes = [`"`, `"`, `"""`, `"as above`, `5"`]

// Rule 9. Each line has its own number as its entries, so a position shows which line it's from.
test "every line that isn't empty has its own position, or the file is refused" (seed: u32) {
  var rng = random.new(seed), order = [0, 1, 2, 3, 4, 5]
  rng.shuffle(edit order)

  // In the header, only the notes' heading is free.
  var rows = List<List<Text>>(), expected = List<Matrix<F64>>()
  rows.push(["position", "note", "a", "b", "c", "d"])
  for n in 1..=1 + rng.below(5) {
    (name, note) = (whole_cells[rng.below(6)], whole_cells[rng.below(6)])
    rows.push([name, note, "{n}", "{n}", "{n}", "{n}"])
    expected.push(Matrix { a: F64(n), b: F64(n), c: F64(n), d: F64(n) })
  }

  stray_count = each(0..=4)
  for _ in 0..stray_count {
    row = rng.below(rows.size)
    rows[row][if row == 0 { 1 } else { rng.below(2) }] = stray_quotes[rng.below(5)]
  }

  var text = ""
  for row in rows {
    text.add(order.map(column => row[column]).join(","))
    text.add(["\n", "\r\n", "\n\n", "\r\n\r\n"][rng.below(4)])
  }

  positions = parse(text) catch _ {
    expect stray_count > 0
    return
  }

  expect positions.map(position => position.matrix) == expected
}

test "a name loses the spaces around it" {
  expect parse("{header} wide angle ,1,0,0,1")[0].name == "wide angle"
}
