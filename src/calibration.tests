const header = "position,a,b,c,d\n"

test "columns are found by name, in a file as a spreadsheet would save it" {
  text = "\u{feff}D, C,note,B,A,Position\r\n4,-3e-2,x,+2, .5 ,\"wide, near\"\r\n\r\n8,7,,6,5,tele"
  expect parse(text) == [
    Position { name: "wide, near", matrix: Matrix { a: 0.5, b: 2.0, c: -0.03, d: 4.0 } },
    Position { name: "tele", matrix: Matrix { a: 5.0, b: 6.0, c: 7.0, d: 8.0 } },
  ]
}

test "no bit of an entry is lost" (bits: u64) {
  x = F64.from_bits(bits)
  if x.is_finite() { expect parse("{header}24,{x},0,0,0")[0].matrix.a == x }
}

test "a file with no positions is refused" {
  expect parse(each("", "\n", header)) fails Problem.no_positions
}

test "each column has to be named once" {
  expect parse("24,1,0,0,1\n35,1,0,0,1") fails Problem.missing_column("position")
  expect parse("position,a,b,d\n24,1,0,1") fails Problem.missing_column("c")
  expect parse("position,a,b,c,d,A\n24,1,0,0,1,2") fails Problem.repeated_column("a")
}

test "a short row or a long one, as from decimal commas, is refused" {
  expect parse("{header}24,1,0,0") fails Problem.wrong_cell_count(2, 4, 5)
  expect parse("{header}24,1,0,0,1\n\n35,1,5,0,0,1") fails Problem.wrong_cell_count(4, 6, 5)
}

test "an entry has to be a finite number" {
  cell = each("", "x", "nan", "inf", "1e999", "1 2")
  expect parse("{header}24,1,0,{cell},1") fails Problem.not_a_number(2, "c")
}
