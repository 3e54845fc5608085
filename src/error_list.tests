import csv
import ./fixtures { identity, stored }

const limits = Errors { determinant: 0.12345, back_focus: 6.7891 }

fn position_named(name: Str) -> Position { Position { name, matrix: identity } }

test "each position has a row, with each error shortened against its own bound" {
  outcomes = [
    stored(0.0, 1.2301e-9),
    stored(0.12342, 6.7882),
    :out_of_range,
    :missed(Errors { determinant: 0.12341, back_focus: 7.0001 }),
    :missed(Errors { determinant: 0.20001, back_focus: F64.infinity() }),
  ]

  expect text(List.filled_by(5, i => position_named("p{i}")), outcomes, limits) == """
    slot,position,status,determinant,back_focus
    0,p0,stored,0,1.24e-9
    1,p1,stored,0.12345,6.7891
    2,p2,out of range,,
    3,p3,missed,0.12345,7.01
    4,p4,missed,0.201,Infinity

    """
}

test "a name is as the report shows it, and is quoted only for a comma or a quote" {
  expect name_cell(position_named("50mm, near")) == `"50mm, near"`
  expect name_cell(position_named(`2" stop`)) == `"2"" stop"`
  expect name_cell(position_named(`"`)) == `""""`
  expect name_cell(position_named("far\u{1b}\tout")) == "far\u{fffd}\u{fffd}out"

  plain = each("", "a b", "=1+1", "-5", "a;b", "it's", "\u{feff}wide", "télé")
  expect name_cell(position_named(plain)) == plain
}

test "whatever the names are, a CSV reader finds each in its own row" (names: List<Text>) {
  positions = names.map(name => position_named(name))
  list = text(positions, positions.map(_ => stored(0.0, 1.0)), limits)
  rows = csv.rows(list, ',')
  expect rows.size == names.size + 1 and list.count("\n") == rows.size
  for slot, position in positions {
    expect rows[slot + 1] == ["{slot}", shown_name(position), "stored", "0", "1"]
  }
}
