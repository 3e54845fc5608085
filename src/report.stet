// Tells the engineer which positions failed, and what the worst errors are.
import printf
import ./accuracy { Errors }
import ./calibration { Position }
import ./rounding { Outcome }

data Measured { slot: Int, errors: Errors }

pub fn text(positions: [Position], outcomes: [Outcome], bounds: Errors) -> Text {
  require positions.size == outcomes.size

  var stored = List<Measured>(), measured = List<Measured>(), failures = ""
  for slot, outcome in outcomes {
    match outcome {
      :stored(rounding) => {
        stored.push(Measured { slot, errors: rounding.errors })
        measured.push(Measured { slot, errors: rounding.errors })
      }
      :missed(errors) => {
        measured.push(Measured { slot, errors })
        failures.add("FAILED {place(positions, slot)}: {missed_text(errors, bounds)}\n")
      }
      :out_of_range => {
        failures.add("FAILED {place(positions, slot)}: an entry is outside -65504 to 65504\n")
      }
    }
  }

  total = outcomes.size.with_noun("position", "positions")
  var report = "Stored {stored.size.with_commas()} of {total}.\n"
  report.add(failures)
  if not stored.is_empty() {
    report.add("Worst errors in the table:\n{worst_text(positions, stored, bounds)}")
  }

  if measured.size > stored.size {
    report.add("Worst errors, counting failures:\n{worst_text(positions, measured, bounds)}")
  }

  report
}

fn missed_text(errors: Errors, bounds: Errors) -> Text {
  determinant = shown(errors.determinant, bounds.determinant)
  back_focus = shown(errors.back_focus, bounds.back_focus)
  "no rounding meets both bounds (best try: determinant {determinant}, back focus {back_focus})"
}

fn worst_text(positions: [Position], measured: [Measured], bounds: Errors) -> Text {
  worst_line("determinant", positions, measured, bounds, errors => errors.determinant)
    + worst_line("back focus ", positions, measured, bounds, errors => errors.back_focus)
}

fn worst_line(
  label: Str,
  positions: [Position],
  measured: [Measured],
  bounds: Errors,
  property: fn(Errors) -> F64,
) -> Text {
  worst = measured.max_by(each => property(each.errors)) else panic("nothing was measured")
  bound = property(bounds)
  error = shown(property(worst.errors), bound)
  "  {label} {error} at {place(positions, worst.slot)}, bound {bound}\n"
}

fn place(positions: [Position], slot: Int) -> Text {
  "{printf.replace_control_chars(positions[slot].name)} (slot {slot})"
}

// Shortens an error for printing, without understating it or moving it across its bound.
fn shown(error: F64, bound: F64) -> F64 {
  short = up_to_three_digits(error)
  if error <= bound < short { bound } else { short }
}

fn up_to_three_digits(x: F64) -> F64 {
  (all_digits, first_exponent) = x.decimal_digits() else return x
  var digits = all_digits, exponent = first_exponent
  while digits >= 1000 {
    digits = digits.ceil_div(10)
    exponent += 1
  }

  F64.from_decimal(digits, exponent)
}
