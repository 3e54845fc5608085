// How the report and the list show names and numbers. A figure is an error as it's shown.
import printf
import ./accuracy { Errors, is_real }
import ./calibration { Position }

// Rule 6, for both of a position's errors.
pub spec fn are_fair(figures: Errors, errors: Errors, bounds: Errors) -> Bool {
  is_fair(figures.determinant, errors.determinant, bounds.determinant)
    and is_fair(figures.back_focus, errors.back_focus, bounds.back_focus)
}

// Whether a figure is no less than the error that it stands for, and on the same side of the bound.
spec fn is_fair(figure: F64, error: F64, bound: F64) -> Bool {
  figure >= error and (figure <= bound) == (error <= bound)
}

// A proof can't follow how a float is written, but knows that this gives one text for each.
pub fn numeral(x: F64) -> Text { "{x}" }

pub fn shown_name(position: Position) -> Text { printf.replace_control_chars(position.name) }

pub fn shown_errors(errors: Errors, bounds: Errors) -> Errors {
  claim if is_real(errors) { are_fair(result, errors, bounds) }

  Errors {
    determinant: shown(errors.determinant, bounds.determinant),
    back_focus: shown(errors.back_focus, bounds.back_focus),
  }
}

// Shortens an error for printing, without understating it or moving it across its bound.
pub fn shown(error: F64, bound: F64) -> F64 {
  claim if error >= 0.0 { is_fair(result, error, bound) }

  short = up_to_three_digits(error)
  if not (short >= error) { panic("an error was rounded down") }
  if error <= bound < short { bound } else { short }
}

fn up_to_three_digits(x: F64) -> F64 {
  (all_digits, first_exponent) = x.decimal_digits() else return x
  var digits = all_digits, exponent = first_exponent
  while digits >= 1000 {
    digits = digits.ceil_div(10)
    exponent += 1
  }

  F64.from_decimal(digits, exponent)
}
