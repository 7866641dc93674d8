// Why unit text is refused.

import ./symbols { SymbolError }

// `at` counts bytes from the start of the text.
pub data ParseError { at: Size, problem: Problem }

pub type Problem =
  | expected_unit
  | expected_operator
  | expected_digits
  | unmatched_parenthesis
  | symbol(SymbolError)
  | exponent_too_large

ParseError is Shown {
  fn text(self) -> LogLine { "at byte {@at}: {@problem}" }
}

Problem is Shown {
  fn text(self) -> LogLine {
    match self {
      :expected_unit => "expected a unit"
      :expected_operator => "expected a space, · or /"
      :expected_digits => "expected the digits of an exponent"
      :unmatched_parenthesis => "this parenthesis has no partner"
      :symbol(error) => "{error}"
      :exponent_too_large => "an exponent doesn't fit in 64 bits"
    }
  }
}
