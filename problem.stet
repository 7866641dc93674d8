// Why unit text is refused.

import ./reading { SymbolError }

// `at` counts bytes from the start of the text.
pub data ParseError { at: Size, problem: Problem }

pub type Problem =
  | expected_unit
  | expected_operator
  | expected_digits
  | unmatched_parenthesis
  | symbol(SymbolError)
  | ambiguous_division(DivisionReadings)
  | exponent_too_large
  | symbol_touches_zero  // As in `kg⁰K`, where the `⁰` may have been typed for `°`.

// Whether it says that the text doesn't follow the grammar.
pub spec fn Problem.is_syntax(self) -> Bool {
  self is :expected_unit | :expected_operator | :expected_digits | :unmatched_parenthesis
    or self is :symbol_touches_zero
}

// The whole text, with parentheses added to settle how far each slash reaches.
pub data DivisionReadings {
  narrow: Text,  // A slash divides by just the next operand, as in `(a/b) c`.
  wide: Text,    // A slash divides by all that follows it, as in `a/(b c)`.
}

ParseError is Shown {
  fn text(self) -> LogLine { "at byte {@at}: {@problem}" }
}

Problem is Shown {
  fn text(self) -> LogLine {
    match self {
      :expected_unit => "expected a unit"
      :expected_operator => "expected a space, · or /"
      :expected_digits => "expected the digits of an exponent"
      :unmatched_parenthesis => "this parenthesis has no partner"
      :symbol(error) => "{error}"
      :ambiguous_division(readings) => "this could mean {readings.narrow} or {readings.wide}"
      :exponent_too_large => "an exponent doesn't fit in 64 bits"
      :symbol_touches_zero => "⁰ is a zero and not a degree sign, and a symbol can't touch it"
    }
  }
}
