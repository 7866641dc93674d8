// The characters that mean something in unit text.

import ./grammar { kind_of }

const superscript_digits: [Char; 10] = ['⁰', '¹', '²', '³', '⁴', '⁵', '⁶', '⁷', '⁸', '⁹']

internal fn is_times_sign(c: Char) -> Bool { c is '·' | '⋅' | '∙' | '×' | '*' }

internal fn superscript_digit(c: Char) -> Int? { superscript_digits.find(c) }

internal fn is_superscript(c: Char) -> Bool { c is '⁻' | '⁺' or superscript_digit(c) is not none }

// A symbol is a run of any characters that have no other meaning, so `°C`, `%` and `mmH2O` are all
// symbols.
internal fn is_symbol_char(c: Char) -> Bool {
  claim result == (kind_of(c) is :symbol)

  not (c.is_space() or is_times_sign(c) or is_superscript(c) or c is '/' | '(' | ')' | '^')
}

// Writes an exponent as it follows a symbol, so 1 is written as nothing.
internal fn superscript(exponent: Int) -> Text {
  if exponent == 1 { return "" }

  var written = ""
  for c in "{exponent}".chars {
    written.push_char(if c.to_digit(10) is some(digit) { superscript_digits[digit] } else { '⁻' })
  }

  written
}

test superscript {
  1          => ""
  0          => "⁰"
  -1         => "⁻¹"
  1234567890 => "¹²³⁴⁵⁶⁷⁸⁹⁰"
}
