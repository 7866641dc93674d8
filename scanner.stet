// Reads the small pieces of unit text: spaces, signs, symbols and exponents.

import unicode
import ./notation { is_superscript, superscript_digit }
import ./problem { ParseError, Problem }

internal type Scanner { size: Size, pub readonly rest: Str } where rest.size <= size

internal fn Scanner.new(text: Str) -> Scanner { Scanner { size: text.size, rest: text } }

internal fn Scanner.position(self) -> Size { @size - @rest.size }

internal fn Scanner.error(self, take problem: Problem) -> ParseError {
  ParseError { at: @position(), problem }
}

internal fn Scanner.peek(self) -> Char? {
  var ahead = @rest
  ahead.next_char()
}

// Moves past the next character, if it's wanted.
internal fn Scanner.eat(edit self, is_wanted: fn(Char) -> Bool) -> Bool {
  var ahead = @rest
  if not (ahead.next_char() is some(c) and is_wanted(c)) { return false }
  @rest = ahead
  true
}

internal fn Scanner.eat_while(edit self, is_wanted: fn(Char) -> Bool) -> Str {
  (eaten, rest) = unicode.split_prefix_where(@rest, is_wanted)
  @rest = rest
  eaten
}

internal fn Scanner.skip_spaces(edit self) { _ = @eat_while(c => c.is_space()) }

// Reads an exponent such as `⁻²` or `^-2`, if one comes next.
internal fn Scanner.eat_exponent(edit self) -> Int? fails ParseError {
  if @eat(c => c == '^') {
    return @signed_number(c => c is '-' | '−', '+', c => c.to_digit(10))
  }

  if @peek() is some(next) and is_superscript(next) {
    return @signed_number(c => c == '⁻', '⁺', superscript_digit)
  }

  none
}

fn Scanner.signed_number(
  edit self,
  is_minus: fn(Char) -> Bool,
  plus: Char,
  digit_value: fn(Char) -> Int?,
) -> Int fails ParseError {
  too_large = @error(:exponent_too_large)
  var written = ""
  if @eat(is_minus) { written.add("-") } else { _ = @eat(c => c == plus) }

  digits = @eat_while(c => digit_value(c) is not none)
  if digits.is_empty() { fail @error(:expected_digits) }
  for digit in digits.char_list().filter_map(digit_value) { written.add_int(digit) }
  written.to_int() else fail too_large
}
