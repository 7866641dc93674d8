// Reads the small pieces of unit text: spaces, signs, symbols and exponents.

import ./grammar {
  after_all, after_char, char_at, digit_value, digits_at, exponent_at, exponent_number, fits,
  is_huge_at, number_at, power_sign_end,
}
import ./notation { is_superscript, is_symbol_char, superscript_digit }
import ./problem { ParseError, Problem }

internal type Scanner { pub readonly text: Str, pub readonly rest: Str }
  where rest.size <= text.size
  claim @rest == @text.bytes[@text.size - @rest.size..]
  claim every method { @text == old @text }

internal fn Scanner.new(text: Str) -> Scanner { Scanner { text, rest: text } }

internal fn Scanner.position(self) -> Size {
  claim result == @text.size - @rest.size and @text.is_boundary(result)

  @text.size - @rest.size
}

internal fn Scanner.error(self, take problem: Problem) -> ParseError {
  ParseError { at: @position(), problem }
}

internal fn Scanner.peek(self) -> Char? {
  claim result == char_at(@text, @position())
  claim (result is none) == @rest.is_empty()

  var ahead = @rest
  ahead.next_char()
}

internal fn Scanner.advance(edit self) {
  claim @position() == after_char(@text, (old self).position())

  _ = @rest.next_char()
}

// Moves past the next character, if it's wanted.
internal inline fn Scanner.eat(edit self, is_wanted: fn(Char) -> Bool) -> Bool {
  if not (@peek() is some(c) and is_wanted(c)) { return false }
  @advance()
  true
}

internal fn Scanner.skip_spaces(edit self) {
  claim @position() == after_all(@text, (old self).position(), :space)

  while @eat(c => c.is_space()) {
    decreases @rest.size
    invariant after_all(@text, @position(), :space)
      == after_all(@text, (old self).position(), :space)
  }
}

// Returns an empty text if no symbol comes next.
internal fn Scanner.eat_symbol(edit self) -> Str {
  claim @position() == after_all(@text, (old self).position(), :symbol)
  claim result == @text.bytes[(old self).position()..@position()]

  from = @rest
  while @eat(is_symbol_char) {
    decreases @rest.size
    invariant after_all(@text, @position(), :symbol)
      == after_all(@text, (old self).position(), :symbol)
  }

  from.first_bytes(from.size - @rest.size)
}

// Reads an exponent such as `⁻²`, `^-2`, `**-2` or `^(-2)`, if one comes next.
internal fn Scanner.eat_exponent(edit self) -> Int? fails ParseError {
  spec written = exponent_at(old @text, (old self).position())

  claim succeeds == (written is some(exponent) and fits(exponent.value))
  claim if succeeds and written is some(exponent) {
    (result else 1) == exponent.value and @position() == exponent.end
  }

  claim if succeeds { (result is none) == (@position() == (old self).position()) }
  claim if fails error {
    is_exponent_fault(@text, (old self).position(), error.problem) and @text.is_boundary(error.at)
  }

  if @eat_power_sign() {
    return if @peek() == '(' { @enclosed_number() } else { @signed_number(is_raised: false) }
  }

  if @peek() is some(next) and is_superscript(next) { return @signed_number(is_raised: true) }
  none
}

// A number that's too large is reported as soon as it's met, even if its parenthesis never closes.
internal spec fn is_exponent_fault(text: [u8], at: Int, problem: Problem) -> Bool {
  if is_huge_at(text, at) { return problem is :exponent_too_large }
  if exponent_at(text, at) is not none { return false }
  is_cut_short = exponent_number(text, at) is some(number) and number.end == text.size
  if is_cut_short { problem is :unmatched_parenthesis } else { problem is :expected_digits }
}

// Moves past a `^` or a `**`. A single star is a product, and is left.
fn Scanner.eat_power_sign(edit self) -> Bool {
  spec end = power_sign_end(old @text, (old self).position())

  claim result == (end is not none) and @position() == (end else (old self).position())

  if not @rest.starts_with("**") { return @eat(c => c == '^') }
  @advance()
  @advance()
  true
}

// Reads a number in parentheses that hold nothing else, such as `(-2)`.
fn Scanner.enclosed_number(edit self) -> Int fails ParseError {
  unmatched = @error(:unmatched_parenthesis)
  @advance()
  value = @signed_number(is_raised: false)
  if @rest.is_empty() { fail unmatched }
  if not @eat(c => c == ')') { fail @error(:expected_digits) }
  value
}

internal fn Scanner.signed_number(edit self, is_raised: Bool) -> Int fails ParseError {
  spec written = number_at(old @text, (old self).position(), is_raised)

  claim succeeds == (written is some(number) and fits(number.value))
  claim if succeeds and written is some(number) {
    result == number.value and @position() == number.end
  }

  claim if fails error {
    error.problem == (if written is none { :expected_digits } else { :exponent_too_large })
      and @text.is_boundary(error.at)
  }

  too_large = @error(:exponent_too_large)
  is_minus = @eat(c => if is_raised { c == '⁻' } else { c is '-' | '−' })
  if not is_minus {
    _ = @eat(c => c == if is_raised { '⁺' } else { '+' })
  }

  first = @position()
  var value = 0
  while @peek() is some(c) and exponent_digit(c, is_raised) is some(digit) {
    decreases @rest.size
    invariant if is_minus { value <= 0 } else { value >= 0 }
    invariant digits_at(@text, @position(), is_raised, if is_minus { -value } else { value })
      == digits_at(@text, first, is_raised, 0)

    // The sign goes on each digit, since the lowest Int has no positive twin.
    value =
      value.checked_mul(10)?.checked_add(if is_minus { -digit } else { digit }) else fail too_large
    @advance()
  }

  if @position() == first { fail @error(:expected_digits) }
  value
}

fn exponent_digit(c: Char, is_raised: Bool) -> Int? {
  claim result == digit_value(c, is_raised)
  claim if result is some(digit) { 0 <= digit <= 9 }

  if is_raised { superscript_digit(c) } else { c.to_digit(10) }
}
