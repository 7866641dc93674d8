// Why a text that is one symbol and its exponent is read as just that.

part of text_laws

proof fn ascii_is_a_symbol(text: [u8], start: Int, end: Int) {
  require 0 <= start <= end <= text.size
  require every i in start..end {
    text[i].is_letter() or text[i].is_digit() or text[i] is '+' | '-'
  }

  decreases end - start
  claim after_all(text, start, :symbol) == after_all(text, end, :symbol)

  if start < end { ascii_is_a_symbol(text, start + 1, end) }
}

// Reading from the start comes to the same as reading on from any digit.
proof fn digits_are_decimal(text: [u8], start: Int, end: Int) {
  require 0 <= start <= end <= text.size, every i in start..end { text[i].is_digit() }
  decreases end - start
  claim digits_at(text, start, false, 0) == digits_at(text, end, false, decimal(text[start..end]))

  if start < end { digits_are_decimal(text, start, end - 1) }
}

proof fn number_is_decimal(text: [u8], at: Int, sign: [u8], digits: [u8]) {
  spec end = at + sign.size + digits.size

  require is_signed_decimal(sign, digits)
  require 0 <= at, end <= text.size, text[at..end] == sign + digits
  require end == text.size or text[end] == ')'

  claim number_at(text, at, false) is some(number)
    and number.end == end
    and number.value == signed_decimal(sign, digits)
  claim not is_at(text, at, :open)

  digits_are_decimal(text, at + sign.size, end)
}

proof fn exponent_after_power_sign(text: [u8], symbol: [u8], sign: [u8], digits: [u8]) {
  require is_signed_decimal(sign, digits)
  require has_power_sign(text, symbol, sign + digits)
  claim exponent_at(text, symbol.size) is some(exponent)
    and exponent.end == text.size
    and exponent.value == signed_decimal(sign, digits)

  start = symbol.size + if text[symbol.size] == '^' { 1 } else { 2 }
  prove power_sign_end(text, symbol.size) == start
  number_is_decimal(text, if text[start] == '(' { start + 1 } else { start }, sign, digits)
}

proof fn raised_digit_is_read(text: [u8], at: Int, digit: u8) {
  spec end = at + raised_digit(digit).size

  require digit.is_digit(), 0 <= at, end <= text.size, text[at..end] == raised_digit(digit)

  claim char_at(text, at) is some(c) and digit_value(c, true) == Int(digit) - Int('0')
  claim after_char(text, at) == end
}

proof fn raised_is_decimal(text: [u8], start: Int, digits: [u8]) {
  spec end = start + raised(digits).size

  require every byte in digits { byte.is_digit() }
  require 0 <= start, end <= text.size, text[start..end] == raised(digits)
  decreases digits.size

  claim digits_at(text, start, true, 0) == digits_at(text, end, true, decimal(digits))
  claim if digits.size > 0 {
    char_at(text, start) is some(c) and digit_value(c, true) is not none
  }

  if digits.last() is some(last) {
    earlier = digits[..digits.size - 1]
    raised_is_decimal(text, start, earlier)
    raised_digit_is_read(text, start + raised(earlier).size, last)
  }
}

proof fn raised_exponent(text: [u8], symbol: [u8], sign: [u8], digits: [u8]) {
  require is_signed_decimal(sign, digits)
  require text == symbol + raised_sign(sign) + raised(digits)
  claim is_at(text, symbol.size, :raised)
  claim exponent_at(text, symbol.size) is some(exponent)
    and exponent.end == text.size
    and exponent.value == signed_decimal(sign, digits)

  raised_is_decimal(text, symbol.size + raised_sign(sign).size, digits)
}

// A text that's one symbol and its plain exponent has one part.
proof fn plain_operand(table: Table, text: [u8], stem: [u8], sign: [u8], digits: [u8]) {
  spec exponent = signed_decimal(sign, digits)

  require stem.size > 0, every byte in stem { byte.is_letter() }
  require is_signed_decimal(sign, digits)
  require text == stem + sign + digits,
    table.takes_exponent(stem, sign + digits),
    not table.knows(text)

  claim is_well_formed(text) and not has_unclear_slash(text)
  claim parts_under(table, text) == [
    Part {
      start: 0,
      symbol: stem,
      has_exponent: true,
      written: exponent,
      own: exponent,
      exponent,
      is_unclear: false,
    },
  ]

  ascii_is_a_symbol(text, 0, stem.size)
  ascii_is_a_symbol(text, stem.size + sign.size, text.size)
  one_operand(text, text.size, 1)
  prove stem_of(text) == stem
  number_is_decimal(text[stem.size..], 0, sign, digits)
}

// A text that's one symbol and its exponent has one part.
proof fn one_operand(text: [u8], end: Int, exponent: Int) {
  require 0 < end <= text.size, text[0].is_letter(), after_all(text, 0, :symbol) == end
  require exponent_at(text, end) is some(written)
    and written.value == exponent
    and written.end == text.size
  claim is_well_formed(text)
  claim parts_of(text) == [
    Part {
      start: 0,
      symbol: text[..end],
      has_exponent: end < text.size,
      written: exponent,
      own: exponent,
      exponent,
      is_unclear: false,
    },
  ]
}

proof fn primes_of_ten() {
  claim every prime: u32 {
    multiplicity(prime, 10) == if prime is 2 | 5 { 1 } else { 0 }
  }
}

proof fn terms_of_square_kilometer(table: Table, text: Str) {
  require text == "km²" or has_power_sign(text, "km", "2")
  require table.accepts("m", "k"),
    not table.has_unit("km"),
    not table.has_unit(""),
    not table.accepts("km", "")
  claim terms(table, text) returns found
    and found.size == 1
    and found[0].reading == Reading { prefix: "k", unit: "m" }
    and found[0].exponent == 2

  if text != "km²" { exponent_after_power_sign(text, "km", "", "2") }
  prove exponent_at(text, 2) is some(exponent) and exponent.value == 2 and exponent.end == text.size
  one_operand(text, 2, 2)
  prove table.reads_as("km", Reading { prefix: "k", unit: "m" })
}

proof fn million(factor: Factor) {
  require every prime: u32 {
    factor.exponent_of(prime) == if prime is 2 | 5 { 6 } else { 0 }
  }

  claim factor.power_of_ten() == 6
  claim factor.numerator() == 1_000_000 and factor.denominator() == 1

  list = factor.primes.list
  prove every power in list { factor.exponent_of(power.base) == power.exponent }
  prove every power in list { power.exponent == 6 and power.base is 2 | 5 }
}
