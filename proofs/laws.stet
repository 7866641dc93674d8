// The steps behind the laws in proved.stet.

part of proved

proof fn letters_are_a_symbol(text: [u8], start: Int, end: Int) {
  require 0 <= start <= end < text.size
  require every i in start..end { text[i].is_letter() }, not is_at(text, end, :symbol)
  decreases end - start
  claim after_all(text, start, :symbol) == end

  if start < end { letters_are_a_symbol(text, start + 1, end) }
}

proof fn ascii_is_a_symbol(text: [u8], start: Int, end: Int) {
  require 0 <= start <= end <= text.size
  require every i in start..end {
    text[i].is_letter() or text[i].is_digit() or text[i] is '+' | '-'
  }

  decreases end - start
  claim after_all(text, start, :symbol) == after_all(text, end, :symbol)

  if start < end { ascii_is_a_symbol(text, start + 1, end) }
}

// Whether there's a slash here whose divisor isn't the last of its group.
spec fn is_unclear_slash(text: [u8], slash: Int) -> Bool {
  0 <= slash < text.size
    and text[slash] == '/'
    and base_end(text, after_spaces(text, slash + 1)) is some(end)
    and exponent_at(text, end) is some(exponent)
    and join_at(text, exponent.end, exponent.end > end) is some(join)
    and not join.is_last
}

proof fn char_stops_at(text: [u8], at: Int, stop: Int) {
  require char_at(text, stop) is not none, at < stop
  claim after_char(text, at) <= stop
}

proof fn run_stops_at(text: [u8], at: Int, kind: Kind, stop: Int) {
  require char_at(text, stop) is some(c) and kind_of(c) != kind, at <= stop
  decreases text.size - at
  claim after_all(text, at, kind) <= stop

  if is_at(text, at, kind) { run_stops_at(text, after_char(text, at), kind, stop) }
}

// No exponent has a slash or a letter in it.
spec fn ends_exponent(text: [u8], stop: Int) -> Bool {
  0 <= stop < text.size and (text[stop] == '/' or text[stop].is_letter())
}

proof fn digits_stop_at(text: [u8], at: Int, is_raised: Bool, so_far: Int, stop: Int) {
  require ends_exponent(text, stop), at <= stop
  decreases text.size - at
  claim digits_at(text, at, is_raised, so_far).end <= stop

  if char_at(text, at) is some(c) and digit_value(c, is_raised) is some(digit) {
    digits_stop_at(text, after_char(text, at), is_raised, so_far * 10 + digit, stop)
  }
}

proof fn number_stops_at(text: [u8], at: Int, is_raised: Bool, stop: Int) {
  require ends_exponent(text, stop), at <= stop
  claim if number_at(text, at, is_raised) is some(number) { number.end <= stop }

  digits_stop_at(text, at, is_raised, 0, stop)
}

proof fn exponent_stops_at(text: [u8], at: Int, stop: Int) {
  require ends_exponent(text, stop), at <= stop
  claim if exponent_at(text, at) is some(exponent) { exponent.end <= stop }

  number_stops_at(text, at, true, stop)
}

proof fn join_stops_at_slash(text: [u8], end: Int, has_exponent: Bool, slash: Int) {
  require 0 <= slash < text.size, text[slash] == '/', end <= slash
  claim if join_at(text, end, has_exponent) is some(join) {
    join.next <= slash
      or (join.is_slash and not join.is_last and join.next == after_spaces(text, slash + 1))
  }

  at = after_spaces(text, end)
  run_stops_at(text, end, :space, slash)
  if at < slash { run_stops_at(text, after_char(text, at), :space, slash) }
}

// The grammar passes over no slash without reading it as one.
proof fn slash_is_found(text: [u8], at: Int, is_divisor: Bool, outer: Int, slash: Int) {
  require is_unclear_slash(text, slash),
    product_end(text, at) is some(limit) and at <= slash < limit
  decreases text.size - at
  claim any part in parts_from(text, at, is_divisor, outer) { part.is_unclear }

  if base_end(text, at) is some(end)
      and exponent_at(text, end) is some(written)
      and join_at(text, written.end, written.end > end) is some(join) {
    run_stops_at(text, at, :symbol, slash)
    if slash < end {
      run_stops_at(text, after_char(text, at), :space, slash)
      if product_end(text, inside(text, at)) is some(close) and close < slash {
        char_stops_at(text, close, slash)
      }

      own = if is_divisor { -written.value } else { written.value }
      slash_is_found(text, inside(text, at), false, own * outer, slash)
    } else {
      exponent_stops_at(text, end, slash)
      join_stops_at_slash(text, written.end, written.end > end, slash)
      if join.next <= slash {
        slash_is_found(text, join.next, join.is_slash, outer, slash)
      } else {
        prove parts_from(text, join.next, true, outer).first() is some(divisor)
          and divisor.is_unclear
      }
    }
  }
}

// Whether there's a `⁰` here, with a letter straight after it.
spec fn is_false_degree(text: [u8], zero: Int) -> Bool {
  0 <= zero < text.size - 3 and text[zero..zero + 3] == "⁰" and text[zero + 3].is_letter()
}

proof fn join_stops_at_zero(text: [u8], end: Int, has_exponent: Bool, zero: Int) {
  require is_false_degree(text, zero), end <= zero + 3
  claim if join_at(text, end, has_exponent) is some(join) { join.next <= zero }

  if end <= zero {
    at = after_spaces(text, end)
    run_stops_at(text, end, :space, zero)
    if at < zero { run_stops_at(text, after_char(text, at), :space, zero) }
  }
}

// No product gets past such a `⁰`.
proof fn product_stops_at_zero(text: [u8], at: Int, zero: Int) {
  require is_false_degree(text, zero), at <= zero
  decreases text.size - at
  claim if product_end(text, at) is some(limit) { limit <= zero }

  if base_end(text, at) is some(end)
      and exponent_at(text, end) is some(written)
      and join_at(text, written.end, written.end > end) is some(join) {
    run_stops_at(text, at, :symbol, zero)
    if is_at(text, at, :open) {
      run_stops_at(text, after_char(text, at), :space, zero)
      product_stops_at_zero(text, inside(text, at), zero)
    }

    // An exponent may take in the `⁰`, but then the letter touches it, and there's no join.
    prove end <= zero
    exponent_stops_at(text, end, zero + 3)
    join_stops_at_zero(text, written.end, written.end > end, zero)
    if not join.is_last { product_stops_at_zero(text, join.next, zero) }
  }
}

// Reading from the start comes to the same as reading on from any digit.
proof fn digits_are_decimal(text: [u8], start: Int, end: Int) {
  require 0 <= start <= end <= text.size, every i in start..end { text[i].is_digit() }
  decreases end - start
  claim digits_at(text, start, false, 0) == digits_at(text, end, false, decimal(text[start..end]))

  if start < end { digits_are_decimal(text, start, end - 1) }
}

proof fn number_is_decimal(text: [u8], at: Int, sign: [u8], digits: [u8]) {
  spec end = at + sign.size + digits.size

  require sign == "" or sign == "+" or sign == "-" or sign == "−"
  require digits.size > 0, every byte in digits { byte.is_digit() }
  require 0 <= at, end <= text.size, text[at..end] == sign + digits
  require end == text.size or text[end] == ')'

  claim number_at(text, at, false) is some(number)
    and number.end == end
    and number.value == if sign == "-" or sign == "−" { -decimal(digits) } else { decimal(digits) }
  claim not is_at(text, at, :open)

  digits_are_decimal(text, at + sign.size, end)
}

proof fn spelled_exponent(text: [u8], base: [u8], sign: [u8], digits: [u8]) {
  require sign == "" or sign == "+" or sign == "-"
  require digits.size > 0, every byte in digits { byte.is_digit() }
  require is_spelling(text, base, sign + digits)
  claim exponent_at(text, base.size) is some(exponent)
    and exponent.end == text.size
    and exponent.value == if sign == "-" { -decimal(digits) } else { decimal(digits) }

  start = base.size + if text[base.size] == '^' { 1 } else { 2 }
  prove power_sign_end(text, base.size) == start
  number_is_decimal(text, if text[start] == '(' { start + 1 } else { start }, sign, digits)
}

proof fn raised_digit_is_read(text: [u8], at: Int, digit: u8) {
  spec end = at + raised_digit(digit).size

  require digit.is_digit(), 0 <= at, end <= text.size, text[at..end] == raised_digit(digit)

  claim char_at(text, at) is some(c) and digit_value(c, true) == Int(digit) - Int('0')
  claim after_char(text, at) == end
}

proof fn raised_is_decimal(text: [u8], start: Int, digits: [u8]) {
  spec end = start + raised(digits).size

  require every byte in digits { byte.is_digit() }
  require 0 <= start, end <= text.size, text[start..end] == raised(digits)
  decreases digits.size

  claim digits_at(text, start, true, 0) == digits_at(text, end, true, decimal(digits))
  claim if digits.size > 0 {
    char_at(text, start) is some(c) and digit_value(c, true) is not none
  }

  if digits.last() is some(last) {
    earlier = digits[..digits.size - 1]
    raised_is_decimal(text, start, earlier)
    raised_digit_is_read(text, start + raised(earlier).size, last)
  }
}

proof fn raised_exponent(text: [u8], base: [u8], sign: [u8], digits: [u8]) {
  require sign == "" or sign == "+" or sign == "-" or sign == "−"
  require digits.size > 0, every byte in digits { byte.is_digit() }
  require text == base + raised_sign(sign) + raised(digits)
  claim is_at(text, base.size, :raised)
  claim exponent_at(text, base.size) is some(exponent)
    and exponent.end == text.size
    and exponent.value
      == if sign == "-" or sign == "−" { -decimal(digits) } else { decimal(digits) }

  raised_is_decimal(text, base.size + raised_sign(sign).size, digits)
}

// A text that's one symbol and its plain exponent has one part.
proof fn plain_operand(table: Table, text: [u8], base: [u8], sign: [u8], digits: [u8]) {
  spec exponent = if sign == "-" or sign == "−" { -decimal(digits) } else { decimal(digits) }

  require base.size > 0, every byte in base { byte.is_letter() }
  require sign == "" or sign == "+" or sign == "-" or sign == "−"
  require digits.size > 0, every byte in digits { byte.is_digit() }
  require text == base + sign + digits,
    table.takes_exponent(base, sign + digits),
    not table.knows(text)

  claim is_well_formed(text) and not has_unclear_slash(text)
  claim parts_under(table, text) == [
    Part {
      start: 0,
      symbol: base,
      has_exponent: true,
      written: exponent,
      own: exponent,
      exponent,
      is_unclear: false,
    },
  ]

  ascii_is_a_symbol(text, 0, base.size)
  ascii_is_a_symbol(text, base.size + sign.size, text.size)
  prove after_all(text, 0, :symbol) == text.size
  one_operand(text, text.size, 1)
  prove stem_of(text) == base
  number_is_decimal(text[base.size..], 0, sign, digits)
}

// A text that's one symbol and its exponent has one part.
proof fn one_operand(text: [u8], end: Int, exponent: Int) {
  require 0 < end <= text.size, text[0].is_letter(), after_all(text, 0, :symbol) == end
  require exponent_at(text, end) is some(written)
    and written.value == exponent
    and written.end == text.size
  claim is_well_formed(text)
  claim parts_of(text) == [
    Part {
      start: 0,
      symbol: text[..end],
      has_exponent: end < text.size,
      written: exponent,
      own: exponent,
      exponent,
      is_unclear: false,
    },
  ]
}

proof fn primes_of_ten() {
  claim every prime: u32 {
    multiplicity(prime, 10) == if prime is 2 | 5 { 1 } else { 0 }
  }
}

proof fn terms_of_square_kilometer(table: Table, text: Str) {
  require text == "km²" or is_spelling(text, "km", "2")
  require table.accepts("m", "k"),
    not table.has_unit("km"),
    not table.has_unit(""),
    not table.accepts("km", "")
  claim terms(table, text) returns found
    and found.size == 1
    and found[0].reading == Reading { prefix: "k", unit: "m" }
    and found[0].exponent == 2

  if text != "km²" { spelled_exponent(text, "km", "", "2") }
  prove exponent_at(text, 2) is some(exponent) and exponent.value == 2 and exponent.end == text.size
  one_operand(text, 2, 2)
  prove table.reads_as("km", Reading { prefix: "k", unit: "m" })
}

proof fn million(factor: Factor) {
  require every prime: u32 {
    factor.exponent_of(prime) == if prime is 2 | 5 { 6 } else { 0 }
  }

  claim factor.power_of_ten() == 6
  claim factor.numerator() == 1_000_000 and factor.denominator() == 1

  list = factor.primes.list
  prove every power in list { factor.exponent_of(power.base) == power.exponent }
  prove every power in list { power.exponent == 6 and power.base is 2 | 5 }
}

proof fn amount_is_kept(converter: Converter, from: Str, to: Str, cell: Str, converted: Number) {
  require converter.conversion(from, to) returns conversion
    and conversion.apply(cell) returns number
    and number == converted
  claim parse_number(cell) returns original
    and are_same_amount(
      converter.gauge(from),
      original.value(),
      converter.gauge(to),
      converted.value(),
    )
    and are_same_amount(
      converter.gauge(to),
      converted.value(),
      converter.gauge(from),
      original.value(),
    )

  if converter.conversion(from, to) returns conversion and parse_number(cell) returns original {
    keeps_amount(
      conversion,
      converter.gauge(from),
      converter.gauge(to),
      original.value(),
      converted.value(),
    )
  }
}
