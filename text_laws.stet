// Laws of reading text that span several calls. This file is only here for its proofs.
//
// Those about particular texts are worded without grammar.stet, so a mistake there would show here.

part proofs/refused_texts, proofs/accepted_texts

import ./factor { Factor }
import ./grammar {
  Kind, Part, after_all, after_char, after_spaces, base_end, char_at, digit_value, digits_at,
  exponent_at, has_unclear_slash, inside, is_at, is_well_formed, join_at, kind_of, number_at,
  parts_from, parts_of, power_sign_end, product_end, stem_of, symbol_at,
}
import ./powers { powers_are_canonical }
import ./primes { multiplicity }
import ./tables { parts_under }
import ./unitsym { Prefix, Product, Reading, Table, Unit, parse, terms }

// No text is ever read that has something like `/b c`, `/b*c` or `/b/c` anywhere in it.
pub proof fn slash_is_never_guessed(table: Table, text: Str, slash: Size, gap: Size) {
  require slash + 1 < gap < text.size - 1
  require text[slash] == '/', every i in slash + 1..gap { text[i].is_letter() }
  require text[gap] is ' ' | '*' | '/', text[gap + 1].is_letter()

  claim not (parse(table, text) succeeds)

  ascii_is_a_symbol(text, slash + 1, gap)
  prove after_spaces(text, gap) == if text[gap] == ' ' { gap + 1 } else { gap }
  if is_well_formed(text) {
    run_stops_at(text, 0, :space, slash)
    slash_is_found(text, after_spaces(text, 0), false, 1, slash)
  }
}

// No text is ever read that has something like `⁰C` anywhere in it, where a degree may be meant.
pub proof fn degree_is_never_an_exponent(table: Table, text: Str, zero: Size) {
  require zero + 3 < text.size, text.bytes[zero..zero + 3] == "⁰", text[zero + 3].is_letter()

  claim not (parse(table, text) succeeds)

  run_stops_at(text, 0, :space, zero)
  product_stops_at_zero(text, after_spaces(text, 0), zero)
}

// A symbol has the same exponent in `s⁻¹²`, `s^-12`, `s**-12`, `s^(-12)`, `s**(-12)` and `s-12`,
// and it's the number that's written. None of them is refused, unless that number leaves 64 bits.
// The plain one is left out where the table lists its number as part of a unit.
pub proof fn spelling_is_ignored(table: Table, text: Str, symbol: Str, sign: Str, digits: Str) {
  spec exponent = signed_decimal(sign, digits)

  require symbol.size > 0, every byte in symbol.bytes { byte.is_letter() }
  require is_signed_decimal(sign, digits), table.can_read(symbol)
  require text == symbol + raised_sign(sign) + raised(digits)
    or has_power_sign(text, symbol, sign + digits)
    or (text == symbol + sign + digits and not lists_number(table, symbol, sign + digits))

  claim if -(1 << 63) <= exponent < 1 << 63 {
    terms(table, text) returns found
      and found.size == 1
      and found[0].symbol == symbol
      and found[0].exponent == exponent
  } else {
    terms(table, text) fails error and error.problem is :exponent_too_large
  }

  if text == symbol + sign + digits {
    plain_operand(table, text, symbol, sign, digits)
  } else {
    if has_power_sign(text, symbol, sign + digits) {
      exponent_after_power_sign(text, symbol, sign, digits)
    } else {
      raised_exponent(text, symbol, sign, digits)
    }

    ascii_is_a_symbol(text, 0, symbol.size)
    one_operand(text, symbol.size, exponent)
  }
}

// A listed unit such as `CO2` or `s-1` never loses its number, whatever else the table has.
pub proof fn listed_unit_stays_whole(table: Table, text: Str) {
  require text.size > 0, text[0].is_letter()
  require every byte in text.bytes { byte.is_letter() or byte.is_digit() or byte is '+' | '-' }
  require table.has_unit(text)

  claim terms(table, text) returns found
    and found.size == 1
    and found[0].reading == Reading { prefix: none, unit: text }
    and found[0].exponent == 1

  ascii_is_a_symbol(text, 0, text.size)  // To the syntax, its number is part of it.
  one_operand(text, text.size, 1)
  prove table.reads_as(text, Reading { prefix: none, unit: text })
}

// A square kilometer is exactly one million square meters, whatever else the table has.
pub proof fn square_kilometer(units: [Unit], prefixes: [Prefix], table: Table, text: Str) {
  require text == "km²" or has_power_sign(text, "km", "2")
  require Table.new(units, prefixes) returns made and identical(made, table)
  require prefixes.has(Prefix { symbol: "k", exponent: 3 })
  require table.accepts("m", "k"), not table.has_unit("km")

  claim parse(table, text) returns area
    and (every unit: Text {
      area.units.exponent_of(unit) == if unit == "m" { 2 } else { 0 }
    })
    and area.factor.power_of_ten() == 6
    and area.factor.numerator() == 1_000_000
    and area.factor.denominator() == 1

  primes_of_ten()
  prove every prime: u32 {
    table.prime_exponent(Reading { prefix: "k", unit: "m" }, prime)
      == if prime is 2 | 5 { 3 } else { 0 }
  }

  terms_of_square_kilometer(table, text)
  if parse(table, text) returns area { million(area.factor) }
}

// Wherever a text has a prefix on a listed unit, as in `kCO2`, that prefix is never read as being
// on a power of another unit.
pub proof fn prefix_stays_on_listed_unit(table: Table, text: Str, prefix: Text, unit: Text) {
  require table.has_unit(unit)

  claim if terms(table, text) returns found {
    every term in found {
      if symbol_at(text, term.at) == prefix + unit and term.reading.prefix == prefix {
        term.reading.unit == unit
      }
    }
  }
}

// A product has only one form, so two that have the same exponents are `==`.
pub proof fn product_is_canonical(a: Product, b: Product) {
  require every unit: Text { a.units.exponent_of(unit) == b.units.exponent_of(unit) }
  require every prime: u32 { a.factor.exponent_of(prime) == b.factor.exponent_of(prime) }

  claim a == b

  powers_are_canonical(a.units, b.units)
  powers_are_canonical(a.factor.primes, b.factor.primes)
}

// Whether the number follows the symbol with a `^` or a `**`, in parentheses or not.
pub spec fn has_power_sign(text: [u8], symbol: [u8], number: [u8]) -> Bool {
  text == symbol + "^" + number
    or text == symbol + "**" + number
    or text == symbol + "^(" + number + ")"
    or text == symbol + "**(" + number + ")"
}

// Whether the table has a reading of `ks-12` as one symbol, or lists `s-12`.
pub spec fn lists_number(table: Table, stem: [u8], number: [u8]) -> Bool {
  table.knows(stem + number) or any reading: Reading {
    table.reads_as(stem, reading) and table.lists(reading.unit + number)
  }
}

pub spec fn raised(digits: [u8]) -> [u8] {
  last = digits.last() else return []
  raised(digits[..digits.size - 1]) + raised_digit(last)
}

pub spec fn raised_sign(sign: [u8]) -> [u8] {
  if sign == "" { "" } else if sign == "+" { "⁺" } else { "⁻" }
}

pub spec fn raised_digit(digit: u8) -> [u8] {
  match digit {
    '0' => "⁰"
    '1' => "¹"
    '2' => "²"
    '3' => "³"
    '4' => "⁴"
    '5' => "⁵"
    '6' => "⁶"
    '7' => "⁷"
    '8' => "⁸"
    else => "⁹"
  }
}

pub spec fn is_signed_decimal(sign: [u8], digits: [u8]) -> Bool {
  (sign == "" or sign == "+" or sign == "-" or sign == "−")
    and digits.size > 0
    and every byte in digits { byte.is_digit() }
}

pub spec fn signed_decimal(sign: [u8], digits: [u8]) -> Int {
  if sign == "-" or sign == "−" { -decimal(digits) } else { decimal(digits) }
}

pub spec fn decimal(digits: [u8]) -> Int {
  last = digits.last() else return 0
  10 * decimal(digits[..digits.size - 1]) + Int(last) - Int('0')
}
