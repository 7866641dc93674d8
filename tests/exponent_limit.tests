// An exponent is exact, and is refused at the step where it leaves 64 bits.

import unitsym { ParseError }
import ./helpers { outcome, parsed, terms_of }

test outcome {
  "m^9223372036854775807"        => "m⁹²²³³⁷²⁰³⁶⁸⁵⁴⁷⁷⁵⁸⁰⁷"
  "m^-9223372036854775808"       => "m⁻⁹²²³³⁷²⁰³⁶⁸⁵⁴⁷⁷⁵⁸⁰⁸"
  "m^9223372036854775808"        => "at byte 2: an exponent doesn't fit in 64 bits"
  "m**-9223372036854775808"      => "m⁻⁹²²³³⁷²⁰³⁶⁸⁵⁴⁷⁷⁵⁸⁰⁸"
  "m**9223372036854775808"       => "at byte 3: an exponent doesn't fit in 64 bits"
  "m^(-9223372036854775808)"     => "m⁻⁹²²³³⁷²⁰³⁶⁸⁵⁴⁷⁷⁵⁸⁰⁸"
  "m^(-9223372036854775809)"     => "at byte 3: an exponent doesn't fit in 64 bits"
  "m^(9223372036854775808"       => "at byte 3: an exponent doesn't fit in 64 bits"
  "s-9223372036854775808"        => "s⁻⁹²²³³⁷²⁰³⁶⁸⁵⁴⁷⁷⁵⁸⁰⁸"
  "s9223372036854775808"         => "at byte 1: an exponent doesn't fit in 64 bits"
  "x·ks−9223372036854775809"     => "at byte 5: an exponent doesn't fit in 64 bits"
  "s9223372036854775808 (m"      => "at byte 21: this parenthesis has no partner"
  "m^9223372036854775807 m/m"    => "at byte 22: an exponent doesn't fit in 64 bits"
  "m^9223372036854775807 m⁻¹ m"  => "m⁹²²³³⁷²⁰³⁶⁸⁵⁴⁷⁷⁵⁸⁰⁷"
  "((m⁰)^4294967296)^4294967296" => "at byte 1: an exponent doesn't fit in 64 bits"
}

test "a huge exponent is exact, until it doesn't fit" {
  expect parsed("km^3000000000000000000") == "10⁹⁰⁰⁰⁰⁰⁰⁰⁰⁰⁰⁰⁰⁰⁰⁰⁰⁰⁰ m³⁰⁰⁰⁰⁰⁰⁰⁰⁰⁰⁰⁰⁰⁰⁰⁰⁰⁰"
  expect parsed("km^4000000000000000000") fails ParseError { at: 0, problem: :exponent_too_large }
  expect parsed("m m^9223372036854775807") fails ParseError { at: 2, problem: :exponent_too_large }
}

test "a total that doesn't fit is refused at the byte of the term that passes the limit" {
  text = "Ω^9223372036854775807·µΩ·s"
  expect parsed(text) fails ParseError { at: 24, problem: :exponent_too_large }
}

test "exponents that multiply past 64 bits are refused" {
  expect parsed("(m^4294967296)^4294967296") fails ParseError {
    at: 1,
    problem: :exponent_too_large,
  }
}

test "the lowest exponent can't be negated" {
  (text, at) = each(("1/m^-9223372036854775808", 2), ("1/(m^-9223372036854775808)", 3))
  expect parsed(text) fails ParseError { at, problem: :exponent_too_large }
  expect terms_of("1/m^-9223372036854775807") == "m:9223372036854775807"
}
