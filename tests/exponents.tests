// The spellings of an exponent, and what may touch one. Plain exponents, as in `m2`, are in
// plain_exponents.tests.

import unitsym { ParseError, parse }
import ./helpers { outcome, parsed, sample_table, terms_of }

test terms_of {
  "m²K⁻¹s"             => "m:2 K:-1 s:1"
  "m¹²³⁴⁵⁶⁷⁸⁹⁰ s⁺²"    => "m:1234567890 s:2"
  "m^2 s^-1 g^+3 K^−4" => "m:2 s:-1 g:3 K:-4"
  "m⁰ s⁻⁰¹"            => "m:0 s:-1"
}

test outcome {
  "kg m**-2 s**-1"    => "10³ g·m⁻²·s⁻¹"
  "km**2"             => "10⁶ m²"
  "(km/ms)**−2"       => "10⁻¹² m⁻²·s²"
  "W/(m**2K)"         => "K⁻¹·W·m⁻²"
  "m**+2*s"           => "m²·s"
  "kg*m^(-2)*s**(-1)" => "10³ g·m⁻²·s⁻¹"
  "km^(2)"            => "10⁶ m²"
  "km**(+2)"          => "10⁶ m²"
  "(km/ms)**(-2)"     => "10⁻¹² m⁻²·s²"
  "W/(m^(2)K)"        => "K⁻¹·W·m⁻²"
  "J/mol^(2)"         => "J·mol⁻²"
  "(s^(−1))^(02)"     => "s⁻²"
  "m ²"               => "at byte 2: expected a unit"
  "m²^3"              => "at byte 3: expected a space, · or /"
  "m²1"               => "at byte 3: expected a space, · or /"
  "s²⁻"               => "at byte 3: expected a space, · or /"
  "s⁻"                => "at byte 4: expected the digits of an exponent"
  "s⁻1"               => "at byte 4: expected the digits of an exponent"
  "s^²"               => "at byte 2: expected the digits of an exponent"
  "s^+-1"             => "at byte 3: expected the digits of an exponent"
  "m* *2"             => "at byte 3: expected a unit"
  "m **2"             => "at byte 3: expected a unit"
  "m** 2"             => "at byte 3: expected the digits of an exponent"
  "m***2"             => "at byte 3: expected the digits of an exponent"
  "m**s"              => "at byte 3: expected the digits of an exponent"
  "m**"               => "at byte 3: expected the digits of an exponent"
  "m**²"              => "at byte 3: expected the digits of an exponent"
  "m**2**3"           => "at byte 5: expected a unit"
  "m^()"              => "at byte 3: expected the digits of an exponent"
  "m^(2"              => "at byte 2: this parenthesis has no partner"
  "m^(2))"            => "at byte 5: this parenthesis has no partner"
  "m^( 2)"            => "at byte 3: expected the digits of an exponent"
  "m^(2 )"            => "at byte 4: expected the digits of an exponent"
  "m^ (2)"            => "at byte 2: expected the digits of an exponent"
  "m^((2))"           => "at byte 3: expected the digits of an exponent"
  "m^-(2)"            => "at byte 3: expected the digits of an exponent"
  "m^(²)"             => "at byte 3: expected the digits of an exponent"
  "m^(1/2)"           => "at byte 4: expected the digits of an exponent"
  "m^(0.5)"           => "at byte 4: expected the digits of an exponent"
  "m^(2)(s)"          => "at byte 5: expected a space, · or /"
  "m^(2)1"            => "at byte 5: expected a space, · or /"
  "m^(2)^(3)"         => "at byte 5: expected a space, · or /"
  "m^(2)²"            => "at byte 5: expected a space, · or /"
}

test "the weather's spellings of a product are one value" {
  text = each("kg m**-2 s**-1", "kg*m^(-2)*s**(-1)")
  expect parse(sample_table(), text) == parse(sample_table(), "kg/(m² s)")
  expect parsed("kg/(m² s)") == "10³ g·m⁻²·s⁻¹"
}

test "an exponent means the same however it's spelled" (exponent: Int) {
  table = sample_table()
  for text in ["m_", "km_", "1/s_", "(km/ms)_K", "(m_)_", "1_"] {
    with_caret = text.replace("_", "^{exponent}")
    for spelling in ["**{exponent}", "^({exponent})", "**({exponent})"] {
      spelled = text.replace("_", spelling)
      if parse(table, with_caret) succeeds {
        expect parse(table, spelled) == parse(table, with_caret)
      } else {
        expect parse(table, spelled) fails ParseError { problem: :exponent_too_large, .. }
      }
    }
  }
}
