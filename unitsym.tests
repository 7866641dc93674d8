import ./tests/helpers { parsed, sample_table, terms_of }

test terms_of {
  "kg"                 => "k+g:1"
  "kW h"               => "k+W:1 h:1"
  "ms m s"             => "m+s:1 m:1 s:1"
  " kg · m\u{a0}s⁻² "  => "k+g:1 m:1 s:-2"
  "m⋅m∙m×m*m"          => "m:1 m:1 m:1 m:1 m:1"
  "m²K⁻¹s"             => "m:2 K:-1 s:1"
  "m¹²³⁴⁵⁶⁷⁸⁹⁰ s⁺²"    => "m:1234567890 s:2"
  "m^2 s^-1 g^+3 K^−4" => "m:2 s:-1 g:3 K:-4"
  "m⁰ s⁻⁰¹"            => "m:0 s:-1"
  "1"                  => ""
  "% °C mmH2O"         => "%:1 °C:1 mmH2O:1"
}

test "any white space multiplies, and may stand around a sign" {
  space = each("\t", "\r\n", "\u{85}", "\u{a0}", "\u{2009}", "\u{202f}", "\u{3000}")
  expect terms_of("kW{space}h") == "k+W:1 h:1"
  expect terms_of("_J_/_(_mol_·_K_)_".replace("_", space)) == "J:1 mol:-1 K:-1"
}

fn refusal(text: Str) -> Text {
  _ = terms(sample_table(), text) catch e { return "{e}" }
  "accepted"
}

test refusal {
  ""                       => "at byte 0: expected a unit"
  "m·"                     => "at byte 3: expected a unit"
  "m ²"                    => "at byte 2: expected a unit"
  "m²^3"                   => "at byte 3: expected a space, · or /"
  "m²1"                    => "at byte 3: expected a space, · or /"
  "s²⁻"                    => "at byte 3: expected a space, · or /"
  "s⁻"                     => "at byte 4: expected the digits of an exponent"
  "s⁻1"                    => "at byte 4: expected the digits of an exponent"
  "s^²"                    => "at byte 2: expected the digits of an exponent"
  "s^+-1"                  => "at byte 3: expected the digits of an exponent"
  "m^9223372036854775807"  => "accepted"
  "m^-9223372036854775808" => "accepted"
  "m^9223372036854775808"  => "at byte 2: an exponent doesn't fit in 64 bits"
}

test parsed {
  "m"          => "m"
  "kW h"       => "10³ W·h"
  "s⁻² m kg"   => "10³ g·m·s⁻²"
  "m cm mm"    => "10⁻⁵ m³"
  "km ms"      => "m·s"
  "ms⁻¹"       => "10³ s⁻¹"
  "m s⁻¹"      => "m·s⁻¹"
  "mg kg⁻¹"    => "10⁻⁶"
  "km⁰"        => "1"
  "KiB kB⁻¹ s" => "2⁷·5⁻³ s"
  "min²"       => "min²"
}

test "a square kilometer has a factor of exactly one million" {
  area = parse(sample_table(), "km²")
  expect area.units.list == [Power<Text> { base: "m", exponent: 2 }]
  expect area.factor.power_of_ten() == 6 and "{area.factor.fraction()}" == "1000000"
}

test "a huge exponent is exact, until it doesn't fit" {
  expect parsed("km^3000000000000000000") == "10⁹⁰⁰⁰⁰⁰⁰⁰⁰⁰⁰⁰⁰⁰⁰⁰⁰⁰⁰ m³⁰⁰⁰⁰⁰⁰⁰⁰⁰⁰⁰⁰⁰⁰⁰⁰⁰⁰"
  expect parsed("km^4000000000000000000") fails ParseError { at: 0, problem: :exponent_too_large }
  expect parsed("m m^9223372036854775807") fails ParseError { at: 2, problem: :exponent_too_large }
}

test "a total that doesn't fit is refused at the byte of the term that passes the limit" {
  text = "Ω^9223372036854775807·µΩ·s"
  expect parsed(text) fails ParseError { at: 24, problem: :exponent_too_large }
}

test "an exponent on parentheses applies to everything inside" {
  expect terms_of("(km s⁻¹)² g") == "k+m:2 s:-2 g:1"
  expect terms_of("( (m²)³ (s)⁻¹ )^-2K") == "m:-12 s:2 K:1"
  expect parsed("(km)²") == "10⁶ m²" and parsed("((km))⁰ (1)") == "1"
}

test "parentheses have to match, and to hold something" {
  expect refusal("m (s (g)") == "at byte 2: this parenthesis has no partner"
  expect refusal("(m s))") == "at byte 5: this parenthesis has no partner"
  expect refusal("m ()") == "at byte 3: expected a unit"
}

test "a parenthesis that touches its neighbor isn't a multiplication" {
  (text, at) = each(("Pa(g)", 2), ("(m)L", 3), ("(m)(s)", 3), ("m³(s)", 3))
  expect parsed(text) fails ParseError { at, problem: :expected_operator }
}

test "exponents that multiply past 64 bits are refused" {
  expect parsed("(m^4294967296)^4294967296") fails ParseError {
    at: 1,
    problem: :exponent_too_large,
  }
}

test "the lowest exponent can't be negated" {
  (text, at) = each(("1/m^-9223372036854775808", 2), ("1/(m^-9223372036854775808)", 3))
  expect parsed(text) fails ParseError { at, problem: :exponent_too_large }
  expect terms_of("1/m^-9223372036854775807") == "m:9223372036854775807"
}

test "parentheses can nest to any depth" {
  depth = 100_001
  expect parsed("{"(".repeat(depth)}km{")⁻¹".repeat(depth)}") == "10⁻³ m⁻¹"
}

test parsed {
  "kg·m/s²"     => "10³ g·m·s⁻²"
  "mL/min"      => "10⁻³ L·min⁻¹"
  "J/(mol K)"   => "J·K⁻¹·mol⁻¹"
  "1 / ms"      => "10³ s⁻¹"
  "g/cm³"       => "10⁶ g·m⁻³"
  "m/s⁻¹"       => "m·s"
  "W/(m²K)"     => "K⁻¹·W·m⁻²"
  "(km/h)² s"   => "10⁶ h⁻²·m²·s"
  "(mg/kg)/min" => "10⁻⁶ min⁻¹"
  "J/(g/(m s))" => "J·g⁻¹·m·s"
}

test "a slash needs an operand on each side" {
  (text, at) = each(("/s", 0), ("m/", 2), ("m//s", 2), ("m/·s", 2), ("(m/)", 3))
  expect parsed(text) fails ParseError { at, problem: :expected_unit }
}

test "a divisor with something after it is refused with both readings" {
  (text, at, narrow, wide) = each(
    ("J/mol K", 2, "(J/mol) K", "J/(mol K)"),
    ("J / mol·K ", 4, "(J / mol)·K ", "J / (mol·K) "),
    ("mg/kg/h", 3, "(mg/kg)/h", "mg/(kg/h)"),
    ("W/m²K", 2, "(W/m²) K", "W/(m²K)"),
    ("W/m²Ω", 2, "(W/m²) Ω", "W/(m²Ω)"),
    ("W/m^2°C", 2, "(W/m^2) °C", "W/(m^2°C)"),
    ("J/mol**2 K", 2, "(J/mol**2) K", "J/(mol**2 K)"),
    ("W/m^(2)K", 2, "(W/m^(2)) K", "W/(m^(2)K)"),
    ("m/s⁰ K", 2, "(m/s⁰) K", "m/(s⁰ K)"),
    ("m/1 K", 2, "(m/1) K", "m/(1 K)"),
    ("g m/s K J", 4, "(g m/s) K J", "g m/(s K J)"),
    ("g/(m s)² K", 2, "(g/(m s)²) K", "g/((m s)² K)"),
    ("g/m s/K J", 2, "((g/m) s/K) J", "g/(m s/(K J))"),
    ("h (g/m s)²/(K/J L)", 5, "h ((g/m) s)²/((K/J) L)", "h (g/(m s))²/(K/(J L))"),
  )

  problem = Problem.ambiguous_division(DivisionReadings { narrow, wide })
  expect parsed(text) fails ParseError { at, problem }
  expect parsed(narrow) != parsed(wide)
}

test "an unclear slash is found however far into the text it is" {
  start = "g ".repeat(each(200, 40_000))
  readings = DivisionReadings { narrow: "({start}m/s) K", wide: "{start}m/(s K)" }
  expect parsed("{start}m/s K") fails ParseError {
    at: start.size + 2,
    problem: :ambiguous_division(readings),
  }
}

test "an unclear slash is refused even if its readings agree" {
  expect refusal("m/s K⁰") == `at byte 2: this could mean "(m/s) K⁰" or "m/(s K⁰)"`
}

test "a reading can have an exponent that doesn't fit" {
  lowest = "K^-9223372036854775808"
  readings = DivisionReadings { narrow: "(m/s) {lowest}", wide: "m/(s {lowest})" }
  expect parsed("m/s {lowest}") fails ParseError { at: 2, problem: :ambiguous_division(readings) }
  expect parsed(readings.narrow) succeeds
  expect parsed(readings.wide) fails ParseError { at: 5, problem: :exponent_too_large }
}

test "the message for an unclear slash has both readings" {
  expect refusal("J/mol K") == `at byte 2: this could mean "(J/mol) K" or "J/(mol K)"`
  expect parsed("J/mol k") fails ParseError { at: 6, problem: :symbol(:unknown("k")) }
}

test "one product is one value, however it's written" {
  text = each("m·kg·s⁻²", "km g/s^2", "(kg/s) (m/s)", "1/(s²/(kg m))", "kg m K/(K s s)", "g mm/ms²")
  expect parse(sample_table(), text) == parse(sample_table(), "kg·m/s²")
}

test "a product's units read back as themselves" {
  product = parse(sample_table(), each("mL/min", "kPa/(µin °C)¹²", "mg/kg", "m in"))
  again = parse(sample_table(), "{product.units}")
  expect again == Product { factor: Factor.one(), units: product.units }
}

test parsed {
  "kg m**-2 s**-1" => "10³ g·m⁻²·s⁻¹"
  "km**2"          => "10⁶ m²"
  "(km/ms)**−2"    => "10⁻¹² m⁻²·s²"
  "W/(m**2K)"      => "K⁻¹·W·m⁻²"
  "m**+2*s"        => "m²·s"
}

test refusal {
  "m* *2"                   => "at byte 3: expected a unit"
  "m **2"                   => "at byte 3: expected a unit"
  "m** 2"                   => "at byte 3: expected the digits of an exponent"
  "m***2"                   => "at byte 3: expected the digits of an exponent"
  "m**s"                    => "at byte 3: expected the digits of an exponent"
  "m**"                     => "at byte 3: expected the digits of an exponent"
  "m**²"                    => "at byte 3: expected the digits of an exponent"
  "m**2**3"                 => "at byte 5: expected a unit"
  "m××2"                    => "at byte 3: expected a unit"
  "m**-9223372036854775808" => "accepted"
  "m**9223372036854775808"  => "at byte 3: an exponent doesn't fit in 64 bits"
}

test parsed {
  "kg*m^(-2)*s**(-1)" => "10³ g·m⁻²·s⁻¹"
  "km^(2)"            => "10⁶ m²"
  "km**(+2)"          => "10⁶ m²"
  "(km/ms)**(-2)"     => "10⁻¹² m⁻²·s²"
  "W/(m^(2)K)"        => "K⁻¹·W·m⁻²"
  "J/mol^(2)"         => "J·mol⁻²"
  "(s^(−1))^(02)"     => "s⁻²"
}

test refusal {
  "m^()"                     => "at byte 3: expected the digits of an exponent"
  "m^(2"                     => "at byte 2: this parenthesis has no partner"
  "m^(2))"                   => "at byte 5: this parenthesis has no partner"
  "m^( 2)"                   => "at byte 3: expected the digits of an exponent"
  "m^(2 )"                   => "at byte 4: expected the digits of an exponent"
  "m^ (2)"                   => "at byte 2: expected the digits of an exponent"
  "m^((2))"                  => "at byte 3: expected the digits of an exponent"
  "m^-(2)"                   => "at byte 3: expected the digits of an exponent"
  "m^(²)"                    => "at byte 3: expected the digits of an exponent"
  "m^(1/2)"                  => "at byte 4: expected the digits of an exponent"
  "m^(0.5)"                  => "at byte 4: expected the digits of an exponent"
  "m^(2)(s)"                 => "at byte 5: expected a space, · or /"
  "m^(2)1"                   => "at byte 5: expected a space, · or /"
  "m^(2)^(3)"                => "at byte 5: expected a space, · or /"
  "m^(2)²"                   => "at byte 5: expected a space, · or /"
  "m^(-9223372036854775808)" => "accepted"
  "m^(-9223372036854775809)" => "at byte 3: an exponent doesn't fit in 64 bits"
  "m^(9223372036854775808"   => "at byte 3: an exponent doesn't fit in 64 bits"
}

test "the weather's spellings of a product are one value" {
  text = each("kg m**-2 s**-1", "kg*m^(-2)*s**(-1)")
  expect parse(sample_table(), text) == parse(sample_table(), "kg/(m² s)")
  expect parsed("kg/(m² s)") == "10³ g·m⁻²·s⁻¹"
}

test "an exponent means the same however it's spelled" (exponent: Int) {
  table = sample_table()
  for text in ["m_", "km_", "1/s_", "(km/ms)_K", "(m_)_", "1_"] {
    plain = text.replace("_", "^{exponent}")
    for spelling in ["**{exponent}", "^({exponent})", "**({exponent})"] {
      spelled = text.replace("_", spelling)
      if parse(table, plain) succeeds {
        expect parse(table, spelled) == parse(table, plain)
      } else {
        expect parse(table, spelled) fails ParseError { problem: :exponent_too_large, .. }
      }
    }
  }
}
