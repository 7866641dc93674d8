// What a slash divides by, and the readings that an unclear one is refused with.

import unitsym { DivisionReadings, ParseError, Problem }
import ./helpers { outcome, parsed }

test parsed {
  "kg·m/s²"     => "10³ g·m·s⁻²"
  "mL/min"      => "10⁻³ L·min⁻¹"
  "J/(mol K)"   => "J·K⁻¹·mol⁻¹"
  "1 / ms"      => "10³ s⁻¹"
  "g/cm³"       => "10⁶ g·m⁻³"
  "m/s⁻¹"       => "m·s"
  "W/(m²K)"     => "K⁻¹·W·m⁻²"
  "(km/h)² s"   => "10⁶ h⁻²·m²·s"
  "(mg/kg)/min" => "10⁻⁶ min⁻¹"
  "J/(g/(m s))" => "J·g⁻¹·m·s"
}

test "a slash needs an operand on each side" {
  (text, at) = each(("/s", 0), ("m/", 2), ("m//s", 2), ("m/·s", 2), ("(m/)", 3))
  expect parsed(text) fails ParseError { at, problem: :expected_unit }
}

test "a divisor with something after it is refused with both readings" {
  (text, at, narrow, wide) = each(
    ("J/mol K", 2, "(J/mol) K", "J/(mol K)"),
    ("J / mol·K ", 4, "(J / mol)·K ", "J / (mol·K) "),
    ("mg/kg/h", 3, "(mg/kg)/h", "mg/(kg/h)"),
    ("mg/kg/d", 3, "(mg/kg)/d", "mg/(kg/d)"),
    ("W/m²K", 2, "(W/m²) K", "W/(m²K)"),
    ("W/m²Ω", 2, "(W/m²) Ω", "W/(m²Ω)"),
    ("W/m^2°C", 2, "(W/m^2) °C", "W/(m^2°C)"),
    ("J/mol**2 K", 2, "(J/mol**2) K", "J/(mol**2 K)"),
    ("W/m^(2)K", 2, "(W/m^(2)) K", "W/(m^(2)K)"),
    ("W/m2 K", 2, "(W/m2) K", "W/(m2 K)"),
    ("g/m−02/s+1", 2, "(g/m−02)/s+1", "g/(m−02/s+1)"),
    ("m/s⁰ K", 2, "(m/s⁰) K", "m/(s⁰ K)"),
    ("m/1 K", 2, "(m/1) K", "m/(1 K)"),
    ("g m/s K J", 4, "(g m/s) K J", "g m/(s K J)"),
    ("g/(m s)² K", 2, "(g/(m s)²) K", "g/((m s)² K)"),
    ("g/m s/K J", 2, "((g/m) s/K) J", "g/(m s/(K J))"),
    ("h (g/m s)²/(K/J L)", 5, "h ((g/m) s)²/((K/J) L)", "h (g/(m s))²/(K/(J L))"),
  )

  problem = Problem.ambiguous_division(DivisionReadings { narrow, wide })
  expect parsed(text) fails ParseError { at, problem }
  expect parsed(narrow) != parsed(wide)
}

test "an unclear slash is found however far into the text it is" {
  start = "g ".repeat(each(200, 40_000))
  readings = DivisionReadings { narrow: "({start}m/s) K", wide: "{start}m/(s K)" }
  expect parsed("{start}m/s K") fails ParseError {
    at: start.size + 2,
    problem: :ambiguous_division(readings),
  }
}

test "an unclear slash is refused even if its readings agree" {
  expect outcome("m/s K⁰") == `at byte 2: this could mean "(m/s) K⁰" or "m/(s K⁰)"`
}

test "a reading can have an exponent that doesn't fit" {
  lowest = "K^-9223372036854775808"
  readings = DivisionReadings { narrow: "(m/s) {lowest}", wide: "m/(s {lowest})" }
  expect parsed("m/s {lowest}") fails ParseError { at: 2, problem: :ambiguous_division(readings) }
  expect parsed(readings.narrow) succeeds
  expect parsed(readings.wide) fails ParseError { at: 5, problem: :exponent_too_large }
}

test "the message for an unclear slash has both readings" {
  expect outcome("J/mol K") == `at byte 2: this could mean "(J/mol) K" or "J/(mol K)"`
  expect parsed("J/mol k") fails ParseError { at: 6, problem: :symbol(:unknown("k")) }
}
