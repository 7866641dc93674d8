// Which labels convert, and with what scale. Offsets are in offsets.tests.

import unitsym { ConversionError, ParseError }
import ./lab { between, define, lab_table, lab_with }

fn scale(from: Str, to: Str) -> Text {
  conversion = between(from, to)
  expect conversion.offset.is_zero()
  "{conversion.scale}"
}

test scale {
  "mL/min", "L/h"    => "3/50"
  "mL", "ml"         => "1"
  "kW h", "MJ"       => "18/5"
  "ft²", "m²"        => "145161/1562500"
  "g/kg", "%"        => "1/10"
  "J", "N·m"         => "1"
  "MeV", "J"         => "801088317/5000000000000000000000"
  "°", "rad"         => "17453292519943295769/1000000000000000000000"
  "mg/kg", "mL/L"    => "1/1000"
  "kh⁻²", "1/s²"     => "1/12960000000000"
  "L/m³", "1"        => "1/1000"
  "L/l", "1"         => "1"
  "KiB", "kbit"      => "1024/125"
  "Kibit/ms", "kB/s" => "128"
}

test "definitions don't change how a label is read" {
  expect unitsym.parse(lab_table(), "J") != unitsym.parse(lab_table(), "N·m")
  expect "{unitsym.parse(lab_table(), "L/l")}" == "L·l⁻¹"
}

test "a value is converted exactly, and rounded only once" {
  expect "{between("mL/min", "L/h").apply("250")}" == "15"
  expect "{between("KiB", "kbit").apply("125")}" == "1024"

  to_feet = between("m", "ft")
  expect "{to_feet.apply("0.3048")} {to_feet.apply("1")}" == "1 1250/381"
  expect to_feet.apply("1").to_float() == 3.2808398950131235
}

test "a cell with a slash is a fraction" { expect "{between("m", "m").apply("120/80")}" == "3/2" }

test "a cell that's refused doesn't affect the next" {
  flow = between("mL/min", "L/h")
  for cell in ["12 ", "1,5", "n/a"] { expect flow.apply(cell) fails :malformed }
  expect flow.apply("1e999999999") fails error
    and error is :too_large
    and "{error}" == "the number is too large to hold exactly"
  expect "{flow.apply("-250")}" == "-15"
}

test "a result that's too long is refused" {
  expect "{between("m", "km").apply("1e19728")}" == "1{"0".repeat(19_725)}"
  expect between("km", "m").apply("1e19728") fails :too_large
}

fn base_units(from: Str, to: Str) -> Text {
  _ = between(from, to) catch ConversionError(:different_base_units(a, b)) { return "{a} and {b}" }
  "the same"
}

test base_units {
  "mg/dL", "mmol/L"   => "g·m⁻³ and m⁻³·mol"
  "min", "m"          => "s and m"
  "°", "%"            => "rad and 1"
  "km^999999999", "s" => "m⁹⁹⁹⁹⁹⁹⁹⁹⁹ and s"
}

fn refusal(from: Str, to: Str) -> Text {
  _ = between(from, to) catch e { return "{e}" }
  "accepted"
}

test refusal {
  "mg/dL", "mmol/L"             => `the labels have different base units, "g·m⁻³" and "m⁻³·mol"`
  "J/K", "J/mol K"              => `the label to convert to is refused at byte 2: this could mean "(J/mol) K" or "J/(mol K)"`
  "m/", "("                     => "the label to convert from is refused at byte 2: expected a unit"
  "km^999999999", "m^999999999" => "the conversion needs a number or an exponent that's too large to hold exactly"
}

test "a label that can't be read has the error that parse gives it" {
  label = each("J/mol K", "", "yd", "m^9223372036854775808")
  _ = unitsym.parse(lab_table(), label) catch ParseError(error) {
    expect between(label, "J/K") fails :bad_from(e) and e == error
    expect between("J/K", label) fails :bad_to(e) and e == error
    return
  }

  expect false
}

test "a scale or an exponent that's too large is refused" {
  (from, to) = each(
    ("km^999999999", "m^999999999"),
    ("h^999999999", "s^999999999"),
    ("L^4000000000000000000", "m"),
    ("%^9000000000000000000", "%^-9000000000000000000"),
    ("km^6000 min^2000", "m^6000 s^2000"),
    ("%^20000", "(cm/m)^20000"),
  )

  expect between(from, to) fails :too_large
  expect between(to, from) fails :too_large
}

test "what two labels share cancels, however large it is" {
  expect scale("°C (km/m)^999999999", "K (km/m)^999999999") == "1"
  expect scale("km^999999999", "km^999999999") == "1"
  expect scale("ft^999999999 h", "ft^999999999 min") == "60"
  expect scale("°C (km/m)^999999999", "°C (km/m)^999999999") == "1"
  expect scale("ml^999999999", "mL^999999999") == "1"
  expect scale("h^-9223372036854775808", "h^-9223372036854775808") == "1"
}

test "a unit can be too large to convert to base units, and still convert to its neighbor" {
  converter = lab_with([define("x", "1e19000", "y"), define("y", "1e19000", "m")])
  expect converter.conversion("x", "m") fails :too_large
  expect "{converter.conversion("x", "y").apply("1e-19000")}" == "1"
}
