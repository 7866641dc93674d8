// Where a unit's offset counts, and where the unit is a step.

import unitsym { Converter, Prefix, Table, Unit, parse }
import ./lab { between, define, lab_table, lab_with }

fn scale_and_offset(from: Str, to: Str) -> Text {
  conversion = between(from, to)
  "{conversion.scale} {conversion.offset}"
}

test scale_and_offset {
  "°F", "°C"              => "5/9 -160/9"
  "degF", "°C"            => "5/9 -160/9"
  "°F", "K"               => "5/9 45967/180"
  "m°C", "K"              => "1/1000 5463/20"
  "K", "m°C"              => "1000 -273150"
  "m°C", "k°F"            => "9/5000000 4/125"
  "degC", "K"             => "1 5463/20"
  "°C", "°C m/m"          => "1 5463/20"
  "°C m/m", "°C"          => "1 -5463/20"
  "°C", "K %"             => "100 27315"
  "°F²", "K²"             => "25/81 0"
  "1/°C", "1/K"           => "1 0"
  "J/(g °F)", "J/(kg K)"  => "1800 0"
  "°C/min", "K/h"         => "60 0"
  "°C/(g/kg)", "K/(g/kg)" => "1 0"
  "°C %", "K"             => "1/100 0"
  "°C °F/degF", "K"       => "1 0"
}

fn converted(cell: Str, from: Str, to: Str) -> Text { "{between(from, to).apply(cell)}" }

test converted {
  "-0.054", "°C/(g/kg)", "K/(g/kg)" => "-27/500"
  "5", "°C m/km", "°F m/km"         => "9"
  "10", "°C d/d", "K"               => "10"
  "240", "°C h/d", "K"              => "10"
  "1000", "m°C", "K"                => "5483/20"
  "212", "degF", "°C"               => "100"
  "100000", "m°C", "k°F"            => "53/250"
}

test "a temperature is converted with its offset" {
  to_celsius = between("°F", "°C")
  expect ["98.6", "-40", "32"].map(cell => "{to_celsius.apply(cell)}") == ["37", "-40", "0"]
  expect to_celsius.apply("32").to_float() == 0.0
}

test "a difference of temperatures uses the scale alone" {
  to_celsius = between("°F", "°C")
  expect "{to_celsius.without_offset().apply("9")} {to_celsius.apply("9")}" == "5 -115/9"
}

test "one symbol whose exponent comes to 1 has its offset" {
  label = each("°C", "(°C)", "°C^1", "°C1", "(1/°C)^-1", "1 °C", "°C/1")
  expect scale_and_offset(label, "K") == "1 5463/20"
}

test "a second symbol makes a unit a step, even if it leaves the same product" {
  label = each("°C m/m", "°C²/°C", "°C m⁰")
  expect scale_and_offset(label, "K") == "1 0"
  expect parse(lab_table(), label) == parse(lab_table(), "°C")
}

test "a whole heading is a product, so its temperature is a step" {
  expect "{parse(lab_table(), "T (°F)")}" == "T·°F"
  expect scale_and_offset("T (°F)", "T (°C)") == "5/9 0"
  expect converted("212", "T (°F)", "T (°C)") == "1060/9"
}

test "a definition's text has an offset just where a label would" {
  (text, zero) = each(("k°C", "45463/20"), ("k°C m/m", "2000"))
  converter = lab_with([define("x", "2", text, "1"), define("y", "1", "°C min/s")])
  expect "{converter.conversion("x", "K").apply("0")}" == zero
  expect "{converter.conversion("y", "K").apply("1")}" == "60"
}

test "a slope has no offset in a definition's text" {
  conversion = lab_with([define("x", "1", "°C g/kg")]).conversion("x", "K")
  expect "{conversion.scale} {conversion.offset}" == "1/1000 0"
}

test "an offset that's too large is refused, even if the scale is 1" {
  table = Table.new(["K", "°C"].map(symbol => Unit { symbol, accepts: :any_prefix }), [
    Prefix { symbol: "H", exponent: 999_999_999 },
  ])

  converter = Converter.new(table, [define("°C", "1", "K", "273.15")])
  expect converter.conversion("H°C", "HK") fails :too_large
  expect converter.conversion("HK", "H°C") fails :too_large
  expect converter.conversion("H°C", "H°C").offset.is_zero()
}
