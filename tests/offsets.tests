// Where a unit's offset counts, and where the unit is a step.

import unitsym { parse }
import ./ocean { ocean_converter, ocean_table }

fn converted(cell: Str, from: Str, to: Str) -> Text {
  "{ocean_converter().conversion(from, to).apply(cell)}"
}

test converted {
  "-0.054", "°C/(g/kg)", "K/(g/kg)" => "-27/500"
  "5", "°C m/km", "°F m/km"         => "9"
  "10", "°C d/d", "K"               => "10"
  "240", "°C h/d", "K"              => "10"
  "1000", "m°C", "K"                => "5483/20"
  "212", "degF", "°C"               => "100"
}

fn scale_and_offset(from: Str, to: Str) -> Text {
  conversion = ocean_converter().conversion(from, to)
  "{conversion.scale} {conversion.offset}"
}

test "a slope has no offset, in a label or in a definition's text" {
  expect scale_and_offset("°C/(g/kg)", "K/(g/kg)") == "1 0"
  expect scale_and_offset("X", "K") == "1/1000 0"
}

test "one symbol whose exponent comes to 1 has its offset" {
  label = each("°C", "(°C)", "°C^1", "°C1", "(1/°C)^-1", "1 °C", "°C/1")
  expect scale_and_offset(label, "K") == "1 5463/20"
}

test "a second symbol makes a unit a step, even if it leaves the same product" {
  label = each("°C m/m", "°C²/°C", "°C m⁰")
  expect scale_and_offset(label, "K") == "1 0"
  expect parse(ocean_table(), label) == parse(ocean_table(), "°C")
}

test "a whole heading is a product, so its temperature is a step" {
  expect "{parse(ocean_table(), "T (°F)")}" == "T·°F"
  expect scale_and_offset("T (°F)", "T (°C)") == "5/9 0"
  expect converted("212", "T (°F)", "T (°C)") == "1060/9"
}
