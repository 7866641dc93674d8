// How symbols and parentheses multiply, and the one form that their product has.

import unitsym { Factor, ParseError, Power, Prefix, Product, Table, Unit, parse }
import ./helpers { outcome, parsed, sample_table, terms_of }

test terms_of {
  "kg"                => "k+g:1"
  "kW h"              => "k+W:1 h:1"
  "ms m s"            => "m+s:1 m:1 s:1"
  " kg · m\u{a0}s⁻² " => "k+g:1 m:1 s:-2"
  "m⋅m∙m×m*m"         => "m:1 m:1 m:1 m:1 m:1"
  "1"                 => ""
  "% °C mmH2O"        => "%:1 °C:1 mmH2O:1"
}

test outcome {
  "m"          => "m"
  "kW h"       => "10³ W·h"
  "s⁻² m kg"   => "10³ g·m·s⁻²"
  "m cm mm"    => "10⁻⁵ m³"
  "km ms"      => "m·s"
  "ms⁻¹"       => "10³ s⁻¹"
  "m s⁻¹"      => "m·s⁻¹"
  "mg kg⁻¹"    => "10⁻⁶"
  "km⁰"        => "1"
  "KiB kB⁻¹ s" => "2⁷·5⁻³ s"
  "min²"       => "min²"
  ""           => "at byte 0: expected a unit"
  "m·"         => "at byte 3: expected a unit"
  "m××2"       => "at byte 3: expected a unit"
}

test "any white space multiplies, and may stand around a sign" {
  space = each("\t", "\r\n", "\u{85}", "\u{a0}", "\u{2009}", "\u{202f}", "\u{3000}")
  expect terms_of("kW{space}h") == "k+W:1 h:1"
  expect terms_of("_J_/_(_mol_·_K_)_".replace("_", space)) == "J:1 mol:-1 K:-1"
}

test "a square kilometer has a factor of exactly one million" {
  area = parse(sample_table(), "km²")
  expect area.units.list == [Power<Text> { base: "m", exponent: 2 }]
  expect area.factor.power_of_ten() == 6 and "{area.factor.fraction()}" == "1000000"
}

test "an exponent on parentheses applies to everything inside" {
  expect terms_of("(km s⁻¹)² g") == "k+m:2 s:-2 g:1"
  expect terms_of("( (m²)³ (s)⁻¹ )^-2K") == "m:-12 s:2 K:1"
  expect parsed("(km)²") == "10⁶ m²" and parsed("((km))⁰ (1)") == "1"
}

test "parentheses have to match, and to hold something" {
  expect outcome("m (s (g)") == "at byte 2: this parenthesis has no partner"
  expect outcome("(m s))") == "at byte 5: this parenthesis has no partner"
  expect outcome("m ()") == "at byte 3: expected a unit"
}

test "a parenthesis that touches its neighbor isn't a multiplication" {
  (text, at) = each(("Pa(g)", 2), ("(m)L", 3), ("(m)(s)", 3), ("m³(s)", 3))
  expect parsed(text) fails ParseError { at, problem: :expected_operator }
}

test "parentheses can nest to any depth" {
  depth = 100_001
  expect parsed("{"(".repeat(depth)}km{")⁻¹".repeat(depth)}") == "10⁻³ m⁻¹"
}

test "one product is one value, however it's written" {
  text = each("m·kg·s⁻²", "km g/s^2", "(kg/s) (m/s)", "1/(s²/(kg m))", "kg m K/(K s s)", "g mm/ms²")
  expect parse(sample_table(), text) == parse(sample_table(), "kg·m/s²")
}

test "a product's units read back as themselves" {
  product = parse(sample_table(), each("mL/min", "kPa/(µin °C)¹²", "mg/kg", "m in"))
  again = parse(sample_table(), "{product.units}")
  expect again == Product { factor: Factor.one(), units: product.units }
}

test "a product can be a Map's key" {
  table = Table.new(["m", "s", "B"].map(symbol => Unit { symbol, accepts: :any_prefix }), [
    Prefix { symbol: "k", exponent: 3 },
    Prefix { symbol: "K", exponent: 1, base: 1000 },
    Prefix { symbol: "m", exponent: -3 },
    Prefix { symbol: "Ki", exponent: 10, base: 2 },
  ])

  var columns = Map<Product, List<Text>>()
  for label in ["m/s", "kB", "km/s", "s⁻¹ m", "KiB", "m/ms", "KB", "mm B/(B ms)", "1", "s/s"] {
    columns.get_or_insert(parse(table, label), []).push(label)
  }

  expect columns.values().map(labels => labels.join(", "))
    == ["m/s, s⁻¹ m, mm B/(B ms)", "kB, KB", "km/s, m/ms", "KiB", "1, s/s"]
  expect columns.has(parse(table, "B¹ km/m"))
  expect not columns.has(parse(table, "s/m"))
}
