// When the number at a symbol's end is its exponent, as in `m2` and `s-1`, and when the table says
// that it isn't.

import unitsym { Converter, ParseError, Problem, Reading, Term, parse, terms }
import ./helpers { outcome, parsed, sample_table, table_of }
import ./lab { define }

test outcome {
  "W/m2"       => "W·m⁻²"
  "kg m-2 s-1" => "10³ g·m⁻²·s⁻¹"
  "kg·m−2·s−1" => "10³ g·m⁻²·s⁻¹"
  "W/(m2 K)"   => "K⁻¹·W·m⁻²"
  "km2"        => "10⁶ m²"
  "cm-3"       => "10⁶ m⁻³"
  "N2"         => "N²"
  "ms-1"       => "10³ s⁻¹"
  "m12"        => "m¹²"
  "m+2"        => "m²"
  "m1"         => "m"
  "km0"        => "1"
  "s-002"      => "s⁻²"
  "(m s-1)²"   => "m²·s⁻²"
  "m²s-2"      => "m²·s⁻²"
  "(m/s)2"     => "at byte 5: expected a space, · or /"
}

test "a plain exponent gives the product that a superscript does" {
  table = sample_table()
  expect parse(table, "W/m2") == parse(table, "W/m²")
  expect "{parse(table, "km2").factor.fraction()}" == "1000000"
}

test "a term's symbol is without its plain exponent" {
  expect terms(sample_table(), "g cm-3") == [
    Term { at: 0, symbol: "g", reading: Reading { prefix: none, unit: "g" }, exponent: 1 },
    Term { at: 2, symbol: "cm", reading: Reading { prefix: "c", unit: "m" }, exponent: -3 },
  ]
}

fn raised(number: Int) -> Text {
  var written = ""
  for c in "{number}".chars {
    written.push_char("⁻⁰¹²³⁴⁵⁶⁷⁸⁹".char_list()[(c.to_digit(10) else -1) + 1])
  }

  written
}

fn expect_same_as_superscript(exponent: Int) {
  lowest = Int.min_value()
  for text in ["m_", "km_", "1/s_", "(km_/ds)² K", "(1/m_)⁰", "(1/m_)^{lowest}", "dam_", "x m_"] {
    expect outcome(text.replace("_", "{exponent}")) == outcome(text.replace("_", raised(exponent)))
  }
}

test "a plain exponent is read or refused just as its superscript is" (exponent: Int) {
  expect_same_as_superscript(exponent)
}

test "a plain exponent is like its superscript at the limits too" {
  expect_same_as_superscript(each(Int.min_value(), -Int.max_value(), -1, 0, 1, Int.max_value()))
}

test "a stem is refused if it splits in two ways" {
  problem = Problem.symbol(:ambiguous("dam", [
    Reading { prefix: "da", unit: "m" },
    Reading { prefix: "d", unit: "am" },
  ]))

  expect parsed("dam2") fails ParseError { at: 0, problem }
}

test "a number that isn't a symbol's only exponent is left in an unknown symbol" {
  (text, at, symbol) = each(
    ("xyz2", 0, "xyz2"),
    ("xyz99999999999999999999", 0, "xyz99999999999999999999"),
    ("m 2", 2, "2"),
    ("m2s", 0, "m2s"),
    ("m2.5", 0, "m2.5"),
    ("m-", 0, "m-"),
    ("m--2", 0, "m--2"),
    ("m\u{ff12}", 0, "m\u{ff12}"),
    ("10", 0, "10"),
    ("10 m", 0, "10"),
    ("1-1", 0, "1-1"),
    ("m2^3", 0, "m2"),
    ("m2^1", 0, "m2"),
    ("m2²", 0, "m2"),
    ("m2-1", 0, "m2-1"),
    ("m^2-1", 3, "-1"),
  )

  expect parsed(text) fails ParseError { at, problem: :symbol(:unknown(symbol)) }
}

test "resolve takes no exponent off a symbol" {
  expect sample_table().resolve("m2") fails :unknown("m2")
}

test "labels and definitions can have plain exponents" {
  converter = Converter.new(sample_table(), [define("L", "1", "dm3"), define("h", "3600", "s")])
  conversion = converter.conversion("m3/h", "L s-1")
  expect "{conversion.scale}" == "5/18" and "{conversion.apply("36")}" == "10"
}

test "a number that the table has in a unit is no exponent" {
  (text, product) = each(
    ("m2", "m2"),
    ("s-1", "s-1"),
    ("m2²", "m2²"),
    ("m2-1", "m2⁻¹"),
    ("m3", "m³"),
    ("m22", "m²²"),
    ("kCO2", "10³ CO2"),
    ("kCO2+2", "10⁶ CO2²"),
    ("g99999999999999999999", "g99999999999999999999"),
  )

  table = table_of(prefixed: ["m", "g", "s", "m2", "s-1", "CO2", "g99999999999999999999"])
  expect parsed(text, table) == product
  expect parse(table, "CO22") fails ParseError { at: 0, problem: :symbol(:unknown("CO22")) }
}

test "km2 is a power, a prefix on m2, a whole unit or unknown, as the table has it" {
  expect parsed("km2", table_of(prefixed: ["m"], bare: ["in2"])) == "10⁶ m²"
  expect parsed("km2", table_of(prefixed: ["m2"])) == "10³ m2"
  expect parsed("km2", table_of(prefixed: ["m", "m2", "km2"])) == "km2"

  with_bare_m2 = table_of(prefixed: ["m"], bare: ["m2"])
  expect parsed("km2", with_bare_m2) fails ParseError { at: 0, problem: :symbol(:unknown("km2")) }
  expect parsed("km²", with_bare_m2) == "10⁶ m²"
}

test "km2 is refused with both readings if m and m2 each accept the prefix" {
  (text, at) = each(("km2", 0), ("W/km2", 2), ("W/km2²", 2), ("W/km2-1", 2))
  problem = Problem.symbol(:ambiguous("km2", [
    Reading { prefix: "k", unit: "m2" },
    Reading { prefix: "k", unit: "m" },
  ]))

  expect parsed(text, table_of(prefixed: ["W", "m", "m2"])) fails ParseError { at, problem }
  expect "{problem}" == `the symbol km2 could be "k+m2 or k+m^2"`
}

test "a prefix that a listed unit doesn't accept leaves an unknown symbol, number and all" {
  (text, at) = each(("kCO2", 0), ("g/kCO2", 2))
  table = table_of(prefixed: ["g", "CO"], bare: ["CO2"])
  expect parsed(text, table) fails ParseError { at, problem: :symbol(:unknown("kCO2")) }
}

fn beside_listed_co2(text: Str) -> Text { parsed(text, table_of(prefixed: ["CO"], bare: ["CO2"])) }

test beside_listed_co2 {
  "CO2"   => "CO2"
  "kCO²"  => "10⁶ CO²"
  "kCO^2" => "10⁶ CO²"
  "kCO+2" => "10⁶ CO²"
  "kCO02" => "10⁶ CO²"
  "kCO3"  => "10⁹ CO³"
}

test "a prefix that only the listed unit accepts is on that unit" {
  expect parsed("kCO2", table_of(prefixed: ["CO2"], bare: ["CO"])) == "10³ CO2"
}

test "a whole unit takes a plain exponent, even if it's spelled like a prefix on another" {
  table = table_of(prefixed: each(["m"], ["in"]), bare: ["min", "in2"])
  expect parsed("min2", table) == "min²"
}

type Listing = missing | bare | prefixed

const symbols: List<Text> = ["s", "ks", "s2", "ks2", "s22", "s-2", "s+2", "s02"]

test "a prefix takes a plain exponent just where no unit is spelled so" (listings: [Listing; 8]) {
  var prefixed = List<Text>(), bare = List<Text>()
  for index, listing in listings {
    if listing is :prefixed { prefixed.push(symbols[index]) }
    if listing is :bare { bare.push(symbols[index]) }
  }

  table = table_of(prefixed, bare)
  for number in ["2", "22", "-2", "−2", "+2", "02"] {
    text = "ks{number}"
    if table.has_unit(text) or prefixed.has("s{number}") { continue }  // It has its own reading.

    if table.has_unit("ks") or (prefixed.has("s") and not bare.has("s{number}")) {
      expect outcome(text, table) == parsed("ks^{number}", table)
    } else {
      expect parse(table, text) fails ParseError { at: 0, problem: :symbol(:unknown(text)) }
    }
  }
}

test "a listed number doesn't settle which of two splits is meant" {
  prefixes: List<Text> = ["da", "d"]
  with_bare = table_of(prefixed: ["m", "am"], bare: [each("m2", "am2")], prefixes: prefixes)
  expect outcome("dam2", with_bare) == `at byte 0: the symbol dam could be "da+m or d+am"`

  with_both = table_of(prefixed: ["m", "am"], bare: ["m2", "am2"], prefixes: prefixes)
  expect parsed("dam2", with_both) fails ParseError { at: 0, problem: :symbol(:unknown("dam2")) }

  with_rival = table_of(prefixed: ["m", "am", "am2"], bare: ["m2"], prefixes: prefixes)
  expect outcome("dam2", with_rival)
    == `at byte 0: the symbol dam2 could be "d+am2 or da+m^2 or d+am^2"`
}
