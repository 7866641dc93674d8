// Reads plain exponents, as in `m2` and `s-1`.

import unitsym {
  Converter, DivisionReadings, ParseError, Prefix, Problem, Reading, Table, Term, Unit, parse,
  terms,
}
import ./lab { define }

// Every unit accepts every prefix.
fn table_with(extra: [Text]) -> Table {
  symbols: List<Text> = ["m", "g", "s", "h", "W", "K", "L", "am"]
  Table.new((symbols + extra).map(symbol => Unit { symbol, accepts: :any_prefix }), [
    Prefix { symbol: "k", exponent: 3 },
    Prefix { symbol: "da", exponent: 1 },
    Prefix { symbol: "d", exponent: -1 },
    Prefix { symbol: "c", exponent: -2 },
  ])
}

fn parsed(text: Str) -> Text { "{parse(table_with([]), text)}" }

test parsed {
  "W/m2"                  => "W·m⁻²"
  "kg m-2 s-1"            => "10³ g·m⁻²·s⁻¹"
  "kg·m−2·s−1"            => "10³ g·m⁻²·s⁻¹"
  "W/(m2 K)"              => "K⁻¹·W·m⁻²"
  "km2"                   => "10⁶ m²"
  "cm-3"                  => "10⁶ m⁻³"
  "m12"                   => "m¹²"
  "m+2"                   => "m²"
  "m1"                    => "m"
  "km0"                   => "1"
  "s-002"                 => "s⁻²"
  "(m s-1)²"              => "m²·s⁻²"
  "m²s-2"                 => "m²·s⁻²"
  "s-9223372036854775808" => "s⁻⁹²²³³⁷²⁰³⁶⁸⁵⁴⁷⁷⁵⁸⁰⁸"
}

test "a plain exponent gives the product that a superscript does" {
  table = table_with([])
  expect parse(table, "W/m2") == parse(table, "W/m²")
  expect "{parse(table, "km2").factor.fraction()}" == "1000000"
}

test "a term's symbol is without its plain exponent" {
  expect terms(table_with([]), "g cm-3") == [
    Term { at: 0, symbol: "g", reading: Reading { prefix: none, unit: "g" }, exponent: 1 },
    Term { at: 2, symbol: "cm", reading: Reading { prefix: "c", unit: "m" }, exponent: -3 },
  ]
}

fn raised(number: Int) -> Text {
  var written = ""
  for c in "{number}".chars {
    written.push_char("⁻⁰¹²³⁴⁵⁶⁷⁸⁹".char_list()[(c.to_digit(10) else -1) + 1])
  }

  written
}

fn outcome(text: Str) -> Text {
  parsed(text) catch e { "{e}" }
}

fn expect_same_as_superscript(exponent: Int) {
  lowest = Int.min_value()
  for text in ["m_", "km_", "1/s_", "(km_/ds)² K", "(1/m_)⁰", "(1/m_)^{lowest}", "dam_", "x m_"] {
    expect outcome(text.replace("_", "{exponent}")) == outcome(text.replace("_", raised(exponent)))
  }
}

test "a plain exponent is read or refused just as its superscript is" (exponent: Int) {
  expect_same_as_superscript(exponent)
}

test "a plain exponent is like its superscript at the limits too" {
  expect_same_as_superscript(each(Int.min_value(), -Int.max_value(), -1, 0, 1, Int.max_value()))
}

test "the readings of an unclear slash keep a plain exponent as it was spelled" {
  (text, narrow, wide) =
    each(("W/m2 K", "(W/m2) K", "W/(m2 K)"), ("g/m−02/s+1", "(g/m−02)/s+1", "g/(m−02/s+1)"))

  problem = Problem.ambiguous_division(DivisionReadings { narrow, wide })
  expect parsed(text) fails ParseError { at: 2, problem }
}

test "what comes before the number is refused if it splits in two ways" {
  problem = Problem.symbol(:ambiguous("dam", [
    Reading { prefix: "da", unit: "m" },
    Reading { prefix: "d", unit: "am" },
  ]))

  expect parsed("dam2") fails ParseError { at: 0, problem }
}

test "a number that isn't a symbol's only exponent is left in an unknown symbol" {
  (text, at, symbol) = each(
    ("xyz2", 0, "xyz2"),
    ("xyz99999999999999999999", 0, "xyz99999999999999999999"),
    ("m 2", 2, "2"),
    ("m2s", 0, "m2s"),
    ("m2.5", 0, "m2.5"),
    ("m-", 0, "m-"),
    ("m--2", 0, "m--2"),
    ("m\u{ff12}", 0, "m\u{ff12}"),
    ("10", 0, "10"),
    ("10 m", 0, "10"),
    ("1-1", 0, "1-1"),
    ("m2^3", 0, "m2"),
    ("m2^1", 0, "m2"),
    ("m2²", 0, "m2"),
    ("m2-1", 0, "m2-1"),
    ("m^2-1", 3, "-1"),
  )

  expect parsed(text) fails ParseError { at, problem: :symbol(:unknown(symbol)) }
}

test outcome {
  "(m/s)2"                   => "at byte 5: expected a space, · or /"
  "s9223372036854775808"     => "at byte 1: an exponent doesn't fit in 64 bits"
  "x·ks−9223372036854775809" => "at byte 5: an exponent doesn't fit in 64 bits"
  "s9223372036854775808 (m"  => "at byte 21: this parenthesis has no partner"
}

test "a number that the table has in a unit is no exponent" {
  (text, product) = each(
    ("m2", "m2"),
    ("s-1", "s-1"),
    ("m2²", "m2²"),
    ("m2-1", "m2⁻¹"),
    ("m3", "m³"),
    ("m22", "m²²"),
    ("kCO2", "10³ CO2"),
    ("kCO2+2", "10⁶ CO2²"),
    ("g99999999999999999999", "g99999999999999999999"),
  )

  table = table_with(["m2", "s-1", "CO2", "g99999999999999999999"])
  expect "{parse(table, text)}" == product
  expect parse(table, "CO22") fails ParseError { at: 0, problem: :symbol(:unknown("CO22")) }
}

test "a symbol that could be a prefix on a unit, or have a plain exponent, is refused with both" {
  table = table_with(["m2"])
  problem = Problem.symbol(:ambiguous("km2", [
    Reading { prefix: "k", unit: "m2" },
    Reading { prefix: "k", unit: "m" },
  ]))

  expect parse(table, each("W/km2", "W/km2²", "W/km2-1")) fails ParseError { at: 2, problem }
  expect "{problem}" == `the symbol km2 could be "k+m2 or k+m^2"`
  expect "{parse(table_with(["m2", "km2"]), "km2")}" == "km2"
}

test "a unit that could be another with a plain exponent is a collision" {
  units: List<Unit> = [
    Unit { symbol: "m", accepts: :any_prefix },
    Unit { symbol: "m2", accepts: :any_prefix },
    Unit { symbol: "min" },
    Unit { symbol: "in−1", accepts: :any_prefix },
    Unit { symbol: "CO2", accepts: :any_prefix },
  ]

  table = Table.new(units, [Prefix { symbol: "m", exponent: -3 }])
  expect table.collisions().map(collision => "{collision}") == [
    "m2 is the whole unit: m2 or m^2",
    "min−1 is refused: m+in−1 or min^−1",
    "mm2 is refused: m+m2 or m+m^2",
  ]
}

test "resolve takes no exponent off a symbol" {
  expect table_with([]).resolve("m2") fails :unknown("m2")
}

test "labels and definitions can have plain exponents" {
  converter = Converter.new(table_with([]), [define("L", "1", "dm3"), define("h", "3600", "s")])
  conversion = converter.conversion("m3/h", "L s-1")
  expect "{conversion.scale}" == "5/18" and "{conversion.apply("36")}" == "10"
}
