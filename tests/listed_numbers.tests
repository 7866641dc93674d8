// Tells a plain exponent from the number in a listed unit, where a prefix comes before them.

import unitsym { ParseError, Prefix, Problem, Reading, Table, Unit, parse }
import ./ocean { ocean_table, table_where }

test "a prefix that a listed unit doesn't accept leaves an unknown symbol, number and all" {
  problem = Problem.symbol(:unknown("kCO2"))
  expect parse(ocean_table(), "kCO2") fails ParseError { at: 0, problem }
  expect parse(ocean_table(), "g/kCO2") fails ParseError { at: 2, problem }
}

fn parsed(text: Str) -> Text { "{parse(ocean_table(), text)}" }

test parsed {
  "CO2"   => "CO2"
  "kCO²"  => "10⁶ CO²"
  "kCO^2" => "10⁶ CO²"
  "kCO+2" => "10⁶ CO²"
  "kCO02" => "10⁶ CO²"
  "kCO3"  => "10⁹ CO³"
  "min2"  => "min²"
  "km2"   => "10⁶ m²"
}

test "a symbol that's unknown is no collision" {
  expect ocean_table().collisions().map(collision => collision.symbol) == ["CO2"]
}

test "km2 is unknown beside an m2 that accepts no prefix" {
  table = table_where(prefixed: ["m"], bare: ["m2"])
  expect parse(table, "km2") fails ParseError { at: 0, problem: :symbol(:unknown("km2")) }
  expect "{parse(table, "km²")}" == "10⁶ m²"
}

test "km2 is refused with both readings if m and m2 each accept the prefix" {
  problem = Problem.symbol(:ambiguous("km2", [
    Reading { prefix: "k", unit: "m2" },
    Reading { prefix: "k", unit: "m" },
  ]))

  expect parse(table_where(prefixed: ["m", "m2"], bare: []), "km2") fails ParseError {
    at: 0,
    problem,
  }
}

test "a prefix that only the listed unit accepts is on that unit" {
  expect "{parse(table_where(prefixed: ["CO2"], bare: ["CO"]), "kCO2")}" == "10³ CO2"
}

test "a listed m2 takes its prefix unsquared" {
  expect "{parse(table_where(prefixed: ["m2"], bare: []), "km2")}" == "10³ m2"
}

test "a whole unit takes a plain exponent, even if it's spelled like a prefix on another" {
  expect "{parse(table_where(prefixed: ["in"], bare: ["min", "in2"]), "min2")}" == "min²"
}

type Listing = missing | bare | prefixed

const symbols: List<Text> = ["s", "ks", "s2", "ks2", "s22", "s-2", "s+2", "s02"]

fn outcome(table: Table, text: Str) -> Text {
  "{parse(table, text)}" catch e { "{e}" }
}

test "a prefix takes a plain exponent just where no unit is spelled so" (listings: [Listing; 8]) {
  var prefixed = List<Text>(), bare = List<Text>()
  for index, listing in listings {
    if listing is :prefixed { prefixed.push(symbols[index]) }
    if listing is :bare { bare.push(symbols[index]) }
  }

  table = table_where(prefixed, bare)
  for number in ["2", "22", "-2", "−2", "+2", "02"] {
    text = "ks{number}"
    if table.has_unit(text) or prefixed.has("s{number}") { continue }  // It has its own reading.

    if table.has_unit("ks") or (prefixed.has("s") and not bare.has("s{number}")) {
      expect outcome(table, text) == "{parse(table, "ks^{number}")}"
    } else {
      expect parse(table, text) fails ParseError { at: 0, problem: :symbol(:unknown(text)) }
    }
  }
}

test "a listed number doesn't settle which of two splits is meant" {
  units = ["m", "am"].map(symbol => Unit { symbol, accepts: :any_prefix })
  prefixes: List<Prefix> = [
    Prefix { symbol: "da", exponent: 1 },
    Prefix { symbol: "d", exponent: -1 },
  ]
  with_bare = Table.new(units + [Unit { symbol: each("m2", "am2") }], prefixes)
  expect outcome(with_bare, "dam2") == `at byte 0: the symbol dam could be "da+m or d+am"`

  with_both = Table.new(units + [Unit { symbol: "m2" }, Unit { symbol: "am2" }], prefixes)
  expect parse(with_both, "dam2") fails ParseError { at: 0, problem: :symbol(:unknown("dam2")) }

  with_rival = Table.new(
    units + [Unit { symbol: "m2" }, Unit { symbol: "am2", accepts: :any_prefix }],
    prefixes,
  )
  expect outcome(with_rival, "dam2")
    == `at byte 0: the symbol dam2 could be "d+am2 or da+m^2 or d+am^2"`
}
