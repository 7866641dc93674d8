// Which tables are refused, and why.

import unitsym { Prefix, Table, TableError, Unit }

test "a table can't have a symbol that text would read differently" {
  symbol = each("", "fl oz", "fl\u{a0}oz", "m/s", "N·m", "m²", "dB(A)", "m^2")
  expect Table.new([Unit { symbol }], []) fails :unwritable_symbol(symbol)
  expect Table.new([], [Prefix { symbol, exponent: 1 }]) fails :unwritable_symbol(symbol)
  expect Table.new([Unit { symbol: "1" }], []) fails :unwritable_symbol("1")
}

test "a table can't list a symbol twice, or accept a prefix that it lacks" {
  gram = Unit { symbol: "g", accepts: :only(["k"]) }
  kilo = Prefix { symbol: "k", exponent: 3 }
  expect Table.new([gram], [kilo]) succeeds
  expect Table.new([gram, gram], [kilo]) fails :duplicate_unit("g")
  expect Table.new([gram], [kilo, kilo]) fails :duplicate_prefix("k")
  expect Table.new([gram], []) fails :unknown_prefix("g", "k")
}

test "a refused table names the prefix that it lacks, and not one that it has" {
  gram = Unit { symbol: "g", accepts: :only(["k", "K", "m"]) }
  prefixes = ["k", "m"].map(symbol => Prefix { symbol, exponent: 1 })
  expect Table.new([Unit { symbol: "s" }, gram], prefixes) fails :unknown_prefix("g", "K")
}

fn message(error: TableError) -> Text { "{error}" }

test message {
  :unwritable_symbol("fl oz") => `unit text can't have the symbol "fl oz"`
  :duplicate_unit("g")        => "the unit g is listed twice"
  :duplicate_prefix("k")      => "the prefix k is listed twice"
  :unknown_prefix("g", "k")   => "the unit g accepts k, which isn't a prefix"
}
