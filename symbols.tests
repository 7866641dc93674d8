import ./sample { sample_table }

fn resolved(symbol: Str) -> Text { "{sample_table().resolve(symbol)}" }

test resolved {
  "m"     => "m"
  "mm"    => "m+m"
  "Mm"    => "M+m"
  "mmol"  => "m+mol"
  "daL"   => "da+L"
  "µΩ"    => "µ+Ω"
  "KiB"   => "Ki+B"
  "µin"   => "µ+in"
  "mmH2O" => "mmH2O"
}

test "a whole unit beats a prefix reading" {
  expect sample_table().accepts("in", "m") and sample_table().accepts("a", "P")
  expect resolved("min") == "min" and resolved("Pa") == "Pa"
}

test "case is never ignored" {
  symbol = each("Kg", "KG", "kG", "ml", "MIN", "pa", "kib")
  expect resolved(symbol) fails SymbolError.unknown(symbol)
}

test "a prefix is single, and is on a unit that accepts it" {
  symbol = each("", "k", "kkg", "mµm", "kmin", "kh", "mB", "kin")
  expect resolved(symbol) fails SymbolError.unknown(symbol)
}

test "a symbol that splits in two ways is refused with both" {
  expect resolved("dam") fails SymbolError.ambiguous("dam", [
    Reading { prefix: "da", unit: "m" },
    Reading { prefix: "d", unit: "am" },
  ])
}

test "a table can't have a symbol that text would read differently" {
  symbol = each("", "fl oz", "fl\u{a0}oz", "m/s", "N·m", "m²", "dB(A)", "m^2")
  expect Table.new([Unit { symbol }], []) fails :unwritable_symbol(symbol)
  expect Table.new([], [Prefix { symbol, exponent: 1 }]) fails :unwritable_symbol(symbol)
  expect Table.new([Unit { symbol: "1" }], []) fails :unwritable_symbol("1")
}

test "a table can't list a symbol twice, or accept a prefix that it lacks" {
  gram = Unit { symbol: "g", accepts: :only(["k"]) }
  kilo = Prefix { symbol: "k", exponent: 3 }
  expect Table.new([gram], [kilo]) succeeds
  expect Table.new([gram, gram], [kilo]) fails :duplicate_unit("g")
  expect Table.new([gram], [kilo, kilo]) fails :duplicate_prefix("k")
  expect Table.new([gram], []) fails :unknown_prefix("g", "k")
}

fn message(error: TableError) -> Text { "{error}" }

test message {
  :unwritable_symbol("fl oz") => `unit text can't have the symbol "fl oz"`
  :duplicate_unit("g")        => "the unit g is listed twice"
  :duplicate_prefix("k")      => "the prefix k is listed twice"
  :unknown_prefix("g", "k")   => "the unit g accepts k, which isn't a prefix"
}
