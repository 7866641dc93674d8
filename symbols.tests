import ./sample { sample_table }

fn resolved(symbol: Str) -> Text { "{sample_table().resolve(symbol)}" }

test resolved {
  "m"     => "m"
  "mm"    => "m+m"
  "Mm"    => "M+m"
  "mmol"  => "m+mol"
  "daL"   => "da+L"
  "µΩ"    => "µ+Ω"
  "KiB"   => "Ki+B"
  "µin"   => "µ+in"
  "mmH2O" => "mmH2O"
}

test "a whole unit beats a prefix reading" {
  expect sample_table().accepts("in", "m") and sample_table().accepts("a", "P")
  expect resolved("min") == "min" and resolved("Pa") == "Pa"
}

test "case is never ignored" {
  symbol = each("Kg", "KG", "kG", "ml", "MIN", "pa", "kib")
  expect resolved(symbol) fails SymbolError.unknown(symbol)
}

test "a prefix is single, and is on a unit that accepts it" {
  symbol = each("", "k", "kkg", "mµm", "kmin", "kh", "mB", "kin")
  expect resolved(symbol) fails SymbolError.unknown(symbol)
}

test "a symbol that splits in two ways is refused with both" {
  expect resolved("dam") fails SymbolError.ambiguous("dam", [
    Reading { prefix: "da", unit: "m" },
    Reading { prefix: "d", unit: "am" },
  ])
}

fn listed_points(symbol: Str) -> Text? { code_points(symbol).map(points => "{points}") }

test listed_points {
  ""                                   => none
  "k\u{0}g\u{7f}"                      => none
  "\u{80}"                             => "U+0080"
  "\u{200b}\u{b5}\u{200b}\u{b5}\u{e9}" => "U+200B, U+00B5, U+00E9"
  "\u{1d465}m\u{10ffff}"               => "U+1D465, U+10FFFF"
}

test "the message for a symbol that splits in two ways has no code points" {
  readings: List<Reading> = [
    Reading { prefix: "µ", unit: "am" },
    Reading { prefix: "µa", unit: "m" },
  ]
  expect "{SymbolError.ambiguous("µam", readings)}" == `the symbol "µam" could be "µ+am or µa+m"`
}

test "a table can't have a symbol that text would read differently" {
  symbol = each("", "fl oz", "fl\u{a0}oz", "m/s", "N·m", "m²", "dB(A)", "m^2")
  expect Table.new([Unit { symbol }], []) fails :unwritable_symbol(symbol)
  expect Table.new([], [Prefix { symbol, exponent: 1 }]) fails :unwritable_symbol(symbol)
  expect Table.new([Unit { symbol: "1" }], []) fails :unwritable_symbol("1")
}

test "a table can't list a symbol twice, or accept a prefix that it lacks" {
  gram = Unit { symbol: "g", accepts: :only(["k"]) }
  kilo = Prefix { symbol: "k", exponent: 3 }
  expect Table.new([gram], [kilo]) succeeds
  expect Table.new([gram, gram], [kilo]) fails :duplicate_unit("g")
  expect Table.new([gram], [kilo, kilo]) fails :duplicate_prefix("k")
  expect Table.new([gram], []) fails :unknown_prefix("g", "k")
}

test "a refused table names the prefix that it lacks, and not one that it has" {
  gram = Unit { symbol: "g", accepts: :only(["k", "K", "m"]) }
  prefixes = ["k", "m"].map(symbol => Prefix { symbol, exponent: 1 })
  expect Table.new([Unit { symbol: "s" }, gram], prefixes) fails :unknown_prefix("g", "K")
}

fn message(error: TableError) -> Text { "{error}" }

test message {
  :unwritable_symbol("fl oz") => `unit text can't have the symbol "fl oz"`
  :duplicate_unit("g")        => "the unit g is listed twice"
  :duplicate_prefix("k")      => "the prefix k is listed twice"
  :unknown_prefix("g", "k")   => "the unit g accepts k, which isn't a prefix"
}

test "collisions are listed in order, with their outcomes" {
  expect sample_table().collisions().map(collision => "{collision}") == [
    "Pa is the whole unit: Pa or P+a",
    "dam is refused: da+m or d+am",
    "min is the whole unit: min or m+in",
  ]

  expect Table.new([], []).collisions().is_empty()
}

// With so few spellings, most tables have collisions.
type Spelling = a | b | aa | ab | ba | aab | aba | a2 | ba2

test "a table agrees with a list of all its spellings" (entries: List<(Spelling, List<Spelling>)>) {
  var accepted = Map<Text, Set<Text>>()
  for (unit, chosen) in entries {
    accepted[unit.name] = Set.of(chosen.map(each => "{each.name}"))
  }

  units = accepted.map((symbol, chosen) => Unit { symbol, accepts: :only(chosen.keys()) })
  symbols = Table.new(units, Spelling.all.map(each => Prefix { symbol: each.name, exponent: 1 }))

  var model = Map<Text, Set<Reading>>()
  for unit, chosen in accepted {
    model.get_or_insert(unit, Set()).add(Reading { prefix: none, unit })
    for prefix in chosen {
      model.get_or_insert(prefix + unit, Set()).add(Reading { prefix, unit })
    }
  }

  // The only number that a spelling can end in is 2.
  for stem, readings in copy model {
    if not stem.ends_with("2") and edit model.get(stem + "2") is some(others) {
      others.add_all(readings)
    }
  }

  collisions = symbols.collisions()
  expect collisions.map(each => each.symbol) == model.keys().filter(s => model[s].size > 1).sorted()
  for collision in collisions {
    expect Set.of(collision.readings) == model[collision.symbol]
    expect collision.readings.size == model[collision.symbol].size
    if collision.winner() is some(winner) {
      expect symbols.resolve(collision.symbol) == winner and collision.readings[0] == winner
    } else {
      expect symbols.resolve(collision.symbol) fails :ambiguous(
        collision.symbol, collision.readings,
      )
    }
  }
}
