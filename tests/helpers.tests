// The tables that the tests share, and what a text comes to under one.

import unitsym { Prefix, Table, Unit, parse, terms }

const known_prefixes: List<Prefix> = [
  Prefix { symbol: "P", exponent: 15 },
  Prefix { symbol: "M", exponent: 6 },
  Prefix { symbol: "k", exponent: 3 },
  Prefix { symbol: "h", exponent: 2 },
  Prefix { symbol: "da", exponent: 1 },
  Prefix { symbol: "d", exponent: -1 },
  Prefix { symbol: "c", exponent: -2 },
  Prefix { symbol: "m", exponent: -3 },
  Prefix { symbol: "µ", exponent: -6 },
  Prefix { symbol: "Ki", exponent: 10, base: 2 },
]

// A `prefixed` unit accepts every prefix, and a `bare` one accepts none.
pub fn table_of(
  prefixed: [Text],
  bare: [Text] = [],
  prefixes: [Text] = ["k", "m"],
  others: [Unit] = [],
) -> Table {
  Table.new(
    prefixed.map(symbol => Unit { symbol, accepts: :any_prefix })
      + bare.map(symbol => Unit { symbol })
      + others,
    known_prefixes.filter(prefix => prefixes.has(prefix.symbol)),
  )
}

pub fn sample_table() -> Table {
  table_of(
    prefixed: ["m", "g", "s", "L", "W", "J", "K", "C", "N", "mol", "Pa", "cd", "Ω"],
    bare: ["min", "h", "d", "°C", "%", "mmH2O"],
    prefixes: known_prefixes.map(prefix => prefix.symbol),
    others: [
      Unit { symbol: "B", accepts: :only(["k", "M", "Ki"]) },
      Unit { symbol: "in", accepts: :only(["m", "µ"]) },
      Unit { symbol: "a", accepts: :only(["P", "M", "k"]) },
      Unit { symbol: "am", accepts: :only(["d"]) },
    ],
  )
}

// Returns the text's product, or fails with its ParseError.
pub fn parsed(text: Str, table: Table = sample_table()) -> Text { "{parse(table, text)}" }

// Returns the text's product, or the message that it's refused with.
pub fn outcome(text: Str, table: Table = sample_table()) -> Text {
  parsed(text, table) catch e { "{e}" }
}

// Returns each symbol's reading and exponent, as in `k+g:1 s:-2`.
pub fn terms_of(text: Str) -> Text {
  terms(sample_table(), text).map(term => "{term.reading}:{term.exponent}").join(" ")
}
