// A table that the other tests share.

import ./symbols { Prefix, Table, Unit }

pub fn sample_table() -> Table {
  prefixes: List<Prefix> = [
    Prefix { symbol: "P", exponent: 15 },
    Prefix { symbol: "M", exponent: 6 },
    Prefix { symbol: "k", exponent: 3 },
    Prefix { symbol: "h", exponent: 2 },
    Prefix { symbol: "da", exponent: 1 },
    Prefix { symbol: "d", exponent: -1 },
    Prefix { symbol: "c", exponent: -2 },
    Prefix { symbol: "m", exponent: -3 },
    Prefix { symbol: "µ", exponent: -6 },
    Prefix { symbol: "Ki", exponent: 10, base: 2 },
  ]

  metric = ["m", "g", "s", "L", "W", "J", "K", "mol", "Pa", "cd", "Ω"]
  plain = ["min", "h", "°C", "%", "mmH2O"]
  special: List<Unit> = [
    Unit { symbol: "B", accepts: :only(["k", "M", "Ki"]) },
    Unit { symbol: "in", accepts: :only(["m", "µ"]) },
    Unit { symbol: "a", accepts: :only(["P", "M", "k"]) },
    Unit { symbol: "am", accepts: :only(["d"]) },
  ]

  units = metric.map(symbol => Unit { symbol, accepts: :any_prefix })
    + plain.map(symbol => Unit { symbol })
    + special

  Table.new(units, prefixes)
}
