// Reads the column labels that it's given, or a few samples, and lists its table's collisions.

import unitsym { Accepts, Prefix, Table, Unit }

const samples: List<Text> = [
  "kg·m/s²", "mL/min", "kW h", "J/(mol K)", "km²", "KiB/ms", "J/mol K", "Kg",
]

fn lab_table() -> Table {
  prefixes: List<Prefix> = [
    Prefix { symbol: "M", exponent: 6 },
    Prefix { symbol: "k", exponent: 3 },
    Prefix { symbol: "c", exponent: -2 },
    Prefix { symbol: "m", exponent: -3 },
    // The micro sign and the Greek mu look alike, and data has both.
    Prefix { symbol: "\u{b5}", exponent: -6 },
    Prefix { symbol: "\u{3bc}", exponent: -6 },
    Prefix { symbol: "Ki", exponent: 10, base: 2 },
  ]

  metric = Accepts.only(["M", "k", "c", "m", "\u{b5}", "\u{3bc}"])
  var units =
    ["m", "g", "s", "K", "mol", "L", "J", "W"].map(symbol => Unit { symbol, accepts: metric })
  units.push(Unit { symbol: "B", accepts: :only(["M", "k", "Ki"]) })
  units.push(Unit { symbol: "in", accepts: :only(["m"]) })
  units.push(Unit { symbol: "min" })
  units.push(Unit { symbol: "h" })
  Table.new(units, prefixes)
}

fn main() {
  table = lab_table()
  given = Env.args().map(arg => arg.utf8_lossy())
  for label in if given.is_empty() { samples } else { given } {
    product = unitsym.parse(table, label) catch e {
      Console.print("{label} is refused {e}")
      continue
    }

    Console.print("{label} = {product}")
  }

  for collision in table.collisions() { Console.print("collision: {collision}") }
}
