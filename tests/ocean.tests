// An oceanographer's table and definitions, whose labels are easy to misread.

import unitsym { Converter, Prefix, Table, Unit }
import ./lab { define }

// The prefixes are `k` and `m`. A unit accepts both of them, or neither.
pub fn table_where(prefixed: [Text], bare: [Text]) -> Table {
  Table.new(
    prefixed.map(symbol => Unit { symbol, accepts: :any_prefix })
      + bare.map(symbol => Unit { symbol }),
    [Prefix { symbol: "k", exponent: 3 }, Prefix { symbol: "m", exponent: -3 }],
  )
}

pub fn ocean_table() -> Table {
  table_where(
    prefixed: ["m", "g", "s", "h", "d", "K", "C", "J", "W", "T", "CO", "°C", "°F"],
    bare: ["CO2", "min", "in2", "degF", "X"],
  )
}

pub fn ocean_converter() -> Converter {
  Converter.new(ocean_table(), [
    define("d", "24", "h"),
    define("°C", "1", "K", "273.15"),
    define("°F", "5/9", "°C", "-32"),
    define("degF", "1", "°F"),
    define("X", "1", "°C g/kg"),
  ])
}
