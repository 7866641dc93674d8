// Uses the package as README.md says that a caller can.

import unitsym { Prefix, Product, Table, Unit }

test "a product can be a Map's key" {
  table = Table.new(["m", "s", "B"].map(symbol => Unit { symbol, accepts: :any_prefix }), [
    Prefix { symbol: "k", exponent: 3 },
    Prefix { symbol: "K", exponent: 1, base: 1000 },
    Prefix { symbol: "m", exponent: -3 },
    Prefix { symbol: "Ki", exponent: 10, base: 2 },
  ])

  var columns = Map<Product, List<Text>>()
  for label in ["m/s", "kB", "km/s", "s⁻¹ m", "KiB", "m/ms", "KB", "mm B/(B ms)", "1", "s/s"] {
    columns.get_or_insert(unitsym.parse(table, label), []).push(label)
  }

  expect columns.values().map(labels => labels.join(", "))
    == ["m/s, s⁻¹ m, mm B/(B ms)", "kB, KB", "km/s, m/ms", "KiB", "1, s/s"]
  expect columns.has(unitsym.parse(table, "B¹ km/m"))
  expect not columns.has(unitsym.parse(table, "s/m"))
}
