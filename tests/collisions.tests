// Which symbols a table can read in more than one way.

import unitsym { Prefix, Reading, Table, Unit }
import ./helpers { sample_table, table_of }

test "collisions are listed in order, with their outcomes" {
  expect sample_table().collisions().map(collision => "{collision}") == [
    "Pa is the whole unit: Pa or P+a",
    "dam is refused: da+m or d+am",
    "min is the whole unit: min or m+in",
  ]

  expect Table.new([], []).collisions().is_empty()
}

test "a unit that could be another with a plain exponent is a collision" {
  table = table_of(prefixed: ["m", "m2", "in−1", "CO2"], bare: ["min"], prefixes: ["m"])
  expect table.collisions().map(collision => "{collision}") == [
    "m2 is the whole unit: m2 or m^2",
    "min−1 is refused: m+in−1 or min^−1",
    "mm2 is refused: m+m2 or m+m^2",
  ]
}

test "a symbol that's unknown, as kCO2 is here, is no collision" {
  table = table_of(prefixed: ["m", "CO"], bare: ["CO2", "min", "in2"])
  expect table.collisions().map(collision => collision.symbol) == ["CO2"]
}

// With so few spellings, most tables have collisions.
type Spelling = a | b | aa | ab | ba | aab | aba | a2 | ba2

test "a table agrees with a list of all its spellings" (entries: List<(Spelling, List<Spelling>)>) {
  var accepted = Map<Text, Set<Text>>()
  for (unit, chosen) in entries {
    accepted[unit.name] = Set.of(chosen.map(each => "{each.name}"))
  }

  units = accepted.map((symbol, chosen) => Unit { symbol, accepts: :only(chosen.keys()) })
  symbols = Table.new(units, Spelling.all.map(each => Prefix { symbol: each.name, exponent: 1 }))

  var model = Map<Text, Set<Reading>>()
  for unit, chosen in accepted {
    model.get_or_insert(unit, Set()).add(Reading { prefix: none, unit })
    for prefix in chosen {
      model.get_or_insert(prefix + unit, Set()).add(Reading { prefix, unit })
    }
  }

  // The only number that a spelling can end in is 2.
  for stem, readings in copy model {
    if not stem.ends_with("2") and edit model.get(stem + "2") is some(others) {
      others.add_all(readings)
    }
  }

  collisions = symbols.collisions()
  expect collisions.map(each => each.symbol) == model.keys().filter(s => model[s].size > 1).sorted()
  for collision in collisions {
    expect Set.of(collision.readings) == model[collision.symbol]
    expect collision.readings.size == model[collision.symbol].size
    if collision.winner() is some(winner) {
      expect symbols.resolve(collision.symbol) == winner and collision.readings[0] == winner
    } else {
      expect symbols.resolve(collision.symbol) fails :ambiguous(
        collision.symbol, collision.readings,
      )
    }
  }
}
