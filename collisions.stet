// Finds the symbols that a table can read in more than one way.

part of tables

// A symbol that the table can read in more than one way. If one is a whole unit, it comes first.
pub data Collision { symbol: Text, readings: List<Reading> }

// Returns the reading that the symbol gets, or none if it's refused.
pub fn Collision.winner(self) -> Reading? { @readings.first_where(each => each.unit == @symbol) }

pub Collision is Shown {
  fn text(self) -> Text {
    outcome = if @winner() is none { "is refused" } else { "is the whole unit" }
    "{@symbol} {outcome}: {describe_readings(@symbol, @readings)}"
  }
}

// Lists the symbols that have several readings, in the order of their bytes.
pub fn Table.collisions(self) -> List<Collision> {
  claim every collision in result { @is_collision(collision) }
  claim every symbol: Text {
    if @has_rivals(symbol) { result.any(collision => collision.symbol == symbol) }
  }

  claim terminates

  var collisions = List<Collision>()
  known = @known_symbols()
  for symbol in known {
    invariant every collision in collisions { @is_collision(collision) }
    invariant every other: Text {
      if @has_rivals(other) {
        _rest.has(other) or collisions.any(collision => collision.symbol == other)
      }
    }

    readings = @readings(symbol) + @stem_readings(symbol)
    if readings.size > 1 { collisions.push(Collision { symbol, readings }) }
  }

  collisions.sort_by(collision => collision.symbol[..])
  collisions
}

// Returns each unit, alone and with each prefix that it accepts.
fn Table.known_symbols(self) -> Set<Text> {
  claim every symbol: Text {
    every reading: Reading {
      if @is_reading(symbol, reading) { result.has(symbol) }
    }
  }

  claim every symbol in result { @knows(symbol) }

  var symbols = Set<Text>()
  for unit, _ in @units {
    invariant every symbol: Text {
      every reading: Reading {
        if @is_reading(symbol, reading) { symbols.has(symbol) or _rest.has(reading.unit) }
      }
    }

    prove @is_reading(unit, Reading { prefix: none, unit })
    symbols.add(unit)
    symbols.add_all(@with_each_prefix(unit))
  }

  symbols
}

fn Table.with_each_prefix(self, unit: Str) -> Set<Text> {
  claim every symbol: Text {
    every prefix: Text {
      if @accepts(unit, prefix) and symbol == prefix + unit { result.has(symbol) }
    }
  }

  claim every symbol in result { @knows(symbol) }

  var symbols = Set<Text>()
  for prefix, _ in @prefixes {
    invariant every symbol: Text {
      every other: Text {
        if @accepts(unit, other) and symbol == other + unit {
          symbols.has(symbol) or _rest.has(other)
        }
      }
    }

    prove @is_reading(prefix + unit, Reading { prefix, unit }) == @accepts(unit, prefix)
    if @accepts(unit, prefix) { symbols.add(prefix + unit) }
  }

  symbols
}

// Whether the symbol has a reading, and could also be something else.
pub spec fn Table.has_rivals(self, symbol: [u8]) -> Bool {
  any one: Reading {
    any other: Reading {
      one != other and @is_reading(symbol, one) and @could_be(symbol, other)
    }
  }
}

// Whether the collision lists just the symbol's readings, and there are several.
pub spec fn Table.is_collision(self, collision: Collision) -> Bool {
  @knows(collision.symbol)
    and collision.readings.size >= 2
    and collision.readings[0] != collision.readings[1]
    and every reading: Reading {
      collision.readings.has(reading) == @could_be(collision.symbol, reading)
    }
}
