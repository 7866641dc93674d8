// Decides where a symbol's prefix ends and its unit begins.

part of tables

// Decides what one symbol is. A whole unit beats any prefix reading.
pub fn Table.resolve(self, symbol: Str) -> Reading fails SymbolError {
  claim if @has_unit(symbol) {
    succeeds and result == Reading { prefix: none, unit: symbol }
  }

  claim succeeds == @can_read(symbol)
  claim if succeeds { @reads_as(symbol, result) }
  claim if succeeds { @is_reading(symbol, result) }

  // Anything else is read exactly when it has one reading.
  claim if succeeds and not @has_unit(symbol) {
    every other: Reading {
      if @could_be(symbol, other) { other == result }
    }
  }

  claim if fails :unknown(named) | :ambiguous(named, _) { named == symbol }
  claim if fails error { @is_refusal(error) }

  if @has_unit(symbol) { return Reading { prefix: none, unit: symbol } }

  splits = @splits(symbol)
  if splits.is_empty() { fail :unknown(symbol) }
  rivals = @stem_readings(symbol)
  if splits.size + rivals.size > 1 { fail :ambiguous(symbol, splits + rivals) }
  splits[0]
}

// Returns every way to read a symbol without an exponent. A whole unit comes first.
fn Table.readings(self, symbol: Str) -> List<Reading> {
  claim every reading: Reading { result.has(reading) == @is_reading(symbol, reading) }
  claim result.is_empty() == not @knows(symbol)
  claim if result.size > 1 { result[0] != result[1] }

  var readings = @splits(symbol)
  if @has_unit(symbol) { readings.insert(0, Reading { prefix: none, unit: symbol }) }
  readings
}

// Returns every way to read a symbol as a prefix on a unit, in the order of the prefixes.
fn Table.splits(self, symbol: Str) -> List<Reading> {
  claim every reading: Reading {
    result.has(reading) == (reading.prefix is not none and @is_reading(symbol, reading))
  }

  claim every j in 0..result.size {
    every i in 0..j { result[i] != result[j] }
  }

  var splits = List<Reading>()
  for prefix, _ in @prefixes {
    invariant every reading: Reading {
      if reading.prefix is some(tried) and not _rest.has(tried) and @is_reading(symbol, reading) {
        splits.has(reading)
      }
    }

    if symbol.strip_prefix(prefix) is some(unit) and @accepts(unit, prefix) {
      splits.push(Reading { prefix, unit })
    }
  }

  splits
}

// Whether the reading spells the symbol, byte for byte, and the table allows it.
pub spec fn Table.is_reading(self, symbol: [u8], reading: Reading) -> Bool {
  if reading.prefix is some(prefix) {
    symbol == prefix + reading.unit and @accepts(reading.unit, prefix)
  } else {
    symbol == reading.unit and @has_unit(reading.unit)
  }
}

// Whether the symbol has any reading, even if it has too many.
pub spec fn Table.knows(self, symbol: [u8]) -> Bool {
  any reading: Reading { @is_reading(symbol, reading) }
}

pub spec fn Table.could_be(self, symbol: [u8], reading: Reading) -> Bool {
  @is_reading(symbol, reading) or @is_stem_reading(symbol, reading)
}

// Whether the reading is the whole unit, or else the only one.
pub spec fn Table.reads_as(self, symbol: [u8], reading: Reading) -> Bool {
  @is_reading(symbol, reading)
    and (reading.prefix is none or every other: Reading {
      if @could_be(symbol, other) { other == reading }
    })
}

pub spec fn Table.can_read(self, symbol: [u8]) -> Bool {
  any reading: Reading { @reads_as(symbol, reading) }
}

// Whether an unknown symbol has no reading, and an ambiguous one comes with all of its several.
pub spec fn Table.is_refusal(self, error: SymbolError) -> Bool {
  match error {
    :unknown(symbol) => every reading: Reading { not @is_reading(symbol, reading) }
    :ambiguous(symbol, readings) => @knows(symbol)
      and readings.size >= 2
      and readings[0] != readings[1]
      and every reading: Reading { readings.has(reading) == @could_be(symbol, reading) }
  }
}
