// The caller's units and prefixes, and where a prefix ends and a unit begins.

import ./factor { PrefixBase, Factor }
import ./grammar { is_symbol, stem_of }
import ./notation { before_number, is_symbol_char }
import ./primes { multiplicity }
import ./reading { Reading, SymbolError, describe_readings }

// A prefix stands for `base` to the power `exponent`.
pub data Prefix { symbol: Text, exponent: i32, base: PrefixBase = 10 }

// The prefixes that a unit accepts.
pub type Accepts = no_prefix | any_prefix | only(List<Text>)

pub data Unit { symbol: Text, accepts: Accepts = :no_prefix }

pub type TableError =
  | unwritable_symbol(Text)  // It's empty, or unit text would read it as something else.
  | duplicate_unit(Text)
  | duplicate_prefix(Text)
  | unknown_prefix(Text, Text)  // A unit, and a prefix that it accepts but that isn't listed.

TableError is Shown {
  fn text(self) -> LogLine {
    match self {
      :unwritable_symbol(symbol) => "unit text can't have the symbol {symbol}"
      :duplicate_unit(symbol) => "the unit {symbol} is listed twice"
      :duplicate_prefix(symbol) => "the prefix {symbol} is listed twice"
      :unknown_prefix(unit, prefix) => "the unit {unit} accepts {prefix}, which isn't a prefix"
    }
  }
}

pub type Table { units: Map<Text, Accepts>, prefixes: Map<Text, Factor> }

pub fn Table.new(units: [Unit], prefixes: [Prefix]) -> Table fails TableError {
  claim succeeds == (are_good_prefixes(prefixes) and are_good_units(units, prefixes))
  claim if fails error { is_fault_of(units, prefixes, error) }

  claim if succeeds {
    every symbol: Text {
      result.has_unit(symbol) == units.any(unit => unit.symbol == symbol)
    }
  }

  claim if succeeds {
    every unit in units { result.units.get(unit.symbol) == unit.accepts }
  }

  claim if succeeds {
    every symbol: Text {
      result.prefixes.has(symbol) == prefixes.any(each => each.symbol == symbol)
    }
  }

  claim if succeeds {
    every prefix in prefixes {
      result.prefixes.get(prefix.symbol) == Factor.power(prefix.base, prefix.exponent)
    }
  }

  // A prefix is worth its base to the power of its exponent.
  claim if succeeds {
    every prefix in prefixes {
      every prime: u32 {
        result.prefixes.get(prefix.symbol)?.exponent_of(prime)
          == multiplicity(prime, prefix.base) * prefix.exponent
      }
    }
  }

  claim never panics
  claim terminates

  var factors = Map<Text, Factor>()
  for index, prefix in prefixes {
    // Each prefix so far has been judged against those before it.
    invariant every i in 0..index { is_good_prefix(prefixes[i], prefixes[..i]) }
    invariant every symbol: Text {
      factors.has(symbol) == prefixes[..index].any(done => done.symbol == symbol)
    }

    // The two tests below are all that makes a prefix good.
    prove is_good_prefix(prefix, prefixes[..index])
      == (is_symbol(prefix.symbol) and not factors.has(prefix.symbol))
    if not is_writable(prefix.symbol) { fail :unwritable_symbol(prefix.symbol) }
    if factors.has(prefix.symbol) { fail :duplicate_prefix(prefix.symbol) }
    factors[prefix.symbol] = Factor.power(prefix.base, prefix.exponent)
  }

  var accepted = Map<Text, Accepts>()
  for index, unit in units {
    // Each unit so far has been judged against those before it.
    invariant every i in 0..index { is_good_unit(units[i], units[..i], prefixes) }
    invariant every symbol: Text {
      accepted.has(symbol) == units[..index].any(done => done.symbol == symbol)
    }

    prove is_good_unit(unit, units[..index], prefixes)
      == (is_symbol(unit.symbol)
        and unit.symbol != "1"
        and not accepted.has(unit.symbol)
        and if unit.accepts is :only(named) {
          every name in named { factors.has(name) }
        })

    // `1` is the empty product, as in `1/s`.
    if not is_writable(unit.symbol) or unit.symbol == "1" { fail :unwritable_symbol(unit.symbol) }
    if accepted.has(unit.symbol) { fail :duplicate_unit(unit.symbol) }
    if unit.accepts is :only(chosen)
        and chosen.first_where(p => not factors.has(p)) is some(stray) {
      fail :unknown_prefix(unit.symbol, stray)
    }

    accepted[unit.symbol] = unit.accepts
  }

  Table { units: accepted, prefixes: factors }
}

fn is_writable(symbol: Str) -> Bool {
  claim result == is_symbol(symbol)

  not symbol.is_empty() and symbol.char_list().all(is_symbol_char)
}

pub fn Table.has_unit(self, symbol: Str) -> Bool { @units.has(symbol) }

// Whether the table has this unit and this prefix, and the unit accepts the prefix.
pub fn Table.accepts(self, unit: Str, prefix: Str) -> Bool {
  claim result
    == (@prefixes.has(prefix)
      and @units.get(unit) is some(rule)
      and (rule is :any_prefix or (rule is :only(named) and any each in named { each == prefix })))

  accepts = @units.get(unit) else return false
  match accepts {
    :no_prefix => false
    :any_prefix => @prefixes.has(prefix)
    :only(chosen) => @prefixes.has(prefix) and chosen.any(each => each == prefix)
  }
}

// Returns what a reading's prefix stands for, which is 1 if it has none.
internal fn Table.factor_of(self, reading: Reading) -> Factor {
  proved require if reading.prefix is some(prefix) { @accepts(reading.unit, prefix) }
  claim never panics
  claim every prime: u32 { result.exponent_of(prime) == @prime_exponent(reading, prime) }

  prefix = reading.prefix else return Factor.one()
  @prefixes.get(prefix) else panic("a reading only has a prefix from its own table")
}

// Decides what one symbol is. A whole unit beats any prefix reading.
pub fn Table.resolve(self, symbol: Str) -> Reading fails SymbolError {
  claim if @has_unit(symbol) {
    succeeds and result == Reading { prefix: none, unit: symbol }
  }

  claim succeeds == @can_read(symbol)
  claim if succeeds { @reads_as(symbol, result) }
  claim if succeeds { @is_reading(symbol, result) }

  // Anything else is read exactly when it has one reading.
  claim if succeeds and not @has_unit(symbol) {
    every other: Reading {
      if @could_be(symbol, other) { other == result }
    }
  }

  claim if fails :unknown(named) | :ambiguous(named, _) { named == symbol }
  claim if fails error { @is_refusal(error) }

  if @has_unit(symbol) { return Reading { prefix: none, unit: symbol } }

  splits = @splits(symbol)
  if splits.is_empty() { fail :unknown(symbol) }
  powers = @powers(symbol)
  if splits.size + powers.size > 1 { fail :ambiguous(symbol, splits + powers) }
  splits[0]
}

// Returns what comes before a symbol's plain exponent, such as the `km` of `km2`, or none if it has
// no such exponent. The table comes first, so the 2 of a listed `CO2` isn't one, even after a
// prefix that only `CO` accepts.
internal fn Table.before_exponent(self, symbol: Str) -> Str? {
  from symbol
  claim result == @plain_base(symbol)

  stem = try before_number(symbol)
  if not @readings(symbol).is_empty() { return none }
  number = symbol.last_bytes(symbol.size - stem.size)
  if @readings(stem).any(each => not @has_unit(each.unit + number)) { stem } else { none }
}

// A symbol that the table can read in more than one way. If one is a whole unit, it comes first.
pub data Collision { symbol: Text, readings: List<Reading> }

// Returns the reading that the symbol gets, or none if it's refused.
pub fn Collision.winner(self) -> Reading? { @readings.first_where(each => each.unit == @symbol) }

pub Collision is Shown {
  fn text(self) -> Text {
    outcome = if @winner() is none { "is refused" } else { "is the whole unit" }
    "{@symbol} {outcome}: {describe_readings(@symbol, @readings)}"
  }
}

// Lists the symbols that have several readings, in the order of their bytes.
pub fn Table.collisions(self) -> List<Collision> {
  claim every collision in result { @is_collision(collision) }
  claim every symbol: Text {
    if @has_rivals(symbol) { result.any(collision => collision.symbol == symbol) }
  }

  claim terminates

  var collisions = List<Collision>()
  known = @known_symbols()
  for symbol in known {
    invariant every collision in collisions { @is_collision(collision) }
    invariant every other: Text {
      if @has_rivals(other) {
        _rest.has(other) or collisions.any(collision => collision.symbol == other)
      }
    }

    readings = @readings(symbol) + @powers(symbol)
    if readings.size > 1 { collisions.push(Collision { symbol, readings }) }
  }

  collisions.sort_by(collision => collision.symbol[..])
  collisions
}

// Returns each unit, alone and with each prefix that it accepts.
fn Table.known_symbols(self) -> Set<Text> {
  claim every symbol: Text {
    every reading: Reading {
      if @is_reading(symbol, reading) { result.has(symbol) }
    }
  }

  claim every symbol in result { @knows(symbol) }

  var symbols = Set<Text>()
  for unit, _ in @units {
    invariant every symbol: Text {
      every reading: Reading {
        if @is_reading(symbol, reading) { symbols.has(symbol) or _rest.has(reading.unit) }
      }
    }

    prove @is_reading(unit, Reading { prefix: none, unit })
    symbols.add(unit)
    symbols.add_all(@with_each_prefix(unit))
  }

  symbols
}

fn Table.with_each_prefix(self, unit: Str) -> Set<Text> {
  claim every symbol: Text {
    every prefix: Text {
      if @accepts(unit, prefix) and symbol == prefix + unit { result.has(symbol) }
    }
  }

  claim every symbol in result { @knows(symbol) }

  var symbols = Set<Text>()
  for prefix, _ in @prefixes {
    invariant every symbol: Text {
      every other: Text {
        if @accepts(unit, other) and symbol == other + unit {
          symbols.has(symbol) or _rest.has(other)
        }
      }
    }

    prove @is_reading(prefix + unit, Reading { prefix, unit }) == @accepts(unit, prefix)
    if @accepts(unit, prefix) { symbols.add(prefix + unit) }
  }

  symbols
}

// Returns every way to read a symbol as a shorter one with a plain exponent.
fn Table.powers(self, symbol: Str) -> List<Reading> {
  claim every reading: Reading { result.has(reading) == @is_power(symbol, reading) }
  claim if result.size > 1 { result[0] != result[1] }

  if before_number(symbol) is some(stem) { @readings(stem) } else { [] }
}

// Returns every way to read a symbol without an exponent. A whole unit comes first.
fn Table.readings(self, symbol: Str) -> List<Reading> {
  claim every reading: Reading { result.has(reading) == @is_reading(symbol, reading) }
  claim result.is_empty() == not @knows(symbol)
  claim if result.size > 1 { result[0] != result[1] }

  var readings = @splits(symbol)
  if @has_unit(symbol) { readings.insert(0, Reading { prefix: none, unit: symbol }) }
  readings
}

// Returns every way to read a symbol as a prefix on a unit, in the order of the prefixes.
fn Table.splits(self, symbol: Str) -> List<Reading> {
  claim every reading: Reading {
    result.has(reading) == (reading.prefix is not none and @is_reading(symbol, reading))
  }

  claim every j in 0..result.size {
    every i in 0..j { result[i] != result[j] }
  }

  var splits = List<Reading>()
  for prefix, _ in @prefixes {
    invariant every reading: Reading {
      if reading.prefix is some(tried) and not _rest.has(tried) and @is_reading(symbol, reading) {
        splits.has(reading)
      }
    }

    if symbol.strip_prefix(prefix) is some(unit) and @accepts(unit, prefix) {
      splits.push(Reading { prefix, unit })
    }
  }

  splits
}

pub spec fn are_good_prefixes(prefixes: [Prefix]) -> Bool {
  every index, prefix in prefixes { is_good_prefix(prefix, prefixes[..index]) }
}

pub spec fn are_good_units(units: [Unit], prefixes: [Prefix]) -> Bool {
  every index, unit in units { is_good_unit(unit, units[..index], prefixes) }
}

// Whether the table really has the fault that the error names.
pub spec fn is_fault_of(units: [Unit], prefixes: [Prefix], error: TableError) -> Bool {
  match error {
    :unwritable_symbol(symbol) => (units.any(unit => unit.symbol == symbol)
        and (symbol == "1" or not is_symbol(symbol)))
      or (prefixes.any(prefix => prefix.symbol == symbol) and not is_symbol(symbol))
    :duplicate_unit(symbol) => any index, unit in units {
      unit.symbol == symbol and units[..index].any(other => other.symbol == symbol)
    }
    :duplicate_prefix(symbol) => any index, prefix in prefixes {
      prefix.symbol == symbol and prefixes[..index].any(other => other.symbol == symbol)
    }
    :unknown_prefix(symbol, stray) => not prefixes.any(prefix => prefix.symbol == stray)
      and any unit in units {
        unit.symbol == symbol and unit.accepts is :only(named) and named.has(stray)
      }
  }
}

// It can be written, and isn't listed already.
spec fn is_good_prefix(prefix: Prefix, earlier: [Prefix]) -> Bool {
  opaque

  is_symbol(prefix.symbol) and not earlier.any(other => other.symbol == prefix.symbol)
}

// It can be written, isn't listed already, and names only prefixes that are listed.
spec fn is_good_unit(unit: Unit, earlier: [Unit], prefixes: [Prefix]) -> Bool {
  opaque

  is_symbol(unit.symbol)
    and unit.symbol != "1"
    and not earlier.any(other => other.symbol == unit.symbol)
    and if unit.accepts is :only(named) {
      every name in named { prefixes.any(prefix => prefix.symbol == name) }
    }
}

// Whether the reading spells the symbol, byte for byte, and the table allows it.
pub spec fn Table.is_reading(self, symbol: [u8], reading: Reading) -> Bool {
  if reading.prefix is some(prefix) {
    symbol == prefix + reading.unit and @accepts(reading.unit, prefix)
  } else {
    symbol == reading.unit and @has_unit(reading.unit)
  }
}

// Whether the symbol has any reading, even if it has too many.
pub spec fn Table.knows(self, symbol: [u8]) -> Bool {
  any reading: Reading { @is_reading(symbol, reading) }
}

// Whether the reading spells all of the symbol but a number at its end.
pub spec fn Table.is_power(self, symbol: [u8], reading: Reading) -> Bool {
  stem_of(symbol) is some(stem) and @is_reading(stem, reading)
}

pub spec fn Table.could_be(self, symbol: [u8], reading: Reading) -> Bool {
  @is_reading(symbol, reading) or @is_power(symbol, reading)
}

// Whether the symbol has a reading, and could also be something else.
pub spec fn Table.has_rivals(self, symbol: [u8]) -> Bool {
  any one: Reading {
    any other: Reading {
      one != other and @is_reading(symbol, one) and @could_be(symbol, other)
    }
  }
}

pub spec fn Table.lists(self, spelling: [u8]) -> Bool {
  any unit: Text { @has_unit(unit) and unit == spelling }
}

// Whether the stem has a reading whose unit doesn't spell a listed one with the number after it.
pub spec fn Table.takes_exponent(self, stem: [u8], number: [u8]) -> Bool {
  any reading: Reading {
    @is_reading(stem, reading) and not @lists(reading.unit + number)
  }
}

// A number is a plain exponent if the stem can take it, and the table doesn't know the symbol with
// it.
pub spec fn Table.plain_base(self, symbol: [u8]) -> List<u8>? {
  stem = try stem_of(symbol)
  if @takes_exponent(stem, symbol[stem.size..]) and not @knows(symbol) { stem } else { none }
}

// Whether the reading is the whole unit, or else the only one.
pub spec fn Table.reads_as(self, symbol: [u8], reading: Reading) -> Bool {
  @is_reading(symbol, reading)
    and (reading.prefix is none or every other: Reading {
      if @could_be(symbol, other) { other == reading }
    })
}

pub spec fn Table.can_read(self, symbol: [u8]) -> Bool {
  any reading: Reading { @reads_as(symbol, reading) }
}

// Whether an unknown symbol has no reading, and an ambiguous one comes with all of its several.
pub spec fn Table.is_refusal(self, error: SymbolError) -> Bool {
  match error {
    :unknown(symbol) => every reading: Reading { not @is_reading(symbol, reading) }
    :ambiguous(symbol, readings) => @knows(symbol)
      and readings.size >= 2
      and readings[0] != readings[1]
      and every reading: Reading { readings.has(reading) == @could_be(symbol, reading) }
  }
}

// Whether the collision lists just the symbol's readings, and there are several.
pub spec fn Table.is_collision(self, collision: Collision) -> Bool {
  @knows(collision.symbol)
    and collision.readings.size >= 2
    and collision.readings[0] != collision.readings[1]
    and every reading: Reading {
      collision.readings.has(reading) == @could_be(collision.symbol, reading)
    }
}

// The exponent of a prime in what a reading's prefix stands for.
pub spec fn Table.prime_exponent(self, reading: Reading, prime: u32) -> Int {
  prefix = reading.prefix else return 0
  @prefixes.get(prefix)?.exponent_of(prime) else 0
}
