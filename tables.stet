// The caller's units and prefixes, and the check that they make a table. Its parts read symbols
// against it.

part symbols, plain, collisions, former_names, proofs/plain

import ./factor { PrefixBase, Factor }
import ./grammar { Part, digits_at, digits_start, fits, is_symbol, number_at, parts_of, stem_of }
import ./notation { is_symbol_char }
import ./primes { multiplicity }
import ./problem { ParseError }
import ./reading { Reading, SymbolError, describe_readings }
import ./scanner { Scanner }
import ./syntax {
  Operand, are_between_chars, are_parts, groups_come_first, groups_have_no_symbol, is_part,
}

// A prefix stands for `base` to the power `exponent`.
pub data Prefix { symbol: Text, exponent: i32, base: PrefixBase = 10 }

// The prefixes that a unit accepts.
pub type Accepts = no_prefix | any_prefix | only(List<Text>)

pub data Unit { symbol: Text, accepts: Accepts = :no_prefix }

pub type TableError =
  | unwritable_symbol(Text)  // It's empty, or unit text would read it as something else.
  | duplicate_unit(Text)
  | duplicate_prefix(Text)
  | unknown_prefix(Text, Text)  // A unit, and a prefix that it accepts but that isn't listed.

TableError is Shown {
  fn text(self) -> LogLine {
    match self {
      :unwritable_symbol(symbol) => "unit text can't have the symbol {symbol}"
      :duplicate_unit(symbol) => "the unit {symbol} is listed twice"
      :duplicate_prefix(symbol) => "the prefix {symbol} is listed twice"
      :unknown_prefix(unit, prefix) => "the unit {unit} accepts {prefix}, which isn't a prefix"
    }
  }
}

pub type Table { units: Map<Text, Accepts>, prefixes: Map<Text, Factor> }

pub fn Table.new(units: [Unit], prefixes: [Prefix]) -> Table fails TableError {
  claim succeeds == (are_good_prefixes(prefixes) and are_good_units(units, prefixes))
  claim if fails error { is_fault_of(units, prefixes, error) }

  claim if succeeds {
    every symbol: Text {
      result.has_unit(symbol) == units.any(unit => unit.symbol == symbol)
    }
  }

  claim if succeeds {
    every unit in units { result.units.get(unit.symbol) == unit.accepts }
  }

  claim if succeeds {
    every symbol: Text {
      result.prefixes.has(symbol) == prefixes.any(each => each.symbol == symbol)
    }
  }

  claim if succeeds {
    every prefix in prefixes {
      result.prefixes.get(prefix.symbol) == Factor.power(prefix.base, prefix.exponent)
    }
  }

  // A prefix is worth its base to the power of its exponent.
  claim if succeeds {
    every prefix in prefixes {
      every prime: u32 {
        result.prefixes.get(prefix.symbol)?.exponent_of(prime)
          == multiplicity(prime, prefix.base) * prefix.exponent
      }
    }
  }

  claim never panics
  claim terminates

  var factors = Map<Text, Factor>()
  for index, prefix in prefixes {
    // Each prefix so far has been judged against those before it.
    invariant every i in 0..index { is_good_prefix(prefixes[i], prefixes[..i]) }
    invariant every symbol: Text {
      factors.has(symbol) == prefixes[..index].any(done => done.symbol == symbol)
    }

    // The two tests below are all that makes a prefix good.
    prove is_good_prefix(prefix, prefixes[..index])
      == (is_symbol(prefix.symbol) and not factors.has(prefix.symbol))
    if not is_writable(prefix.symbol) { fail :unwritable_symbol(prefix.symbol) }
    if factors.has(prefix.symbol) { fail :duplicate_prefix(prefix.symbol) }
    factors[prefix.symbol] = Factor.power(prefix.base, prefix.exponent)
  }

  var accepted = Map<Text, Accepts>()
  for index, unit in units {
    // Each unit so far has been judged against those before it.
    invariant every i in 0..index { is_good_unit(units[i], units[..i], prefixes) }
    invariant every symbol: Text {
      accepted.has(symbol) == units[..index].any(done => done.symbol == symbol)
    }

    prove is_good_unit(unit, units[..index], prefixes)
      == (is_symbol(unit.symbol)
        and unit.symbol != "1"
        and not accepted.has(unit.symbol)
        and if unit.accepts is :only(named) {
          every name in named { factors.has(name) }
        })

    // `1` is the empty product, as in `1/s`.
    if not is_writable(unit.symbol) or unit.symbol == "1" { fail :unwritable_symbol(unit.symbol) }
    if accepted.has(unit.symbol) { fail :duplicate_unit(unit.symbol) }
    if unit.accepts is :only(chosen)
        and chosen.first_where(p => not factors.has(p)) is some(stray) {
      fail :unknown_prefix(unit.symbol, stray)
    }

    accepted[unit.symbol] = unit.accepts
  }

  Table { units: accepted, prefixes: factors }
}

fn is_writable(symbol: Str) -> Bool {
  claim result == is_symbol(symbol)

  not symbol.is_empty() and symbol.char_list().all(is_symbol_char)
}

pub fn Table.has_unit(self, symbol: Str) -> Bool { @units.has(symbol) }

// Whether the table has this unit and this prefix, and the unit accepts the prefix.
pub fn Table.accepts(self, unit: Str, prefix: Str) -> Bool {
  claim result
    == (@prefixes.has(prefix)
      and @units.get(unit) is some(rule)
      and (rule is :any_prefix or (rule is :only(named) and any each in named { each == prefix })))

  accepts = @units.get(unit) else return false
  match accepts {
    :no_prefix => false
    :any_prefix => @prefixes.has(prefix)
    :only(chosen) => @prefixes.has(prefix) and chosen.any(each => each == prefix)
  }
}

// Returns what a reading's prefix stands for, which is 1 if it has none.
internal fn Table.factor_of(self, reading: Reading) -> Factor {
  proved require if reading.prefix is some(prefix) { @accepts(reading.unit, prefix) }
  claim never panics
  claim every prime: u32 { result.exponent_of(prime) == @prime_exponent(reading, prime) }

  prefix = reading.prefix else return Factor.one()
  @prefixes.get(prefix) else panic("a reading only has a prefix from its own table")
}

// The exponent of a prime in what a reading's prefix stands for.
pub spec fn Table.prime_exponent(self, reading: Reading, prime: u32) -> Int {
  prefix = reading.prefix else return 0
  @prefixes.get(prefix)?.exponent_of(prime) else 0
}

pub spec fn are_good_prefixes(prefixes: [Prefix]) -> Bool {
  every index, prefix in prefixes { is_good_prefix(prefix, prefixes[..index]) }
}

pub spec fn are_good_units(units: [Unit], prefixes: [Prefix]) -> Bool {
  every index, unit in units { is_good_unit(unit, units[..index], prefixes) }
}

// Whether the table really has the fault that the error names.
pub spec fn is_fault_of(units: [Unit], prefixes: [Prefix], error: TableError) -> Bool {
  match error {
    :unwritable_symbol(symbol) => (units.any(unit => unit.symbol == symbol)
        and (symbol == "1" or not is_symbol(symbol)))
      or (prefixes.any(prefix => prefix.symbol == symbol) and not is_symbol(symbol))
    :duplicate_unit(symbol) => any index, unit in units {
      unit.symbol == symbol and units[..index].any(other => other.symbol == symbol)
    }
    :duplicate_prefix(symbol) => any index, prefix in prefixes {
      prefix.symbol == symbol and prefixes[..index].any(other => other.symbol == symbol)
    }
    :unknown_prefix(symbol, stray) => not prefixes.any(prefix => prefix.symbol == stray)
      and any unit in units {
        unit.symbol == symbol and unit.accepts is :only(named) and named.has(stray)
      }
  }
}

// It can be written, and isn't listed already.
spec fn is_good_prefix(prefix: Prefix, earlier: [Prefix]) -> Bool {
  opaque

  is_symbol(prefix.symbol) and not earlier.any(other => other.symbol == prefix.symbol)
}

// It can be written, isn't listed already, and names only prefixes that are listed.
spec fn is_good_unit(unit: Unit, earlier: [Unit], prefixes: [Prefix]) -> Bool {
  opaque

  is_symbol(unit.symbol)
    and unit.symbol != "1"
    and not earlier.any(other => other.symbol == unit.symbol)
    and if unit.accepts is :only(named) {
      every name in named { prefixes.any(prefix => prefix.symbol == name) }
    }
}
