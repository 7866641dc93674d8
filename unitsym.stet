// Reads compound unit text, such as `kg·m/s²`, against the caller's units and prefixes, and
// converts values from one such label to another.

pub module

must only panic explicitly

import ./converter
import ./definitions
import ./division
import ./factor
import ./grammar { Part, exponents_fit, fits, has_huge_number, has_unclear_slash, is_well_formed }
import ./number
import ./numeral
import ./powers
import ./problem
import ./reading
import ./syntax
import ./tables { parts_under, read_plain_exponents }

pub type Table = tables.Table
pub type Unit = tables.Unit
pub type Accepts = tables.Accepts
pub type Prefix = tables.Prefix
pub type PrefixBase = factor.PrefixBase
pub type Reading = reading.Reading
pub type Collision = tables.Collision
pub type Powers<Base> = powers.Powers<Base>
pub type Power<Base> = powers.Power<Base>
pub type Factor = factor.Factor
pub type Fraction = number.Fraction
pub type Number = number.Number
pub type Definition = definitions.Definition
pub type Converter = converter.Converter
pub type Conversion = converter.Conversion

pub type TableError = tables.TableError
pub type SymbolError = reading.SymbolError
pub type ParseError = problem.ParseError
pub type Problem = problem.Problem
pub type DivisionReadings = problem.DivisionReadings
pub type TooLarge = number.TooLarge
pub type NumberError = numeral.NumberError
pub type DefinitionError = definitions.DefinitionError
pub type DefinitionProblem = definitions.DefinitionProblem
pub type ConversionError = converter.ConversionError

// What a text comes to: `factor` times the powers of whole units. Texts that mean the same product
// give values that are `==`.
pub data Product { factor: Factor, units: Powers<Text> }

// It's written as in `10³ g·m·s⁻²`, and a factor of 1 is left out.
pub Product is Shown {
  fn text(self) -> Text {
    if @factor == Factor.one() { return "{@units}" }
    if @units.list.is_empty() { "{@factor}" } else { "{@factor} {@units}" }
  }
}

// Reads a text such as `mL/min` into its canonical product.
pub fn parse(table: Table, text: Str) -> Product fails ParseError {
  claim if succeeds {
    terms(table, text) returns found and is_product_of(table, found, result)
  }

  claim if terms(table, text) fails error { fails error }
  claim if terms(table, text) returns found {
    if totals_fit(table, found) {
      succeeds
    } else {
      fails ParseError { at, problem: :exponent_too_large } and overflows_at(table, found, at)
    }
  }

  // A caller can cut the text at the error's position, to show where it is.
  claim if fails error { text.is_boundary(error.at) }
  claim never panics
  claim terminates

  product_of(table, terms(table, text))
}

internal fn product_of(table: Table, found: [Term]) -> Product fails ParseError {
  proved require every term in found { table.is_reading(term.symbol, term.reading) }
  claim if succeeds { is_product_of(table, found, result) }
  claim succeeds == totals_fit(table, found)
  claim if fails error {
    error.problem is :exponent_too_large and overflows_at(table, found, error.at)
  }

  var product = Product { factor: Factor.one(), units: Powers.new() }
  for index, term in found {
    invariant is_product_of(table, found[..index], product)
    invariant every i in 0..index { last_step_fits(table, found[..i + 1]) }

    {
      product.units.multiply(term.reading.unit, term.exponent)
      product.factor.multiply(table.factor_of(term.reading), term.exponent)
    } catch _ {
      prove not last_step_fits(table, found[..index + 1])
      fail ParseError { at: term.at, problem: :exponent_too_large }
    }
  }

  product
}

// Each unit's exponents are added up, and each prefix is raised to the exponent of its unit.
pub spec fn is_product_of(table: Table, found: [Term], product: Product) -> Bool {
  (every unit: Text { product.units.exponent_of(unit) == unit_total(found, unit) })
    and every prime: u32 {
      product.factor.exponent_of(prime) == prime_total(table, found, prime)
    }
}

pub spec fn unit_total(found: [Term], unit: Str) -> Int {
  found.sum(term => if term.reading.unit == unit { term.exponent } else { 0 })
}

pub spec fn prime_total(table: Table, found: [Term], prime: u32) -> Int {
  found.sum(term => table.prime_exponent(term.reading, prime) * term.exponent)
}

// Whether every exponent stays inside 64 bits as the terms are multiplied, from left to right.
pub spec fn totals_fit(table: Table, found: [Term]) -> Bool {
  every i in 0..found.size { last_step_fits(table, found[..i + 1]) }
}

// Whether the term that starts at `at` takes an exponent outside 64 bits.
pub spec fn overflows_at(table: Table, found: [Term], at: Int) -> Bool {
  any index, term in found {
    term.at == at and not last_step_fits(table, found[..index + 1])
  }
}

spec fn last_step_fits(table: Table, found: [Term]) -> Bool {
  last = found.last() else return true
  fits(unit_total(found, last.reading.unit)) and every prime: u32 {
    fits(table.prime_exponent(last.reading, prime) * last.exponent)
      and fits(prime_total(table, found, prime))
  }
}

// One symbol of a text, which starts at byte `at`. Its exponent takes in those of the parentheses
// around it, and is negated in a divisor.
pub data Term { at: Size, symbol: Text, reading: Reading, exponent: Int }

// Returns a text's symbols in the order that they're written, with none merged or canceled.
pub fn terms(table: Table, text: Str) -> List<Term> fails ParseError {
  claim succeeds == (is_readable(table, text) and not has_unclear_slash(text))
  claim if succeeds { are_terms_of(table, parts_under(table, text), result) }
  claim if succeeds {
    every term in result {
      table.resolve(term.symbol) == term.reading and text.is_boundary(term.at)
    }
  }

  claim if fails error { is_first_fault(table, text, error.problem) }
  claim if fails error { points_at_fault(table, parts_under(table, text), error) }
  claim if fails ParseError { problem: :symbol(refusal), .. } { table.is_refusal(refusal) }
  claim if fails error { text.is_boundary(error.at) }
  claim never panics
  claim terminates

  operands = read_plain_exponents(table, syntax.read_operands(text), proof_only(text.bytes))
  exponents = syntax.full_exponents(operands, proof_only(parts_under(table, text)))

  var found = List<Term>()
  for index, operand in operands {
    invariant are_terms_of(table, parts_under(table, text)[..index], found)

    symbol = operand.symbol else continue
    at = operand.start
    reading = table.resolve(symbol) catch e { fail ParseError { at, problem: :symbol(e) } }
    found.push(Term { at, symbol, reading, exponent: exponents[index] })
  }

  // This comes last, so that the readings that it offers have no fault of syntax or symbols.
  division.check_unambiguous(text, operands)
  found
}

// There's a term for each symbol, in order, with the exponent that the grammar gives it.
spec fn are_terms_of(table: Table, parts: [Part], found: [Term]) -> Bool {
  symbols = parts.filter(part => part.symbol is not none)
  found.size == symbols.size and every index, term in found {
    term.at == symbols[index].start
      and symbols[index].symbol is some(symbol)
      and term.symbol == symbol
      and term.exponent == symbols[index].exponent
      and table.reads_as(term.symbol, term.reading)
  }
}

spec fn are_known(table: Table, parts: [Part]) -> Bool {
  every part in parts {
    if part.symbol is some(symbol) { table.can_read(symbol) }
  }
}

// Whether the text has no fault, except perhaps an unclear slash.
pub spec fn is_readable(table: Table, text: [u8]) -> Bool {
  is_well_formed(text)
    and exponents_fit(parts_under(table, text))
    and are_known(table, parts_under(table, text))
}

// Whether the text has this kind of fault, and none of a kind that's reported before it.
pub spec fn is_first_fault(table: Table, text: [u8], problem: Problem) -> Bool {
  parts = parts_under(table, text)
  if not is_well_formed(text) {
    return problem.is_syntax() or (problem is :exponent_too_large and has_huge_number(text))
  }

  if not exponents_fit(parts) { return problem is :exponent_too_large }
  if not are_known(table, parts) { return problem is :symbol(_) }
  has_unclear_slash(text) and problem is :ambiguous_division(_)
}

// A refusal of a symbol or a divisor has the position of one that's at fault.
spec fn points_at_fault(table: Table, parts: [Part], error: ParseError) -> Bool {
  match error.problem {
    :symbol(:unknown(symbol)) | :symbol(:ambiguous(symbol, _)) => not table.can_read(symbol)
      and any part in parts {
        part.start == error.at and part.symbol is some(written) and written == symbol
      }
    :ambiguous_division(_) => any part in parts { part.start == error.at and part.is_unclear }
    else => true
  }
}
