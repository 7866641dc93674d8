// Reads compound unit text, such as `kg·m/s²`, against the caller's units and prefixes.

pub module

must only panic explicitly

import ./division
import ./factor
import ./grammar { is_well_formed }
import ./powers
import ./problem
import ./symbols
import ./syntax

pub type Table = symbols.Table
pub type Unit = symbols.Unit
pub type Accepts = symbols.Accepts
pub type Prefix = symbols.Prefix
pub type PrefixBase = factor.PrefixBase
pub type Reading = symbols.Reading
pub type Collision = symbols.Collision
pub type Powers<Base> = powers.Powers<Base>
pub type Power<Base> = powers.Power<Base>
pub type Factor = factor.Factor
pub type Fraction = factor.Fraction

pub type TableError = symbols.TableError
pub type SymbolError = symbols.SymbolError
pub type ParseError = problem.ParseError
pub type Problem = problem.Problem
pub type DivisionReadings = problem.DivisionReadings
pub type TooLarge = factor.TooLarge

// What a text comes to: `factor` times the powers of whole units. Texts that mean the same product
// give values that are `==`.
pub data Product { factor: Factor, units: Powers<Text> }

// It's written as in `10³ g·m·s⁻²`, and a factor of 1 is left out.
pub Product is Shown {
  fn text(self) -> Text {
    if @factor == Factor.one() { return "{@units}" }
    if @units.list.is_empty() { "{@factor}" } else { "{@factor} {@units}" }
  }
}

// Reads a text such as `mL/min` into its canonical product.
pub fn parse(table: Table, text: Str) -> Product fails ParseError {
  claim if succeeds {
    terms(table, text) returns found and is_product_of(table, found, result)
  }

  claim terminates

  product_of(table, terms(table, text))
}

fn product_of(table: Table, found: [Term]) -> Product fails ParseError {
  claim if succeeds { is_product_of(table, found, result) }

  var product = Product { factor: Factor.one(), units: Powers.new() }
  for index, term in found {
    invariant is_product_of(table, found[..index], product)

    {
      product.units.multiply(term.reading.unit, term.exponent)
      product.factor.multiply(table.factor_of(term.reading), term.exponent)
    } catch _ {
      fail ParseError { at: term.at, problem: :exponent_too_large }
    }
  }

  product
}

// Each unit's exponents are added up, and each prefix is raised to the exponent of its unit.
pub spec fn is_product_of(table: Table, found: [Term], product: Product) -> Bool {
  (every unit: Text {
    product.units.exponent_of(unit)
      == found.sum(term => if term.reading.unit == unit { term.exponent } else { 0 })
  })
    and every prime: u32 {
      product.factor.exponent_of(prime)
        == found.sum(term => table.prime_exponent(term.reading, prime) * term.exponent)
    }
}

// One symbol of a text, which starts at byte `at`. Its exponent takes in those of the parentheses
// around it, and is negated in a divisor.
pub data Term { at: Size, symbol: Text, reading: Reading, exponent: Int }

// Returns a text's symbols in the order that they're written, with none merged or canceled.
pub fn terms(table: Table, text: Str) -> List<Term> fails ParseError {
  claim if succeeds { is_well_formed(text) }
  claim if fails error {
    if error.problem.is_syntax() { not is_well_formed(text) }
  }

  claim if succeeds {
    every term in result { table.resolve(term.symbol) == term.reading }
  }

  operands = syntax.read_operands(text)
  exponents = syntax.full_exponents(operands)

  var found = List<Term>()
  for index, operand in operands {
    symbol = operand.symbol else continue
    at = operand.start
    reading = table.resolve(symbol) catch e { fail ParseError { at, problem: :symbol(e) } }
    found.push(Term { at, symbol, reading, exponent: exponents[index] })
  }

  // This comes last, so that the readings that it offers have no other fault.
  division.check_unambiguous(text, operands)
  found
}
