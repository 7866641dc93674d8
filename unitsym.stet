// Reads compound unit text, such as `kg·m/s²`, against the caller's units and prefixes, and
// converts values from one such label to another.
//
// This file is all that callers see. It only names what the other modules define.

pub module

must only panic explicitly

import ./converter
import ./definitions
import ./factor
import ./number
import ./numeral
import ./parser
import ./powers
import ./problem
import ./products
import ./reading
import ./tables
import ./term

pub type Table = tables.Table
pub type Unit = tables.Unit
pub type Accepts = tables.Accepts
pub type Prefix = tables.Prefix
pub type PrefixBase = factor.PrefixBase
pub type Reading = reading.Reading
pub type Collision = tables.Collision
pub type Term = term.Term
pub type Product = products.Product
pub type Powers<Base> = powers.Powers<Base>
pub type Power<Base> = powers.Power<Base>
pub type Factor = factor.Factor
pub type Fraction = number.Fraction
pub type Number = number.Number
pub type Definition = definitions.Definition
pub type Converter = converter.Converter
pub type Conversion = converter.Conversion

pub type TableError = tables.TableError
pub type SymbolError = reading.SymbolError
pub type ParseError = problem.ParseError
pub type Problem = problem.Problem
pub type DivisionReadings = problem.DivisionReadings
pub type TooLarge = number.TooLarge
pub type NumberError = numeral.NumberError
pub type DefinitionError = definitions.DefinitionError
pub type DefinitionProblem = definitions.DefinitionProblem
pub type ConversionError = converter.ConversionError

// Reads a text such as `mL/min` into its canonical product.
pub fn parse(table: Table, text: Str) -> Product fails ParseError {
  claim same as parser.parse
  claim never panics
  claim terminates

  parser.parse(table, text)
}

// Returns a text's symbols in the order that they're written, with none merged or canceled.
pub fn terms(table: Table, text: Str) -> List<Term> fails ParseError {
  claim same as term.terms
  claim never panics
  claim terminates

  term.terms(table, text)
}

// The rest are for callers' own claims about those two. Each is explained where it's defined.

pub spec fn is_product_of(table: Table, found: [Term], product: Product) -> Bool {
  products.is_product_of(table, found, product)
}

pub spec fn unit_total(found: [Term], unit: Str) -> Int { products.unit_total(found, unit) }

pub spec fn prime_total(table: Table, found: [Term], prime: u32) -> Int {
  products.prime_total(table, found, prime)
}

pub spec fn totals_fit(table: Table, found: [Term]) -> Bool { products.totals_fit(table, found) }

pub spec fn overflows_at(table: Table, found: [Term], at: Int) -> Bool {
  products.overflows_at(table, found, at)
}

pub spec fn is_readable(table: Table, text: [u8]) -> Bool { term.is_readable(table, text) }

pub spec fn is_first_fault(table: Table, text: [u8], problem: Problem) -> Bool {
  term.is_first_fault(table, text, problem)
}
