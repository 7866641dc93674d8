// Reads compound unit text, such as `kg·m/s²`, against the caller's units and prefixes.

pub module

import ./factor
import ./powers
import ./problem
import ./symbols
import ./syntax

pub type Table = symbols.Table
pub type Unit = symbols.Unit
pub type Accepts = symbols.Accepts
pub type Prefix = symbols.Prefix
pub type PrefixBase = factor.PrefixBase
pub type Reading = symbols.Reading
pub type Collision = symbols.Collision
pub type Powers<Base> = powers.Powers<Base>
pub type Power<Base> = powers.Power<Base>
pub type Factor = factor.Factor
pub type Fraction = factor.Fraction

pub type TableError = symbols.TableError
pub type SymbolError = symbols.SymbolError
pub type ParseError = problem.ParseError
pub type Problem = problem.Problem
pub type TooLarge = factor.TooLarge

// One symbol of a text, which starts at byte `at`.
pub data Term { at: Size, symbol: Text, reading: Reading, exponent: Int }

// Returns a text's symbols in the order that they're written, with none merged or canceled.
pub fn terms(table: Table, text: Str) -> List<Term> fails ParseError {
  claim if succeeds {
    every term in result { table.resolve(term.symbol) == term.reading }
  }

  var found = List<Term>()
  for operand in syntax.read_operands(text) {
    if operand.symbol == "1" { continue }
    at = operand.start
    reading = table.resolve(operand.symbol) catch e { fail ParseError { at, problem: :symbol(e) } }
    found.push(Term { at, symbol: operand.symbol, reading, exponent: operand.exponent })
  }

  found
}
