// Reads a text's symbols against a table, each with its full exponent.

import ./division
import ./grammar { Part, exponents_fit, has_huge_number, has_unclear_slash, is_well_formed }
import ./problem { ParseError, Problem }
import ./reading { Reading }
import ./syntax
import ./tables { Table, parts_under, read_plain_exponents }

// One symbol of a text, which starts at byte `at`. Its exponent takes in those of the parentheses
// around it, and is negated in a divisor.
pub data Term { at: Size, symbol: Text, reading: Reading, exponent: Int }

// Returns a text's symbols in the order that they're written, with none merged or canceled.
pub fn terms(table: Table, text: Str) -> List<Term> fails ParseError {
  claim succeeds == (is_readable(table, text) and not has_unclear_slash(text))
  claim if succeeds { are_terms_of(table, parts_under(table, text), result) }
  claim if succeeds {
    every term in result {
      table.resolve(term.symbol) == term.reading and text.is_boundary(term.at)
    }
  }

  claim if fails error { is_first_fault(table, text, error.problem) }
  claim if fails error { points_at_fault(table, parts_under(table, text), error) }
  claim if fails ParseError { problem: :symbol(refusal), .. } { table.is_refusal(refusal) }
  claim if fails error { text.is_boundary(error.at) }
  claim never panics
  claim terminates

  operands = read_plain_exponents(table, syntax.read_operands(text), proof_only(text.bytes))
  exponents = syntax.full_exponents(operands, proof_only(parts_under(table, text)))

  var found = List<Term>()
  for index, operand in operands {
    invariant are_terms_of(table, parts_under(table, text)[..index], found)

    symbol = operand.symbol else continue
    at = operand.start
    reading = table.resolve(symbol) catch e { fail ParseError { at, problem: :symbol(e) } }
    found.push(Term { at, symbol, reading, exponent: exponents[index] })
  }

  // This comes last, so that the readings that it offers have no fault of syntax or symbols.
  division.check_unambiguous(text, operands)
  found
}

// There's a term for each symbol, in order, with the exponent that the grammar gives it.
spec fn are_terms_of(table: Table, parts: [Part], found: [Term]) -> Bool {
  symbols = parts.filter(part => part.symbol is not none)
  found.size == symbols.size and every index, term in found {
    term.at == symbols[index].start
      and symbols[index].symbol is some(symbol)
      and term.symbol == symbol
      and term.exponent == symbols[index].exponent
      and table.reads_as(term.symbol, term.reading)
  }
}

spec fn are_known(table: Table, parts: [Part]) -> Bool {
  every part in parts {
    if part.symbol is some(symbol) { table.can_read(symbol) }
  }
}

// Whether the text has no fault, except perhaps an unclear slash.
pub spec fn is_readable(table: Table, text: [u8]) -> Bool {
  is_well_formed(text)
    and exponents_fit(parts_under(table, text))
    and are_known(table, parts_under(table, text))
}

// Whether the text has this kind of fault, and none of a kind that's reported before it.
pub spec fn is_first_fault(table: Table, text: [u8], problem: Problem) -> Bool {
  parts = parts_under(table, text)
  if not is_well_formed(text) {
    return problem.is_syntax() or (problem is :exponent_too_large and has_huge_number(text))
  }

  if not exponents_fit(parts) { return problem is :exponent_too_large }
  if not are_known(table, parts) { return problem is :symbol(_) }
  has_unclear_slash(text) and problem is :ambiguous_division(_)
}

// A refusal of a symbol or a divisor has the position of one that's at fault.
spec fn points_at_fault(table: Table, parts: [Part], error: ParseError) -> Bool {
  match error.problem {
    :symbol(:unknown(symbol)) | :symbol(:ambiguous(symbol, _)) => not table.can_read(symbol)
      and any part in parts {
        part.start == error.at and part.symbol is some(written) and written == symbol
      }
    :ambiguous_division(_) => any part in parts { part.start == error.at and part.is_unclear }
    else => true
  }
}
