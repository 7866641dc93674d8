// Reads plain exponents, as in `m2` and `s-1`. The syntax leaves them in their symbols, since only
// the table can tell `m2` from `CO2`.

part proofs/plain

import ./grammar { Part, after_char, digits_at, digits_start, fits, number_at, parts_of, stem_of }
import ./problem { ParseError }
import ./scanner { plain_number }
import ./tables { Table }
import ./syntax {
  Operand, are_between_chars, are_parts, groups_come_first, groups_have_no_symbol, is_part,
}

// A text's operands, once the table has said which of them have plain exponents.
pub spec fn parts_under(table: Table, text: [u8]) -> List<Part> {
  parts_of(text).map(part => with_plain_exponent(table, part))
}

// Without an exponent, the part was worked out as if it had 1.
pub spec fn with_plain_exponent(table: Table, part: Part) -> Part {
  if part.has_exponent { return part }
  symbol = part.symbol else return part
  stem = table.plain_base(symbol) else return part
  number = number_at(symbol[stem.size..], 0, false) else return part
  Part {
    ..part,
    symbol: stem,
    has_exponent: true,
    written: number.value,
    own: part.own * number.value,
    exponent: part.exponent * number.value,
  }
}

// Moves each plain exponent out of its symbol, which leaves just what a superscript would have.
internal fn split_exponents(
  table: Table,
  take operands: List<Operand>,
  text: ProofOnly<List<u8>>,
) -> List<Operand> fails ParseError {
  proved require are_parts(parts_of(text), operands) and are_between_chars(text, operands)
  proved require Size.of(text.size) is not none
  proved require groups_come_first(operands) and groups_have_no_symbol(operands)
  claim if succeeds { are_parts(parts_under(table, text), result) }
  claim if succeeds {
    are_between_chars(text, result) and groups_come_first(result)
  }

  claim if fails error {
    error.problem is :exponent_too_large
      and any part in parts_under(table, text) { not fits(part.written) }
  }

  claim if fails error { text.is_boundary(error.at) }

  spec before = operands
  for index in 0..operands.size {
    invariant every i in 0..index { is_split(table, before[i], operands[i]) }

    proof huge_is_in_part(table, text, index, operands[index])
    split_exponent(table, edit operands[index])
  }

  prove every index, operand in operands { is_part(parts_under(table, text), index, operand) } by {
    split_is_part(table, parts_of(text), index, before[index], operand)
  }

  operands
}

fn split_exponent(table: Table, edit operand: Operand) fails ParseError {
  proved require if operand.symbol is some(symbol) {
    Size.of(operand.start + symbol.size) is not none
  }

  claim if succeeds { is_split(table, old operand, operand) }
  claim if fails error {
    error.problem is :exponent_too_large and is_huge(table, old operand, error.at)
  }

  if operand.exponent is not none { return }
  symbol = operand.symbol else return
  stem = table.before_exponent(symbol) else return
  proof number_follows_stem(symbol)
  operand.exponent = plain_number(symbol.last_bytes(symbol.size - stem.size)) catch e {
    fail ParseError { at: operand.start + stem.size, problem: e.problem }
  }

  operand.symbol = stem
}
