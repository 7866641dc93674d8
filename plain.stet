// Reads plain exponents, as in `m2` and `s-1`. The syntax leaves them in their symbols, since only
// the table can tell `m2` from `CO2`.

import ./problem { ParseError }
import ./scanner { plain_number }
import ./symbols { Table }
import ./syntax { Operand }

// Moves each plain exponent out of its symbol, which leaves just what a superscript would have.
internal fn split_exponents(table: Table, take operands: List<Operand>) -> List<Operand>
    fails ParseError {
  for edit operand in operands {
    if operand.exponent is none
        and operand.symbol is some(symbol)
        and table.before_exponent(symbol) is some(stem) {
      operand.exponent = plain_number(symbol.last_bytes(symbol.size - stem.size)) catch e {
        fail ParseError { at: operand.start + stem.size, problem: e.problem }
      }

      operand.symbol = stem
    }
  }

  operands
}
