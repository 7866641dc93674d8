// The grammar of unit text. It knows nothing of the caller's tables.

import ./notation { is_symbol_char, is_times_sign }
import ./problem { ParseError }
import ./scanner { Scanner }

// A symbol with its exponent.
internal data Operand { symbol: Str, start: Size, exponent: Int }

// Lists the operands in the order that they're written.
internal fn read_operands(text: Str) -> List<Operand> fails ParseError {
  var input = Scanner.new(text), operands = List<Operand>()
  loop {
    input.skip_spaces()
    start = input.position()
    symbol = input.eat_while(is_symbol_char)
    if symbol.is_empty() { fail input.error(:expected_unit) }

    exponent = input.eat_exponent()
    operands.push(Operand { symbol, start, exponent: exponent else 1 })

    end = input.position()
    input.skip_spaces()
    if input.rest.is_empty() { return operands }

    is_apart = input.position() > end or (exponent is not none and can_follow_exponent(input))
    if not input.eat(is_times_sign) and not is_apart { fail input.error(:expected_operator) }
  }
}

// An exponent ends a symbol, so `m²K` needs no sign. But the 1 in `m²1` may be meant as a digit.
fn can_follow_exponent(input: Scanner) -> Bool {
  input.peek() is some(next) and is_symbol_char(next) and not next.is_digit()
}
