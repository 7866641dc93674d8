// The grammar of unit text. It knows nothing of the caller's tables.
//
//     product = operand { [ "·" | "/" ] operand }
//     operand = ( symbol | "1" | "(" product ")" ) [ exponent ]
//
// The result is a flat list and nothing recurses, so parentheses can nest to any depth.

import ./notation { is_symbol_char, is_times_sign }
import ./problem { ParseError }
import ./scanner { Scanner }

internal data Operand {
  symbol: Str?,      // It's none for a `1`, and for a group in parentheses.
  group: Size?,      // The index of the group that it's in, which comes earlier in the list.
  is_divisor: Bool,  // It follows a slash.
  start: Size,
  end: Size,  // This is after its exponent.
  exponent: Int? = none,
}

internal spec fn groups_come_first(operands: [Operand]) -> Bool {
  every index, operand in operands {
    if operand.group is some(group) { group < index }
  }
}

// Lists the operands in the order that they start.
internal fn read_operands(text: Str) -> List<Operand> fails ParseError {
  claim if succeeds { groups_come_first(result) }

  var input = Scanner.new(text), operands = List<Operand>(), is_divisor = false
  var group: Size? = none  // The innermost one that's still open.
  loop {
    decreases input.rest.size
    invariant groups_come_first(operands)
    invariant if group is some(open) { open < operands.size }

    input.skip_spaces()
    start = input.position()
    opens_group = input.eat(c => c == '(')
    symbol = if opens_group { none } else { read_symbol(edit input) }
    var latest: Size = operands.size
    operands.push(Operand { symbol, group, is_divisor, start, end: start })
    if opens_group {
      group = latest
      is_divisor = false
      continue
    }

    read_ending(edit input, edit operands[latest])
    while input.peek() == ')' {
      decreases input.rest.size
      invariant if group is some(open) { open < operands.size }

      latest = group else fail input.error(:unmatched_parenthesis)
      _ = input.eat(c => c == ')')
      group = operands[latest].group
      read_ending(edit input, edit operands[latest])
    }

    if input.rest.is_empty() { break }
    is_divisor = input.eat(c => c == '/')
    if not is_divisor { read_times(edit input, operands[latest]) }
  }

  if group is some(open) {
    fail ParseError { at: operands[open].start, problem: :unmatched_parenthesis }
  }

  operands
}

// Returns none for a `1`.
fn read_symbol(edit input: Scanner) -> Str? fails ParseError {
  symbol = input.eat_symbol()
  if symbol.is_empty() { fail input.error(:expected_unit) }
  if symbol == "1" { none } else { symbol }
}

// Reads an operand's exponent, if it has one, and any spaces after that.
fn read_ending(edit input: Scanner, edit operand: Operand) fails ParseError {
  operand.exponent = input.eat_exponent()
  operand.end = input.position()
  input.skip_spaces()
}

// A parenthesis alone isn't a multiplication, or the `bar(g)` of a gauge would be read as bar times
// gram. An exponent is enough before a symbol, as in `m²K`, but the 1 in `m²1` may be its digit.
fn read_times(edit input: Scanner, previous: Operand) fails ParseError {
  if input.eat(is_times_sign) or input.position() > previous.end { return }

  is_before_symbol = input.peek() is some(next) and is_symbol_char(next) and not next.is_digit()
  if previous.exponent is none or not is_before_symbol { fail input.error(:expected_operator) }
}

// Returns each operand's own exponent times those of the groups around it. A slash negates
// just the operand after it.
internal fn full_exponents(operands: [Operand]) -> List<Int> fails ParseError {
  proved require groups_come_first(operands)
  claim if succeeds { result.size == operands.size }

  var exponents = List<Int>()
  for operand in operands {
    outer = if operand.group is some(group) { exponents[group] } else { 1 }
    sign = if operand.is_divisor { -1 } else { 1 }
    full = (operand.exponent else 1).checked_mul(sign)?.checked_mul(outer)
    exponents.push(full else fail ParseError { at: operand.start, problem: :exponent_too_large })
  }

  exponents
}
