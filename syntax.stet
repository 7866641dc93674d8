// The grammar of unit text. It knows nothing of the caller's tables.
//
//     product = operand { [ "·" | "/" ] operand }
//     operand = ( symbol | "1" | "(" product ")" ) [ exponent ]
//
// The result is a flat list and nothing recurses, so parentheses can nest to any depth.

import ./grammar {
  after_all, after_spaces, base_end, exponent_at, fits, has_huge_number, inside, is_at,
  is_well_formed, join_at, product_end,
}
import ./notation { is_symbol_char, is_times_sign }
import ./problem { ParseError }
import ./scanner { Scanner }

internal data Operand {
  symbol: Str?,      // It's none for a `1`, and for a group in parentheses.
  group: Size?,      // The index of the group that it's in, which comes earlier in the list.
  is_divisor: Bool,  // It follows a slash.
  start: Size,
  end: Size,  // This is after its exponent.
  exponent: Int? = none,
  is_last: Bool = false,  // Nothing follows it in its group.
}

internal spec fn groups_come_first(operands: [Operand]) -> Bool {
  every index, operand in operands {
    if operand.group is some(group) { group < index }
  }
}

// Whether the product that goes on at `at` ends where the whole of its group does.
spec fn continues(text: [u8], operands: [Operand], group: Size?, at: Int) -> Bool {
  (if is_well_formed(text) { product_end(text, at) is not none })
    and if group is some(open) {
      open < operands.size
        and is_at(text, operands[open].start, :open)
        and product_end(text, at) == product_end(text, inside(text, operands[open].start))
    } else {
      product_end(text, at) == product_end(text, after_spaces(text, 0))
    }
}

// Whether the operand has the exponent that's written at `at`, and knows what follows that.
spec fn has_ending(text: [u8], operand: Operand, at: Int) -> Bool {
  exponent_at(text, at) is some(exponent)
    and (operand.exponent else 1) == exponent.value
    and (operand.exponent is none) == (exponent.end == at)
    and operand.end == exponent.end
    and operand.is_last
      == (after_spaces(text, operand.end) == text.size
        or is_at(text, after_spaces(text, operand.end), :close))
}

spec fn is_finished(text: [u8], operand: Operand) -> Bool {
  base_end(text, operand.start) is some(end) and has_ending(text, operand, end)
}

// Lists the operands in the order that they start.
internal fn read_operands(text: Str) -> List<Operand> fails ParseError {
  claim if succeeds { is_well_formed(text) and groups_come_first(result) }
  claim if fails error {
    if error.problem is :exponent_too_large {
      has_huge_number(text)
    } else {
      error.problem.is_syntax() and not is_well_formed(text)
    }
  }

  claim terminates

  var input = Scanner.new(text), operands = List<Operand>(), is_divisor = false
  var group: Size? = none  // The innermost one that's still open.
  loop {
    decreases input.rest.size
    invariant input.text == text and groups_come_first(operands)
    invariant every operand in operands { continues(text, operands, operand.group, operand.start) }
    invariant continues(text, operands, group, after_spaces(text, input.position()))

    input.skip_spaces()
    start = input.position()
    opens_group = input.eat(c => c == '(')
    symbol = if opens_group { none } else { read_symbol(edit input) }
    var latest: Size = operands.size
    operands.push(Operand { symbol, group, is_divisor, start, end: start })
    if opens_group {
      group = latest
      is_divisor = false
      continue
    }

    read_ending(edit input, edit operands[latest])
    while input.peek() == ')' {
      decreases input.rest.size
      invariant input.text == text and groups_come_first(operands)
      invariant every operand in operands {
        continues(text, operands, operand.group, operand.start)
      }

      invariant latest < operands.size and operands[latest].group == group
      invariant start < input.position()
      invariant is_finished(text, operands[latest])
      invariant input.position() == after_spaces(text, operands[latest].end)

      prove product_end(text, operands[latest].start) == input.position()
      latest = group else fail input.error(:unmatched_parenthesis)
      input.advance()
      prove base_end(text, operands[latest].start) == input.position()
      group = operands[latest].group
      read_ending(edit input, edit operands[latest])
    }

    if input.rest.is_empty() { break }
    is_divisor = read_join(edit input, operands[latest])
  }

  if group is some(open) {
    prove product_end(text, inside(text, operands[open].start)) == text.size
    prove base_end(text, operands[open].start) is none
    prove product_end(text, operands[open].start) is none
    fail ParseError { at: operands[open].start, problem: :unmatched_parenthesis }
  }

  operands
}

// Returns none for a `1`.
fn read_symbol(edit input: Scanner) -> Str? fails ParseError {
  spec start = (old input).position()

  claim input.text == old input.text
  claim succeeds == is_at(input.text, start, :symbol)
  claim if succeeds { input.position() == after_all(input.text, start, :symbol) }
  claim if fails error { error.problem is :expected_unit }

  symbol = input.eat_symbol()
  if symbol.is_empty() { fail input.error(:expected_unit) }
  if symbol == "1" { none } else { symbol }
}

// Reads an operand's exponent, if it has one, and any spaces after that.
fn read_ending(edit input: Scanner, edit operand: Operand) fails ParseError {
  spec written = exponent_at(old input.text, (old input).position())

  claim input.text == old input.text
  claim operand == Operand {
    ..old operand,
    exponent: operand.exponent,
    end: operand.end,
    is_last: operand.is_last,
  }

  claim if succeeds {
    has_ending(input.text, operand, (old input).position())
      and input.position() == after_spaces(input.text, operand.end)
  }

  claim if fails error {
    if written is some(exponent) {
      error.problem is :exponent_too_large and not fits(exponent.value)
    } else {
      error.problem is :expected_digits
    }
  }

  operand.exponent = input.eat_exponent()
  operand.end = input.position()
  input.skip_spaces()
  operand.is_last = input.rest.is_empty() or input.peek() == ')'
}

// Reads what joins two operands, and returns whether it's a slash.
fn read_join(edit input: Scanner, previous: Operand) -> Bool fails ParseError {
  spec written = join_at(old input.text, previous.end, previous.exponent is not none)

  proved require input.position() == after_spaces(input.text, previous.end)
  proved require not input.rest.is_empty() and not is_at(input.text, input.position(), :close)
  claim input.text == old input.text
  claim input.position() >= (old input).position()
  claim succeeds == (written is not none)
  claim if succeeds and written is some(join) {
    not join.is_last
      and result == join.is_slash
      and after_spaces(input.text, input.position()) == join.next
  }

  claim if fails error { error.problem is :expected_operator }

  if input.eat(c => c == '/') { return true }
  if input.eat(is_times_sign) or input.position() > previous.end { return false }

  // A parenthesis alone isn't a multiplication, or the `bar(g)` of a gauge would be read as bar
  // times gram. An exponent is enough before a symbol, as in `m²K`, but the 1 in `m²1` may be its
  // digit.
  is_before_symbol = input.peek() is some(next) and is_symbol_char(next) and not next.is_digit()
  if previous.exponent is none or not is_before_symbol { fail input.error(:expected_operator) }
  false
}

// Returns each operand's own exponent times those of the groups around it. A slash negates
// just the operand after it.
internal fn full_exponents(operands: [Operand]) -> List<Int> fails ParseError {
  proved require groups_come_first(operands)
  claim if succeeds { result.size == operands.size }
  claim if fails error { error.problem is :exponent_too_large }

  var exponents = List<Int>()
  for operand in operands {
    outer = if operand.group is some(group) { exponents[group] } else { 1 }
    sign = if operand.is_divisor { -1 } else { 1 }
    full = (operand.exponent else 1).checked_mul(sign)?.checked_mul(outer)
    exponents.push(full else fail ParseError { at: operand.start, problem: :exponent_too_large })
  }

  exponents
}
