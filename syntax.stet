// Reads unit text as grammar.stet defines it. It knows nothing of the caller's tables.
//
//     product = operand { [ "·" | "/" ] operand }
//     operand = ( symbol | "1" | "(" product ")" ) [ exponent ]
//
// The result is a flat list and nothing recurses, so parentheses can nest to any depth.

part proofs/syntax

import ./grammar {
  Part, after_all, after_spaces, base_end, exponent_at, exponents_fit, fits, has_huge_number,
  inside, is_at, is_well_formed, join_at, parts_from, parts_of, product_end, symbol_at,
}
import ./notation { is_symbol_char, is_times_sign }
import ./problem { ParseError }
import ./scanner { Scanner, is_exponent_fault }

internal data Operand {
  symbol: Str?,      // It's none for a `1`, and for a group in parentheses.
  group: Size?,      // The index of the group that it's in, which comes earlier in the list.
  is_divisor: Bool,  // It follows a slash.
  start: Size,
  end: Size,  // This is after its exponent.
  exponent: Int? = none,
  is_last: Bool = false,  // Nothing follows it in its group.
}

internal spec fn groups_come_first(operands: [Operand]) -> Bool {
  every index, operand in operands {
    if operand.group is some(group) { group < index }
  }
}

internal spec fn groups_have_no_symbol(operands: [Operand]) -> Bool {
  every operand in operands {
    if operand.group is some(group) { group < operands.size and operands[group].symbol is none }
  }
}

internal spec fn are_between_chars(text: [u8], operands: [Operand]) -> Bool {
  every operand in operands {
    text.is_boundary(operand.start) and text.is_boundary(operand.end)
  }
}

// Whether the operand at `index` says what the grammar's part at that index does.
internal spec fn is_part(parts: [Part], index: Int, operand: Operand) -> Bool {
  0 <= index < parts.size
    and operand.start == parts[index].start
    and operand.symbol == parts[index].symbol
    and (operand.exponent is not none) == parts[index].has_exponent
    and (operand.exponent else 1) == parts[index].written
    and parts[index].own == parts[index].written * (if operand.is_divisor { -1 } else { 1 })
    and parts[index].exponent == parts[index].own * outer_exponent(parts, operand.group)
    and parts[index].is_unclear == (operand.is_divisor and not operand.is_last)
}

internal spec fn are_parts(parts: [Part], operands: [Operand]) -> Bool {
  operands.size == parts.size
    and every index, operand in operands { is_part(parts, index, operand) }
}

internal spec fn outer_exponent(parts: [Part], group: Size?) -> Int {
  if group is some(open) and open < parts.size { parts[open].exponent } else { 1 }
}

// Lists the operands in the order that they start.
internal fn read_operands(text: Str) -> List<Operand> fails ParseError {
  claim if succeeds { is_well_formed(text) and groups_come_first(result) }
  claim if succeeds { groups_have_no_symbol(result) }
  claim if succeeds {
    are_parts(parts_of(text), result) and are_between_chars(text, result)
  }

  claim if fails error {
    if error.problem is :exponent_too_large {
      has_huge_number(text)
        and if is_well_formed(text) {
          any part in parts_of(text) { not fits(part.written) }
        }
    } else {
      error.problem.is_syntax() and not is_well_formed(text)
    }
  }

  claim if fails error { text.is_boundary(error.at) }
  claim terminates

  var input = Scanner.new(text), operands = List<Operand>(), is_divisor = false
  var group: Size? = none  // The innermost one that's still open.
  proof first_is_placed(text)
  loop {
    decreases input.rest.size
    invariant input.text == text and groups_come_first(operands)
    invariant is_progress(text, operands)
    invariant is_innermost(operands, operands.size, group)
    invariant continues(text, operands, group, after_spaces(text, input.position()))
    invariant if is_well_formed(text) {
      is_placed(text, operands.size, after_spaces(text, input.position()), is_divisor, group)
    }

    input.skip_spaces()
    start = input.position()
    opens_group = input.eat(c => c == '(')
    symbol = if opens_group { none } else { read_symbol(edit input) }
    var latest: Size = operands.size
    operands.push(Operand { symbol, group, is_divisor, start, end: start })
    prove is_progress(text, operands)
    proof inner_is_placed(text, latest, operands[latest])
    if opens_group {
      prove if is_well_formed(text) { product_end(text, inside(text, start)) is not none }
      group = latest
      is_divisor = false
      continue
    }

    proof written_is_in_part(text, latest, operands[latest])
    read_ending(edit input, edit operands[latest])
    while input.peek() == ')' {
      decreases input.rest.size
      invariant input.text == text and groups_come_first(operands)
      invariant latest < operands.size and operands[latest].group == group
      invariant start < input.position()
      invariant is_finished(text, operands[latest])  // Its exponent has been read.
      invariant is_progress(text, operands)
      invariant is_innermost(operands, operands.size, group)
      invariant input.position() == after_spaces(text, operands[latest].end)
      invariant if is_well_formed(text) { operands.size == after_part(text, latest) }

      proof next_is_placed(text, latest, operands[latest])
      prove product_end(text, operands[latest].start) == input.position()
      latest = group else fail input.error(:unmatched_parenthesis)
      input.advance()
      prove base_end(text, operands[latest].start) == input.position()
      group = operands[latest].group
      proof written_is_in_part(text, latest, operands[latest])  // A group's exponent comes next.
      read_ending(edit input, edit operands[latest])
    }

    proof next_is_placed(text, latest, operands[latest])

    // At the text's end, this operand is the last of its product.
    prove if input.rest.is_empty() { product_end(text, operands[latest].start) == text.size }
    if input.rest.is_empty() { break }
    is_divisor = read_join(edit input, operands[latest])
    proof product_goes_on(text, operands[latest])

    // The next operand is in the same product as this one.
    prove product_end(text, after_spaces(text, input.position()))
      == product_end(text, operands[latest].start)
  }

  if group is some(open) {
    prove product_end(text, inside(text, operands[open].start)) == text.size
    prove base_end(text, operands[open].start) is none
    prove product_end(text, operands[open].start) is none
    prove text.is_boundary(operands[open].start)  // It's where a parenthesis is.
    fail ParseError { at: operands[open].start, problem: :unmatched_parenthesis }
  }

  prove is_well_formed(text)
  prove every index, operand in operands {
    is_part(parts_of(text), index, operand)
      and text.is_boundary(operand.start)
      and text.is_boundary(operand.end)
  } by {
    finished_is_part(text, index, operand)
  }

  operands
}

// Returns none for a `1`.
fn read_symbol(edit input: Scanner) -> Str? fails ParseError {
  spec start = (old input).position()

  claim input.text == old input.text
  claim succeeds == is_at(input.text, start, :symbol)
  claim if succeeds {
    input.position() == after_all(input.text, start, :symbol)
      and result == symbol_at(input.text, start)
  }

  claim if fails error { error.problem is :expected_unit }
  claim if fails error { input.text.is_boundary(error.at) }

  symbol = input.eat_symbol()
  if symbol.is_empty() { fail input.error(:expected_unit) }
  if symbol == "1" { none } else { symbol }
}

// Reads an operand's exponent, if it has one, and any spaces after that.
fn read_ending(edit input: Scanner, edit operand: Operand) fails ParseError {
  claim input.text == old input.text
  claim operand == Operand {
    ..old operand,
    exponent: operand.exponent,
    end: operand.end,
    is_last: operand.is_last,
  }

  claim if succeeds {
    has_ending(input.text, operand, (old input).position())
      and input.position() == after_spaces(input.text, operand.end)
  }

  claim if fails error {
    is_exponent_fault(input.text, (old input).position(), error.problem)
  }

  claim if fails error { input.text.is_boundary(error.at) }

  operand.exponent = input.eat_exponent()
  operand.end = input.position()
  input.skip_spaces()
  operand.is_last = input.rest.is_empty() or input.peek() == ')'
}

// Reads what joins two operands, and returns whether it's a slash.
fn read_join(edit input: Scanner, previous: Operand) -> Bool fails ParseError {
  spec written = join_at(old input.text, previous.end, previous.exponent is not none)

  proved require input.position() == after_spaces(input.text, previous.end)
  proved require not input.rest.is_empty() and not is_at(input.text, input.position(), :close)
  claim input.text == old input.text
  claim input.position() >= (old input).position()
  claim succeeds == (written is not none)
  claim if succeeds and written is some(join) {
    not join.is_last
      and result == join.is_slash
      and after_spaces(input.text, input.position()) == join.next
  }

  claim if fails error { error.problem is :expected_operator | :symbol_touches_zero }
  claim if fails error { input.text.is_boundary(error.at) }

  if input.eat(c => c == '/') { return true }
  if input.eat(is_times_sign) or input.position() > previous.end { return false }

  // A parenthesis alone isn't a multiplication, or the `bar(g)` of a gauge would be read as bar
  // times gram. An exponent is enough before a symbol, as in `m²K`, but the 1 in `m²1` may be its
  // digit.
  is_before_symbol = input.peek() is some(next) and is_symbol_char(next) and not next.is_digit()
  if previous.exponent is none or not is_before_symbol { fail input.error(:expected_operator) }

  // The `⁰` of `kg⁰K` is likely meant as a degree sign, and as an exponent it would delete the
  // `kg`.
  if input.text.bytes[..previous.end].ends_with("⁰") { fail input.error(:symbol_touches_zero) }
  false
}

// Returns each operand's own exponent times those of the groups around it. A slash negates
// just the operand after it.
internal fn full_exponents(operands: [Operand], parts: ProofOnly<List<Part>>) -> List<Int>
    fails ParseError {
  proved require groups_come_first(operands) and are_parts(parts, operands)
  claim succeeds == exponents_fit(parts)
  claim if succeeds { result.size == operands.size }
  claim if succeeds {
    every index, part in parts { result[index] == part.exponent }
  }

  claim if fails error {
    error.problem is :exponent_too_large and operands.any(operand => operand.start == error.at)
  }

  var exponents = List<Int>()
  for index, operand in operands {
    invariant exponents.size == index
    invariant every i in 0..index {
      exponents[i] == parts[i].exponent and fits(parts[i].own) and fits(parts[i].written)
    }

    outer = if operand.group is some(group) { exponents[group] } else { 1 }
    sign = if operand.is_divisor { -1 } else { 1 }
    full = (operand.exponent else 1).checked_mul(sign)?.checked_mul(outer)
    exponents.push(full else fail ParseError { at: operand.start, problem: :exponent_too_large })
  }

  exponents
}
