// Why the loop in `read_operands` reads what the recursive grammar does.

part of syntax

// Whether the product that goes on at `at` ends where the whole of its group does.
spec fn continues(text: [u8], operands: [Operand], group: Size?, at: Int) -> Bool {
  (if is_well_formed(text) { product_end(text, at) is not none })
    and if group is some(open) {
      open < operands.size
        and is_at(text, operands[open].start, :open)
        and product_end(text, at) == product_end(text, inside(text, operands[open].start))
    } else {
      product_end(text, at) == product_end(text, after_spaces(text, 0))
    }
}

// Whether the operand has the exponent that's written at `at`, and knows what follows that.
spec fn has_ending(text: [u8], operand: Operand, at: Int) -> Bool {
  exponent_at(text, at) is some(exponent)
    and (operand.exponent else 1) == exponent.value
    and (operand.exponent is none) == (exponent.end == at)
    and operand.end == exponent.end
    and text.is_boundary(operand.end)
    and operand.is_last
      == (after_spaces(text, operand.end) == text.size
        or is_at(text, after_spaces(text, operand.end), :close))
}

spec fn is_finished(text: [u8], operand: Operand) -> Bool {
  base_end(text, operand.start) is some(end) and has_ending(text, operand, end)
}

proof fn product_goes_on(text: [u8], operand: Operand) {
  require is_finished(text, operand)
  claim if join_at(text, operand.end, operand.exponent is not none) is some(join)
      and not join.is_last {
    product_end(text, join.next) == product_end(text, operand.start)
  }
}

// The index after the last part that's inside the one at `index`.
spec fn after_part(text: [u8], index: Int) -> Int {
  part = parts_of(text).get(index) else return index + 1
  if not is_at(text, part.start, :open) { return index + 1 }
  index + 1 + parts_from(text, inside(text, part.start), false, part.exponent).size
}

spec fn group_limit(text: [u8], group: Size?) -> Int {
  if group is some(open) { after_part(text, open) } else { parts_of(text).size }
}

// Whether the parts from `index` to the end of their group are those that the text has from `at`.
spec fn is_placed(text: [u8], index: Int, at: Int, is_divisor: Bool, group: Size?) -> Bool {
  opaque

  parts = parts_of(text)
  product_end(text, at) is not none
    and 0 <= index <= group_limit(text, group) <= parts.size
    and parts[index..group_limit(text, group)]
      == parts_from(text, at, is_divisor, outer_exponent(parts, group))
}

proof fn first_is_placed(text: [u8]) {
  claim if is_well_formed(text) { is_placed(text, 0, after_spaces(text, 0), false, none) }
}

proof fn inner_is_placed(text: [u8], index: Size, operand: Operand) {
  claim if is_placed(text, index, operand.start, operand.is_divisor, operand.group) {
    if is_at(text, operand.start, :open) {
      is_placed(text, index + 1, inside(text, operand.start), false, index)
    } else {
      after_part(text, index) == index + 1
    }
  }
}

proof fn next_is_placed(text: [u8], index: Size, operand: Operand) {
  require is_finished(text, operand)
  claim if is_placed(text, index, operand.start, operand.is_divisor, operand.group) {
    join_at(text, operand.end, operand.exponent is not none) is some(join)
      and if operand.is_last {
        after_part(text, index) == group_limit(text, operand.group)
      } else {
        is_placed(text, after_part(text, index), join.next, join.is_slash, operand.group)
      }
  }
}

proof fn finished_is_part(text: [u8], index: Size, operand: Operand) {
  require is_finished(text, operand), operand.symbol == symbol_at(text, operand.start)
  claim if is_placed(text, index, operand.start, operand.is_divisor, operand.group) {
    is_part(parts_of(text), index, operand) and text.is_boundary(operand.start)
  }
}

proof fn written_is_in_part(text: [u8], index: Size, operand: Operand) {
  claim if is_placed(text, index, operand.start, operand.is_divisor, operand.group) {
    base_end(text, operand.start) is some(end)
      and exponent_at(text, end) is some(written)
      and index < parts_of(text).size
      and parts_of(text)[index].written == written.value
  }
}

// A group has no end until its parenthesis closes.
spec fn is_open(operand: Operand) -> Bool { operand.end == operand.start }

// Whether no operand before `limit` is open, apart from `group` and those before that.
spec fn is_innermost(operands: [Operand], limit: Int, group: Size?) -> Bool {
  every index, operand in operands {
    if index < limit and is_open(operand) { group is some(open) and index <= open }
  }
}

// What's known of the operands that have been read so far.
spec fn is_progress(text: [u8], operands: [Operand]) -> Bool {
  opaque

  every index, operand in operands {
    continues(text, operands, operand.group, operand.start)
      and operand.symbol == symbol_at(text, operand.start)
      and is_innermost(operands, index, operand.group)
      and (is_open(operand) or is_finished(text, operand))
      and if is_well_formed(text) {
        is_placed(text, index, operand.start, operand.is_divisor, operand.group)
      }
  }
}
