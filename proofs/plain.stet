// Why `read_plain_exponents` gives the parts that `parts_under` does.

part of tables

proof fn digits_reach_end(text: [u8], at: Int, so_far: Int) {
  require 0 <= at <= text.size, every i in at..text.size { '0' <= text[i] <= '9' }
  decreases text.size - at
  claim digits_at(text, at, false, so_far).end == text.size

  if at < text.size {
    digits_reach_end(text, at + 1, so_far * 10 + Int(text[at]) - Int('0'))
  }
}

// All that follows a stem is one number, of the kind that can follow a `^`.
proof fn number_follows_stem(symbol: [u8]) {
  claim if stem_of(symbol) is some(stem) {
    symbol.is_boundary(stem.size)
      and number_at(symbol[stem.size..], 0, false) is some(number)
      and stem.size + number.end == symbol.size
  }

  if stem_of(symbol) is some(stem) {
    digits_reach_end(symbol[stem.size..], digits_start(symbol, symbol.size) - stem.size, 0)
  }
}

// Whether `after` is `before` with its plain exponent, if it has one, moved out of its symbol.
spec fn is_exponent_moved(table: Table, before: Operand, after: Operand) -> Bool {
  if before.exponent is none
      and before.symbol is some(symbol)
      and table.plain_stem_of(symbol) is some(stem) {
    number_at(symbol.bytes[stem.size..], 0, false) is some(number)
      and after == Operand { ..before, symbol: after.symbol, exponent: after.exponent }
      and after.symbol == stem
      and after.exponent == number.value
  } else {
    after == before
  }
}

// Whether the operand has a plain exponent that begins at `at`, and doesn't fit in 64 bits.
spec fn has_huge_exponent(table: Table, operand: Operand, at: Int) -> Bool {
  operand.exponent is none
    and operand.symbol is some(symbol)
    and table.plain_stem_of(symbol) is some(stem)
    and number_at(symbol.bytes[stem.size..], 0, false) is some(number)
    and not fits(number.value)
    and at == operand.start + stem.size
}

proof fn huge_is_in_part(table: Table, text: [u8], index: Size, operand: Operand) {
  require is_part(parts_of(text), index, operand)
  claim if operand.symbol is some(symbol) { operand.start + symbol.size <= text.size }
  claim every at: Int {
    if has_huge_exponent(table, operand, at) {
      text.is_boundary(at) and not fits(parts_under(table, text)[index].written)
    }
  }

  // The number starts between two characters of its symbol.
  if operand.symbol is some(symbol) { number_follows_stem(symbol) }
}

proof fn moved_is_part(table: Table, parts: [Part], index: Size, before: Operand, after: Operand) {
  require is_part(parts, index, before), is_exponent_moved(table, before, after)
  require if before.group is some(open) { open < parts.size and parts[open].symbol is none }
  claim is_part(parts.map(part => with_plain_exponent(table, part)), index, after)
}
