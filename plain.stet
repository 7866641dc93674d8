// Reads plain exponents, as in `m2` and `s-1`. The syntax leaves them in their symbols, since only
// the table can tell `m2` from `CO2`.
//
// A symbol that ends in a whole number has a stem, which is all that comes before it. `find_stem`
// finds that from the spelling alone, `find_plain_stem` asks the table whether the number is an
// exponent, and `read_plain_exponents` then leaves the stem as the symbol.

part of tables

const plain_digits = ascii_set("0123456789")

// Returns the `s` of `s-1`. It's none if the symbol doesn't end in a number, or is nothing but one.
fn find_stem(symbol: Str) -> Str? {
  claim result == stem_of(symbol)

  signed = symbol.trim_end_chars(plain_digits)
  if signed.size == symbol.size { return none }
  stem = signed.strip_suffix("-") else signed.strip_suffix("−") else signed.trim_suffix("+")
  if stem.is_empty() { none } else { stem }
}

// Returns the symbol's stem, if its number is a plain exponent. The table comes first, so the 2 of
// a listed `CO2` isn't one, even after a prefix that only `CO` accepts.
fn Table.find_plain_stem(self, symbol: Str) -> Str? {
  from symbol
  claim result == @plain_stem_of(symbol)

  stem = try find_stem(symbol)
  if not @readings(symbol).is_empty() { return none }
  number = symbol.last_bytes(symbol.size - stem.size)
  if @readings(stem).any(each => not @has_unit(each.unit + number)) { stem } else { none }
}

// Returns every way to read a symbol's stem. They're rivals to any readings of the symbol itself.
fn Table.stem_readings(self, symbol: Str) -> List<Reading> {
  claim every reading: Reading { result.has(reading) == @is_stem_reading(symbol, reading) }
  claim if result.size > 1 { result[0] != result[1] }

  if find_stem(symbol) is some(stem) { @readings(stem) } else { [] }
}

// Moves each plain exponent out of its symbol, which leaves just what a superscript would have.
internal fn read_plain_exponents(
  table: Table,
  take operands: List<Operand>,
  text: ProofOnly<List<u8>>,
) -> List<Operand> fails ParseError {
  proved require are_parts(parts_of(text), operands) and are_between_chars(text, operands)
  proved require Size.of(text.size) is not none
  proved require groups_come_first(operands) and groups_have_no_symbol(operands)
  claim if succeeds { are_parts(parts_under(table, text), result) }
  claim if succeeds {
    are_between_chars(text, result) and groups_come_first(result)
  }

  claim if fails error {
    error.problem is :exponent_too_large
      and any part in parts_under(table, text) { not fits(part.written) }
  }

  claim if fails error { text.is_boundary(error.at) }

  spec before = operands
  for index in 0..operands.size {
    invariant every i in 0..index { is_exponent_moved(table, before[i], operands[i]) }

    proof huge_is_in_part(table, text, index, operands[index])
    read_plain_exponent(table, edit operands[index])
  }

  prove every index, operand in operands { is_part(parts_under(table, text), index, operand) } by {
    moved_is_part(table, parts_of(text), index, before[index], operand)
  }

  operands
}

fn read_plain_exponent(table: Table, edit operand: Operand) fails ParseError {
  proved require if operand.symbol is some(symbol) {
    Size.of(operand.start + symbol.size) is not none
  }

  claim if succeeds { is_exponent_moved(table, old operand, operand) }
  claim if fails error {
    error.problem is :exponent_too_large and has_huge_exponent(table, old operand, error.at)
  }

  if operand.exponent is not none { return }
  symbol = operand.symbol else return
  stem = table.find_plain_stem(symbol) else return
  proof number_follows_stem(symbol)
  operand.exponent = plain_number(symbol.last_bytes(symbol.size - stem.size)) catch e {
    fail ParseError { at: operand.start + stem.size, problem: e.problem }
  }

  operand.symbol = stem
}

// Reads the number of a plain exponent, such as the `-1` of `s-1`.
fn plain_number(written: Str) -> Int fails ParseError {
  spec number = number_at(written, 0, false)

  claim succeeds == (number is some(found) and fits(found.value))
  claim if succeeds and number is some(found) { result == found.value }
  claim if fails error { number is none or error.problem is :exponent_too_large }

  var input = Scanner.new(written)
  input.signed_number(is_raised: false)
}

// Whether it's a reading of the symbol's stem.
pub spec fn Table.is_stem_reading(self, symbol: [u8], reading: Reading) -> Bool {
  stem_of(symbol) is some(stem) and @is_reading(stem, reading)
}

// It's `has_unit`, for bytes that may be too long for a text, or not valid as one.
pub spec fn Table.lists(self, spelling: [u8]) -> Bool {
  any unit: Text { @has_unit(unit) and unit == spelling }
}

// Whether the stem has a reading whose unit doesn't spell a listed one with the number after it.
pub spec fn Table.takes_exponent(self, stem: [u8], number: [u8]) -> Bool {
  any reading: Reading {
    @is_reading(stem, reading) and not @lists(reading.unit + number)
  }
}

// A number is a plain exponent if the stem can take it, and the table doesn't know the symbol with
// it.
pub spec fn Table.plain_stem_of(self, symbol: [u8]) -> List<u8>? {
  stem = try stem_of(symbol)
  if @takes_exponent(stem, symbol[stem.size..]) and not @knows(symbol) { stem } else { none }
}

// A text's operands, once the table has said which of them have plain exponents.
pub spec fn parts_under(table: Table, text: [u8]) -> List<Part> {
  parts_of(text).map(part => with_plain_exponent(table, part))
}

// Without an exponent, the part was worked out as if it had 1.
pub spec fn with_plain_exponent(table: Table, part: Part) -> Part {
  if part.has_exponent { return part }
  symbol = part.symbol else return part
  stem = table.plain_stem_of(symbol) else return part
  number = number_at(symbol[stem.size..], 0, false) else return part
  Part {
    ..part,
    symbol: stem,
    has_exponent: true,
    written: number.value,
    own: part.own * number.value,
    exponent: part.exponent * number.value,
  }
}
