// What unit text means, for claims to use. None of this runs, and it shares no code with the
// parser, so that a slip in one can't hide in the other.

pub spec type Kind = space | times | slash | open | close | caret | raised | symbol

pub spec fn kind_of(c: Char) -> Kind {
  match c {
    '\t'..='\r' | ' ' | '\u{85}' | '\u{a0}' | '\u{1680}' | '\u{2000}'..='\u{200a}' => :space
    '\u{2028}' | '\u{2029}' | '\u{202f}' | '\u{205f}' | '\u{3000}' => :space
    '·' | '⋅' | '∙' | '×' | '*' => :times
    '/' => :slash
    '(' => :open
    ')' => :close
    '^' => :caret
    '⁺' | '⁻' | '⁰' | '¹' | '²' | '³' | '⁴'..='⁹' => :raised
    else => :symbol
  }
}

pub spec fn is_symbol(text: Str) -> Bool {
  text.size > 0 and every c in text.chars { kind_of(c) is :symbol }
}

// Positions count bytes. There's no character at the end of the text.
pub spec fn char_at(text: [u8], at: Int) -> Char? {
  opaque

  claim if result is not none { 0 <= at and at + utf8_width(text[at]) <= text.size }

  if 0 <= at < text.size and utf8_whole(text, at) {
    Char.of(u32(utf8_point(text, at)))
  } else {
    none
  }
}

pub spec fn is_at(text: [u8], at: Int, kind: Kind) -> Bool {
  char_at(text, at) is some(c) and kind_of(c) == kind
}

pub spec fn after_char(text: [u8], at: Int) -> Int {
  if char_at(text, at) is none { at } else { at + utf8_width(text[at]) }
}

// Passes over any characters of one kind.
pub spec fn after_all(text: [u8], at: Int, kind: Kind) -> Int {
  decreases text.size - at
  claim result == at or at < result <= text.size
  claim not is_at(text, result, kind)

  if is_at(text, at, kind) { after_all(text, after_char(text, at), kind) } else { at }
}

// An exponent is written as in `^-2`, `**-2` or `^(-2)`, or raised as in `⁻²`.
pub spec fn digit_value(c: Char, is_raised: Bool) -> Int? {
  if not is_raised {
    return if '0' <= c <= '9' { Int(c) - Int('0') } else { none }
  }

  match c {
    '⁰' => 0
    '¹' => 1
    '²' => 2
    '³' => 3
    '⁴'..='⁹' => Int(c) - Int('⁴') + 4
    else => none
  }
}

// A whole number in a text, and the position after it.
pub spec data WrittenInt { value: Int, end: Int }

// Reads any digits, as the rest of a number that has come to `so_far`.
pub spec fn digits_at(text: [u8], at: Int, is_raised: Bool, so_far: Int) -> WrittenInt {
  decreases text.size - at
  claim result.end == at or at < result.end <= text.size
  claim if so_far >= 0 { result.value >= so_far }

  if char_at(text, at) is some(c) and digit_value(c, is_raised) is some(digit) {
    digits_at(text, after_char(text, at), is_raised, so_far * 10 + digit)
  } else {
    WrittenInt { value: so_far, end: at }
  }
}

// Reads an optional sign and then digits, or returns none if there are no digits.
pub spec fn number_at(text: [u8], at: Int, is_raised: Bool) -> WrittenInt? {
  sign = char_at(text, at)
  is_minus = if is_raised { sign == '⁻' } else { sign == '-' or sign == '−' }
  is_plus = if is_raised { sign == '⁺' } else { sign == '+' }
  first = if is_minus or is_plus { after_char(text, at) } else { at }
  digits = digits_at(text, first, is_raised, 0)
  if digits.end == first { return none }
  WrittenInt { value: if is_minus { -digits.value } else { digits.value }, end: digits.end }
}

// Where a `^` or a `**` ends, or none if neither is here.
pub spec fn power_sign_end(text: [u8], at: Int) -> Int? {
  if is_at(text, at, :caret) { return after_char(text, at) }
  if char_at(text, at) == '*' and char_at(text, at + 1) == '*' { at + 2 } else { none }
}

// The number of an exponent that begins at `at`, whatever comes after its digits.
pub spec fn exponent_number(text: [u8], at: Int) -> WrittenInt? {
  if is_at(text, at, :raised) { return number_at(text, at, true) }
  start = try power_sign_end(text, at)
  number_at(text, if is_at(text, start, :open) { after_char(text, start) } else { start }, false)
}

//     exponent = raised number | ( "^" | "**" ) ( number | "(" number ")" )
//
// An exponent that isn't written is 1. One that's begun and isn't finished is none.
pub spec fn exponent_at(text: [u8], at: Int) -> WrittenInt? {
  opaque

  claim if result is some(exponent) { exponent.end == at or at < exponent.end <= text.size }

  if is_at(text, at, :raised) { return exponent_number(text, at) }
  start = power_sign_end(text, at) else return WrittenInt { value: 1, end: at }
  number = try exponent_number(text, at)
  if not is_at(text, start, :open) { return number }
  if not is_at(text, number.end, :close) { return none }
  WrittenInt { value: number.value, end: after_char(text, number.end) }
}

// Where the ASCII digits that end at `end` begin.
pub spec fn digits_start(symbol: [u8], end: Int) -> Int {
  decreases end
  claim result == end or 0 <= result < end <= symbol.size
  claim every i in result..end { '0' <= symbol[i] <= '9' }
  claim not (0 < result <= symbol.size and '0' <= symbol[result - 1] <= '9')

  if 0 < end <= symbol.size and '0' <= symbol[end - 1] <= '9' {
    digits_start(symbol, end - 1)
  } else {
    end
  }
}

// A symbol's stem is what comes before the digits that it ends in, and before their sign. It has
// none if it has no such digits, or nothing else. The table says whether they're a plain exponent.
pub spec fn stem_of(symbol: [u8]) -> List<u8>? {
  opaque

  claim if result is some(stem) { 0 < stem.size < symbol.size and stem == symbol[..stem.size] }

  first = digits_start(symbol, symbol.size)
  end = if first >= 1 and symbol[first - 1] is '-' | '+' {
    first - 1
  } else if first >= 3 and symbol[first - 3..first] == "−" {
    first - 3
  } else {
    first
  }

  if 0 < end and first < symbol.size { symbol[..end] } else { none }
}

pub spec fn fits(exponent: Int) -> Bool { -(1 << 63) <= exponent < 1 << 63 }

pub spec fn after_spaces(text: [u8], at: Int) -> Int { after_all(text, at, :space) }

// What comes after an operand: the end of its product, or another operand that starts at `next`.
pub spec data Join { is_last: Bool = false, is_slash: Bool = false, next: Int }

// Returns none if what touches the operand that ends at `end` mustn't do so.
pub spec fn join_at(text: [u8], end: Int, has_exponent: Bool) -> Join? {
  claim if result is some(join) { join.next == end or end < join.next <= text.size }

  at = after_spaces(text, end)
  if at == text.size or is_at(text, at, :close) { return Join { is_last: true, next: at } }

  after_sign = after_spaces(text, after_char(text, at))
  if is_at(text, at, :slash) { return Join { is_slash: true, next: after_sign } }
  if is_at(text, at, :times) { return Join { next: after_sign } }

  is_digit = char_at(text, at) is some(c) and '0' <= c <= '9'
  is_after_zero = 3 <= end <= text.size and text[end - 3..end] == "⁰"
  may_touch = has_exponent and is_at(text, at, :symbol) and not is_digit and not is_after_zero
  if at > end or may_touch { Join { next: at } } else { none }
}

// Where the first operand of the group that opens at `open` starts.
pub spec fn inside(text: [u8], open: Int) -> Int { after_spaces(text, after_char(text, open)) }

//     base = symbol | "(" product ")"
pub spec fn base_end(text: [u8], at: Int) -> Int? {
  opaque

  decreases (text.size - at, 0)
  claim if result is some(end) { 0 <= at < end <= text.size }

  if is_at(text, at, :symbol) { return after_all(text, at, :symbol) }
  if not is_at(text, at, :open) { return none }
  close = try product_end(text, inside(text, at))
  if is_at(text, close, :close) { after_char(text, close) } else { none }
}

//     product = base [ exponent ] [ join product ]
pub spec fn product_end(text: [u8], at: Int) -> Int? {
  opaque

  decreases (text.size - at, 1)
  claim if result is some(end) { 0 <= at < end <= text.size }

  end = try base_end(text, at)
  exponent = try exponent_at(text, end)
  join = try join_at(text, exponent.end, exponent.end > end)
  if join.is_last { join.next } else { product_end(text, join.next) }
}

pub spec fn is_well_formed(text: [u8]) -> Bool {
  product_end(text, after_spaces(text, 0)) == text.size
}

// Whether the number of an exponent that begins here doesn't fit in 64 bits, just as it's written.
pub spec fn is_huge_at(text: [u8], at: Int) -> Bool {
  opaque

  claim if result { 0 <= at < text.size }
  claim if exponent_at(text, at) is some(exponent) { result == not fits(exponent.value) }

  exponent_number(text, at) is some(number) and not fits(number.value)
}

pub spec fn has_huge_number(text: [u8]) -> Bool {
  any at in 0..text.size { is_huge_at(text, at) }
}

// One operand of a text: a symbol, a `1` or a group in parentheses.
pub spec data Part {
  start: Int,
  symbol: List<u8>?,  // It's none for a `1`, and for a group.
  has_exponent: Bool,
  written: Int,      // Its exponent as it's written.
  own: Int,          // The same, but negated after a slash.
  exponent: Int,     // That times the exponent of the group that it's in.
  is_unclear: Bool,  // It follows a slash, and isn't the last of its group.
}

pub spec fn symbol_at(text: [u8], at: Int) -> List<u8>? {
  if not is_at(text, at, :symbol) { return none }
  symbol = text[at..after_all(text, at, :symbol)]
  if symbol == "1" { none } else { symbol }
}

// Lists the operands from `at` to the end of a group whose exponent is `outer`, and those in them.
pub spec fn parts_from(text: [u8], at: Int, is_divisor: Bool, outer: Int) -> List<Part> {
  opaque

  decreases text.size - at
  claim every part in result {
    part.symbol == symbol_at(text, part.start) and (part.has_exponent or part.written == 1)
  }

  end = base_end(text, at) else return []
  written = exponent_at(text, end) else return []
  join = join_at(text, written.end, written.end > end) else return []

  own = if is_divisor { -written.value } else { written.value }
  part = Part {
    start: at,
    symbol: symbol_at(text, at),
    has_exponent: written.end > end,
    written: written.value,
    own,
    exponent: own * outer,
    is_unclear: is_divisor and not join.is_last,
  }

  inner = if is_at(text, at, :open) {
    parts_from(text, inside(text, at), false, part.exponent)
  } else {
    []
  }

  later = if join.is_last { [] } else { parts_from(text, join.next, join.is_slash, outer) }
  [part] + inner + later
}

// All the operands of a well-formed text, in the order that they start.
pub spec fn parts_of(text: [u8]) -> List<Part> { parts_from(text, after_spaces(text, 0), false, 1) }

pub spec fn exponents_fit(parts: [Part]) -> Bool {
  every part in parts {
    fits(part.written) and fits(part.own) and fits(part.exponent)
  }
}

pub spec fn has_unclear_slash(text: [u8]) -> Bool {
  any part in parts_of(text) { part.is_unclear }
}
