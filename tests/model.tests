// Compares the package with a slow, recursive reader that shares none of its code.

import unitsym { Prefix, Table, Unit }

fn small_table() -> Table {
  Table.new(
    [
      Unit { symbol: "m", accepts: :any_prefix },
      Unit { symbol: "s", accepts: :only(["m"]) },
      Unit { symbol: "Ω", accepts: :only(["µ", "Ki", "𝑥"]) },
    ],
    [
      Prefix { symbol: "k", exponent: 3 },
      Prefix { symbol: "m", exponent: -3 },
      Prefix { symbol: "µ", exponent: -6 },
      Prefix { symbol: "Ki", exponent: 10, base: 2 },
      Prefix { symbol: "𝑥", exponent: -1, base: 60 },
    ],
  )
}

// The exponents of three primes and three units.
data Value { two: Int = 0, three: Int = 0, five: Int = 0, m: Int = 0, s: Int = 0, ohm: Int = 0 }

fn Value.times(self, other: Value, exponent: Int) -> Value {
  Value {
    two: @two + other.two * exponent,
    three: @three + other.three * exponent,
    five: @five + other.five * exponent,
    m: @m + other.m * exponent,
    s: @s + other.s * exponent,
    ohm: @ohm + other.ohm * exponent,
  }
}

table word_value(word: Str) -> Value? {
  "1"   => Value {}
  "m"   => Value { m: 1 }
  "s"   => Value { s: 1 }
  "Ω"   => Value { ohm: 1 }
  "km"  => Value { two: 3, five: 3, m: 1 }
  "mm"  => Value { two: -3, five: -3, m: 1 }
  "µm"  => Value { two: -6, five: -6, m: 1 }
  "Kim" => Value { two: 10, m: 1 }
  "𝑥m"  => Value { two: -2, three: -1, five: -1, m: 1 }
  "ms"  => Value { two: -3, five: -3, s: 1 }
  "µΩ"  => Value { two: -6, five: -6, ohm: 1 }
  "KiΩ" => Value { two: 10, ohm: 1 }
  "𝑥Ω"  => Value { two: -2, three: -1, five: -1, ohm: 1 }
  else  => none
}

// All that Unicode calls White_Space.
const spaces = " \t\n\u{b}\u{c}\r\u{85}\u{a0}\u{1680}\u{2000}\u{2001}\u{2002}\u{2003}\u{2004}"
  + "\u{2005}\u{2006}\u{2007}\u{2008}\u{2009}\u{200a}\u{2028}\u{2029}\u{202f}\u{205f}\u{3000}"

const times_signs = "·⋅∙×*"
const plain_digits = "0123456789"
const raised_digits = "⁰¹²³⁴⁵⁶⁷⁸⁹"
const ends_a_word = spaces + times_signs + raised_digits + "⁺⁻^/()"

// How far a slash reaches. A strict one has to have the last operand of its group after it.
type Reach = strict | narrow | wide

fn model(text: Str, reach: Reach) -> Value? {
  var rest = text
  value = try product(edit rest, reach)
  if rest.is_empty() { value } else { none }
}

fn first_of(text: Str, choices: Str) -> Char? {
  var rest = text
  first = try rest.next_char()
  if choices.contains("{first}") { first } else { none }
}

fn eat(edit rest: Str, choices: Str) -> Bool {
  first_of(rest, choices) is not none and rest.next_char() is not none
}

fn trimmed(text: Str) -> Str {
  var rest = text
  while eat(edit rest, spaces) {}
  rest
}

fn is_at_end(rest: Str) -> Bool { trimmed(rest).is_empty() or trimmed(rest).starts_with(")") }

fn product(edit rest: Str, reach: Reach) -> Value? {
  var value = try operand(edit rest, reach)
  while not is_at_end(rest) {
    rest = trimmed(rest)
    if eat(edit rest, "/") {
      divisor = try if reach is :wide {
        product(edit rest, reach)
      } else {
        operand(edit rest, reach)
      }

      if reach is :strict and not is_at_end(rest) { return none }
      value = value.times(divisor, -1)
    } else {
      _ = eat(edit rest, times_signs)
      value = value.times(try operand(edit rest, reach), 1)
    }
  }

  rest = trimmed(rest)
  value
}

// Refuses an operand that touches something that it mustn't.
fn operand(edit rest: Str, reach: Reach) -> Value? {
  rest = trimmed(rest)
  var value = Value {}, has_plain_exponent = false
  if eat(edit rest, "(") {
    value = try product(edit rest, reach)
    if not eat(edit rest, ")") { return none }
  } else {
    var word = ""
    while first_of(rest, ends_a_word) is none and rest.next_char() is some(c) { word.push_char(c) }
    has_plain_exponent = word_value(word) is none
    value = try (word_value(word) else plain_power(word))
  }

  var can_touch_a_word = true
  if has_plain_exponent {
    can_touch_a_word = false
  } else if (rest.strip_prefix("^") else rest.strip_prefix("**")) is some(exponent) {
    rest = exponent
    is_enclosed = eat(edit rest, "(")
    value = Value {}.times(value, try number(edit rest, "+", "-−", plain_digits))
    if is_enclosed and not eat(edit rest, ")") { return none }
  } else if first_of(rest, "⁺⁻" + raised_digits) is not none {
    exponent = try number(edit rest, "⁺", "⁻", raised_digits)
    value = Value {}.times(value, exponent)
    can_touch_a_word = exponent % 10 != 0
  } else {
    can_touch_a_word = false
  }

  if rest.is_empty() or first_of(rest, spaces + times_signs + "/)") is not none { return value }
  if can_touch_a_word and first_of(rest, ends_a_word + plain_digits) is none { value } else { none }
}

// Tries each place where a symbol could end, and a number take up the rest of the word.
fn plain_power(word: Str) -> Value? {
  var symbol = "", after = word
  while after.next_char() is some(c) {
    symbol.push_char(c)
    var rest = after
    if symbol != "1"
        and word_value(symbol) is some(value)
        and number(edit rest, "+", "-−", plain_digits) is some(exponent)
        and rest.is_empty() {
      return Value {}.times(value, exponent)
    }
  }

  none
}

fn number(edit rest: Str, plus: Str, minus: Str, digits: Str) -> Int? {
  var written = if not eat(edit rest, plus) and eat(edit rest, minus) { "-" } else { "" }
  while first_of(rest, digits) is some(digit) {
    written.add_int(try digits.char_list().find(digit))
    _ = rest.next_char()
  }

  written.to_int()
}

fn value_of(table: Table, text: Str) -> Value {
  found = unitsym.parse(table, text)
  expect found.units.list.all(power => power.base is "m" | "s" | "Ω")
  expect found.factor.primes.list.all(power => power.base is 2 | 3 | 5)
  Value {
    two: found.factor.exponent_of(2),
    three: found.factor.exponent_of(3),
    five: found.factor.exponent_of(5),
    m: found.units.exponent_of("m"),
    s: found.units.exponent_of("s"),
    ohm: found.units.exponent_of("Ω"),
  }
}

// A reading may add only parentheses and spaces.
fn bare(text: Str) -> Text { text.replace("(", "").replace(")", "").replace(" ", "") }

fn expect_agreement(table: Table, text: Str) {
  value = value_of(table, text) catch e {
    expect model(text, :strict) is none
    expect (e.problem is :ambiguous_division(_)) == (model(text, :narrow) is not none)
    if e.problem is :ambiguous_division(readings) {
      expect value_of(table, readings.narrow) == model(text, :narrow)
      expect value_of(table, readings.wide) == model(text, :wide)
      expect bare(readings.narrow) == bare(text) and bare(readings.wide) == bare(text)
    }

    return
  }

  expect value == model(text, :strict)
}

fn try_every_ending(table: Table, start: Str, alphabet: Str, length: Int) {
  expect_agreement(table, start)
  if length == 0 { return }
  for c in alphabet.chars { try_every_ending(table, "{start}{c}", alphabet, length - 1) }
}

test "every text of up to five characters agrees with the model" {
  set_time_limit(120s)
  try_every_ending(small_table(), "", "kms1² ·/()", 5)
}

test "every short exponent agrees with the model, whatever follows it" {
  set_time_limit(120s)
  try_every_ending(small_table(), each("µΩ", "m/(s)"), "^-−+01⁻⁺⁰³Ω\u{2009}", 4)
}

test "every short run of stars agrees with the model, whatever follows it" {
  set_time_limit(120s)
  try_every_ending(small_table(), each("km*", "m/(s)*"), "*^-2²s /", 4)
}

test "every short exponent in parentheses agrees with the model, whatever follows it" {
  set_time_limit(120s)
  try_every_ending(small_table(), each("km^", "(m/s**(", "m/(s)^(-2"), "()-2²s /*", 4)
}

test "every short plain exponent agrees with the model, whatever follows it" {
  set_time_limit(120s)
  try_every_ending(small_table(), each("µΩ", "m/s", "1", "(s)"), "-−+02.²^s ", 4)
}

// The last white space is U+3000.
test "every character up to U+3000 agrees with the model" {
  set_time_limit(120s)
  table = small_table()
  for c in '\u{0}'..='\u{3000}' {
    for text in ["m{c}s", "m/s²{c}", "m^{c}1", "m*{c}1", "m{c}*1", "m^({c}1)", "m^(1{c}"] {
      expect_agreement(table, text)
    }

    for text in ["m{c}", "m{c}1", "m1{c}", "m⁰{c}s", "m²{c}s"] { expect_agreement(table, text) }
  }
}

const words: List<Text> = ["m", "s", "km", "mm", "ms", "1", "Ω", "µΩ", "KiΩ", "𝑥Ω"]

type Join = space | times | slash | spaced_slash | touch
type Notation = unwritten | raised | caret | stars | enclosed | plain

// Even when they multiply at every step, these stay inside 64 bits.
type SmallExponent = Int where -4 <= it <= 4

// A step adds a word, and may open a parenthesis before it or close one after it. Its `spelling`
// chooses among the characters that mean the same.
data Step {
  join: Join,
  word: u8,
  notation: Notation,
  exponent: SmallExponent,
  spelling: u8,
  opens: Bool,
  closes: Bool,
}

type Steps = List<Step> where it.size <= 24

fn Step.one_of(self, choices: Str) -> Char { choices.char_list()[@spelling % choices.char_count()] }

fn Step.written_exponent(self, is_after_symbol: Bool) -> Text {
  is_padded = @spelling % 3 == 2
  plain_sign = if @exponent < 0 { "{@one_of("-−")}" } else if is_padded { "+0" } else { "" }
  number = "{plain_sign}{@exponent.abs()}"
  match @notation {
    :unwritten => ""
    :raised => {
      sign = if @exponent < 0 { "⁻" } else if is_padded { "⁺⁰" } else { "" }
      "{sign}{raised_digits.char_list()[@exponent.abs()]}"
    }
    :plain if is_after_symbol => number
    :caret | :plain => "^{number}"
    :stars => "**{number}"
    :enclosed => if @spelling % 5 < 2 { "**({number})" } else { "^({number})" }
  }
}

test "longer texts agree with the model" (steps: Steps, indent: u8) {
  table = small_table()
  var text = "{"\u{2009}".repeat(indent)}km", depth = 0, can_be_touched = false
  var has_touched_zero = false
  for step in steps {
    word = words[step.word % words.size]
    space = step.one_of(spaces)
    text.add(match step.join {
      :touch if can_be_touched and not step.opens and word != "1" => ""
      :space | :touch => "{space}"
      :times => "{step.one_of(times_signs)}"
      :slash => "/"
      :spaced_slash => "{space}/{space}"
    })

    if text.ends_with("⁰") { has_touched_zero = true }
    if step.opens {
      text.add("(")
      depth += 1
    }

    text.add(word)
    closes = step.closes and depth > 0
    if closes {
      text.add(")")
      depth -= 1
    }

    text.add(step.written_exponent(is_after_symbol: not closes and word != "1"))
    can_be_touched = step.notation is not (:unwritten | :plain)

    whole = text + ")".repeat(depth)
    expect (model(whole, :narrow) is none) == has_touched_zero
    expect_agreement(table, whole)
  }
}
