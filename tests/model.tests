// Compares the package with a slow, recursive reader that shares none of its code.

import unitsym { Prefix, Table, Unit }

fn small_table() -> Table {
  Table.new(
    [Unit { symbol: "m", accepts: :any_prefix }, Unit { symbol: "s", accepts: :only(["m"]) }],
    [Prefix { symbol: "k", exponent: 3 }, Prefix { symbol: "m", exponent: -3 }],
  )
}

// The exponents of 10, m and s.
data Value { ten: Int = 0, m: Int = 0, s: Int = 0 }

fn Value.times(self, other: Value, exponent: Int) -> Value {
  Value { ten: @ten + other.ten * exponent, m: @m + other.m * exponent, s: @s + other.s * exponent }
}

table word_value(word: Str) -> Value? {
  "1"  => Value {}
  "m"  => Value { m: 1 }
  "s"  => Value { s: 1 }
  "km" => Value { ten: 3, m: 1 }
  "mm" => Value { ten: -3, m: 1 }
  "ms" => Value { ten: -3, s: 1 }
  else => none
}

// How far a slash reaches. A strict one has to have the last operand of its group after it.
type Reach = strict | narrow | wide

// Reads a text whose only exponents are ⁻¹ and runs of ².
fn model(text: Str, reach: Reach) -> Value? {
  var spaced = copy text
  for last in ["²", "¹"] {
    for letter in ["k", "m", "s"] { spaced = spaced.replace(last + letter, "{last} {letter}") }
  }

  var rest: Str = spaced
  value = try product(edit rest, reach)
  if rest.is_empty() { value } else { none }
}

fn eat(edit rest: Str, sign: Str) -> Bool {
  rest = rest.strip_prefix(sign) else return false
  true
}

fn is_at_end(rest: Str) -> Bool { rest.trim().is_empty() or rest.trim().starts_with(")") }

fn product(edit rest: Str, reach: Reach) -> Value? {
  var value = try operand(edit rest, reach)
  while not is_at_end(rest) {
    is_spaced = rest.starts_with(" ")
    rest = rest.trim_start()
    if eat(edit rest, "/") {
      divisor = try if reach is :wide {
        product(edit rest, reach)
      } else {
        operand(edit rest, reach)
      }

      if reach is :strict and not is_at_end(rest) { return none }
      value = value.times(divisor, -1)
    } else if eat(edit rest, "·") or is_spaced {
      value = value.times(try operand(edit rest, reach), 1)
    } else {
      return none
    }
  }

  rest = rest.trim_start()
  value
}

fn operand(edit rest: Str, reach: Reach) -> Value? {
  rest = rest.trim_start()
  var value = Value {}
  if eat(edit rest, "(") {
    value = try product(edit rest, reach)
    if not eat(edit rest, ")") { return none }
  } else {
    size = rest.bytes.skip(0, ascii_set("kms1"))
    value = try word_value(rest[..size])
    rest = rest[size..]
  }

  if eat(edit rest, "⁻¹") { return Value {}.times(value, -1) }

  var digits = ""
  while eat(edit rest, "²") { digits.add("2") }
  Value {}.times(value, digits.to_int() else 1)
}

fn value_of(table: Table, text: Str) -> Value {
  found = unitsym.parse(table, text)
  expect found.units.list.all(power => power.base == "m" or power.base == "s")
  Value {
    ten: found.factor.power_of_ten() else panic("the prefixes are decimal"),
    m: found.units.exponent_of("m"),
    s: found.units.exponent_of("s"),
  }
}

fn expect_agreement(table: Table, text: Str) {
  value = value_of(table, text) catch e {
    expect model(text, :strict) is none
    expect (e.problem is :ambiguous_division(_)) == (model(text, :narrow) is not none)
    if e.problem is :ambiguous_division(readings) {
      expect value_of(table, readings.narrow) == model(text, :narrow)
      expect value_of(table, readings.wide) == model(text, :wide)
    }

    return
  }

  expect value == model(text, :strict)
}

fn try_every_ending(table: Table, start: Str, length: Int) {
  expect_agreement(table, start)
  if length == 0 { return }
  for piece in ["k", "m", "s", "1", "²", " ", "·", "/", "(", ")"] {
    try_every_ending(table, start + piece, length - 1)
  }
}

test "every text of up to five characters agrees with the model" {
  set_time_limit(120s)
  try_every_ending(small_table(), "", 5)
}

type Word = m | s | km | mm | ms | one
type Join = space | dot | slash | spaced_slash | touch
type Exponent = unwritten | squared | inverted

// A step adds a word, and may open a parenthesis before it or close one after it.
data Step { join: Join, word: Word, exponent: Exponent, opens: Bool, closes: Bool }
type Steps = List<Step> where it.size <= 24

test "longer texts agree with the model" (steps: Steps) {
  var text = "km", depth = 0
  for step in steps {
    can_touch =
      (text.ends_with("²") or text.ends_with("¹")) and not step.opens and step.word != :one
    text.add(match step.join {
      :touch if can_touch => ""
      :space | :touch => " "
      :dot => "·"
      :slash => "/"
      :spaced_slash => " / "
    })

    if step.opens {
      text.add("(")
      depth += 1
    }

    text.add(if step.word is :one { "1" } else { step.word.name })
    if step.closes and depth > 0 {
      text.add(")")
      depth -= 1
    }

    text.add(match step.exponent {
      :unwritten => ""
      :squared => "²"
      :inverted => "⁻¹"
    })

    whole = text + ")".repeat(depth)
    expect model(whole, :narrow) is not none
    expect_agreement(small_table(), whole)
  }
}
