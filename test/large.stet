// Runs far larger texts and tables than an importer should meet, so that a recursion, or a
// step whose time is quadratic in the text's length, would fail.

import unitsym { ParseError, Prefix, Table, Unit }
import ./timed { check }

const repeats = 300_000
const unit_count = 10_000

// Each case takes under a second, and one with a step that's quadratic in `repeats` takes minutes.
const time_limit = 30s

// Half of the units are spelled like `k` on another, and so collide.
fn large_table() -> Table {
  var units = ["m", "s"].map(symbol => Unit { symbol, accepts: :any_prefix })
  for n in 0..unit_count / 2 {
    units.push(Unit { symbol: "u{n}", accepts: :any_prefix })
    units.push(Unit { symbol: "ku{n}", accepts: :any_prefix })
  }

  var prefixes: List<Prefix> = [Prefix { symbol: "k", exponent: 3 }]
  for n in 0..31 { prefixes.push(Prefix { symbol: "p{n}_", exponent: 1 }) }
  Table.new(units, prefixes)
}

fn main() {
  table = large_table()
  check("collisions", time_limit, () => table.collisions().size == unit_count / 2)

  check("many labels", time_limit, () => {
    var total = 0
    for _ in 0..repeats {
      total += unitsym.parse(table, "km·m/s²").units.exponent_of("m")
    }

    total == 2 * repeats
  })

  check("a long product", time_limit, () => {
    unitsym.parse(table, "km ".repeat(repeats)).factor.power_of_ten() == 3 * repeats
  })

  check("every unit, deep in parentheses", time_limit, () => {
    all = List.filled_by(unit_count / 2, n => "u{n} ku{n}").reversed().join(" ")
    text = "{"(".repeat(repeats)}{all}{")⁻¹".repeat(repeats)}"
    unitsym.parse(table, text).units.list.size == unit_count
  })

  check("many slashes", time_limit, () => {
    _ = unitsym.parse(table, "m{"/s".repeat(repeats)}") catch e {
      :ambiguous_division(readings) = e.problem else return false
      return unitsym.parse(table, readings.narrow).units.exponent_of("s") == -repeats
        and unitsym.parse(table, readings.wide).units.exponent_of("s") == 0
    }

    false
  })

  check("many spelled exponents", time_limit, () => {
    text = "{"km**(-1)s^(2)m**3*".repeat(repeats)}s**({"0".repeat(repeats)}1)"
    "{unitsym.parse(table, text)}" == "10⁻⁹⁰⁰⁰⁰⁰ m⁶⁰⁰⁰⁰⁰·s⁶⁰⁰⁰⁰¹"
  })

  check("many plain exponents", time_limit, () => {
    text = "{"km-1 s2 u7+1 ".repeat(repeats)}s{"0".repeat(repeats)}1"
    "{unitsym.parse(table, text)}" == "10⁻⁹⁰⁰⁰⁰⁰ m⁻³⁰⁰⁰⁰⁰·s⁶⁰⁰⁰⁰¹·u7³⁰⁰⁰⁰⁰"
  })

  check("many exponents that end in a zero, and a symbol that touches the last", time_limit, () => {
    start = "{"m²s¹⁰ ".repeat(repeats)}m⁰"
    _ = unitsym.parse(table, "{start}s") catch e {
      return e == ParseError { at: start.size, problem: :symbol_touches_zero }
    }

    false
  })

  check("a prefix on a listed unit of many digits", time_limit, () => {
    unit = "m{"2".repeat(repeats)}"
    units: List<Unit> = [Unit { symbol: "m", accepts: :any_prefix }, Unit { symbol: unit }]
    listing = Table.new(units, [Prefix { symbol: "k", exponent: 3 }]) catch _ { return false }
    _ = unitsym.parse(listing, "k{unit}") catch e {
      return e.problem == :symbol(:unknown("k{unit}"))
    }

    false
  })

  check("a symbol of many numbers", time_limit, () => {
    symbol = "m{"-1".repeat(repeats)}"
    _ = unitsym.parse(table, symbol) catch e { return e.problem == :symbol(:unknown(symbol)) }
    false
  })

  // It takes a few milliseconds.
  check("a plain exponent of a million nines", 1s, () => {
    _ = unitsym.parse(table, "s{"9".repeat(1_000_000)}") catch e {
      return e.problem is :exponent_too_large
    }

    false
  })

  check("the message for a symbol of a million different characters", time_limit, () => {
    var symbol = ""
    for c in '\u{10000}'..='\u{10ffff}' { symbol.push_char(c) }
    _ = unitsym.parse(table, symbol) catch e { return "{e}".ends_with("U+1006E, ...)") }
    false
  })

  check("a long symbol and a long exponent", time_limit, () => {
    _ = unitsym.parse(table, "{"k".repeat(repeats)}m^{"0".repeat(repeats)}2") catch e {
      return e.problem is :symbol(:unknown(_))
    }

    false
  })
}
