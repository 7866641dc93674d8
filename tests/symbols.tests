// Where a prefix ends and a unit begins, and what is said of a symbol that is refused.

import unitsym { ParseError, Prefix, Problem, Reading, SymbolError, Table, Unit, parse }
import ./helpers { outcome, parsed, sample_table, terms_of }

fn resolved(symbol: Str) -> Text { "{sample_table().resolve(symbol)}" }

test resolved {
  "m"     => "m"
  "mm"    => "m+m"
  "Mm"    => "M+m"
  "mmol"  => "m+mol"
  "daL"   => "da+L"
  "µΩ"    => "µ+Ω"
  "KiB"   => "Ki+B"
  "µin"   => "µ+in"
  "mmH2O" => "mmH2O"
}

test "a whole unit beats a prefix reading" {
  expect sample_table().accepts("in", "m") and sample_table().accepts("a", "P")
  expect resolved("min") == "min" and resolved("Pa") == "Pa"
}

test "case is never ignored" {
  symbol = each("Kg", "KG", "kG", "ml", "MIN", "pa", "kib")
  expect resolved(symbol) fails SymbolError.unknown(symbol)
}

test "a prefix is single, and is on a unit that accepts it" {
  symbol = each("", "k", "kkg", "mµm", "kmin", "kh", "mB", "kin")
  expect resolved(symbol) fails SymbolError.unknown(symbol)
}

test "a symbol that splits in two ways is refused with both" {
  expect resolved("dam") fails SymbolError.ambiguous("dam", [
    Reading { prefix: "da", unit: "m" },
    Reading { prefix: "d", unit: "am" },
  ])
}

test "a symbol that splits in three ways is refused with all three" {
  table = Table.new(
    ["bcd", "cd", "d"].map(symbol => Unit { symbol, accepts: :any_prefix }),
    ["a", "ab", "abc"].map(symbol => Prefix { symbol, exponent: 1 }),
  )

  readings: List<Reading> = [
    Reading { prefix: "a", unit: "bcd" },
    Reading { prefix: "ab", unit: "cd" },
    Reading { prefix: "abc", unit: "d" },
  ]

  problem = Problem.symbol(:ambiguous("abcd", readings))
  expect parse(table, "d/abcd²") fails ParseError { at: 2, problem }
}

test "what only looks like a product or an exponent is an unknown symbol" {
  (text, at, symbol) = each(
    ("kWh", 0, "kWh"),
    ("m2s", 0, "m2s"),
    ("m^1.5", 3, ".5"),
    ("m**1.5", 4, ".5"),
    ("m**1/2", 5, "2"),
    ("m*2", 2, "2"),
    ("10 m", 0, "10"),
  )

  expect terms_of(text) fails ParseError { at, problem: :symbol(:unknown(symbol)) }
}

test "no number but 1 is passed over" {
  number = each("100", "1.73", "10", "11", "01", "1.0", "1e3", "1m", "-1", "0", "2")
  expect terms_of("L/({number} km)") fails ParseError { at: 3, problem: :symbol(:unknown(number)) }
}

const is_unknown = "is neither a unit nor a prefix that a unit accepts"

test "a refusal's message names the symbol, and any readings that it has" {
  expect outcome("g dam") == `at byte 2: the symbol dam could be "da+m or d+am"`
  expect outcome("m Kg") == "at byte 2: the symbol Kg {is_unknown}"
}

test "a symbol that only looks right is refused, and the message shows why" {
  (text, at, symbol, points) = each(
    ("\u{feff}kg", 0, "\u{feff}kg", "U+FEFF"),
    ("W/k\u{2126}", 2, "k\u{2126}", "U+2126"),
    ("\u{b5}\u{200b}m\u{200b}", 0, "\u{b5}\u{200b}m\u{200b}", "U+00B5, U+200B"),
    ("\u{3a9}·m**2\u{200b}", 8, "\u{200b}", "U+200B"),
  )

  expect parsed(text) fails ParseError { at, problem: :symbol(:unknown(symbol)) }
  expect outcome(text) == "at byte {at}: the symbol \"{symbol}\" {is_unknown} (it has {points})"
}

test "the message for a symbol that's all ASCII has no code points" {
  expect outcome("xyz") == "at byte 0: the symbol xyz {is_unknown}"
  expect outcome("µΩ x\u{7f}") == "at byte 5: the symbol \"x\\x7f\" {is_unknown}"
}

test "the message for a symbol that splits in two ways has no code points" {
  readings: List<Reading> = [
    Reading { prefix: "µ", unit: "am" },
    Reading { prefix: "µa", unit: "m" },
  ]
  expect "{SymbolError.ambiguous("µam", readings)}" == `the symbol "µam" could be "µ+am or µa+m"`
}

test "a character is named even if the message cuts its symbol off before it" {
  message = outcome("{"k".repeat(2000)}\u{200b}")
  expect not message.contains("\u{200b}") and message.ends_with("{is_unknown} (it has U+200B)")
}

test "a list of code points is cut off after 1,000 bytes" {
  count = each(125, 126, 5000)
  var symbol = ""
  for n in 0..count {
    symbol.push_char(Char.of(u32(0x4e00 + n)) else panic("it's an ideograph"))
  }

  whole = List.filled_by(125, n => "U+4E{n.hex(2).upper_ascii()}").join(", ")
  expect whole.size == 998
  expect outcome(symbol + symbol)
    .ends_with("{is_unknown} (it has {whole}{if count > 125 { ", ..." } else { "" }})")
}
