// The ways to read a symbol, and what is said of one that has none or several.

import ./grammar { stem_of }

// One way to read a symbol. A whole unit has no prefix.
//
// It has no exponent, which belongs to the Term. So where a collision or a refusal says that `km2`
// could be km², the reading is `k` on `m`, which spells just the symbol's stem.
pub data Reading { prefix: Text?, unit: Text }

pub Reading is Shown {
  fn text(self) -> Text {
    if @prefix is some(prefix) { "{prefix}+{@unit}" } else { @unit }
  }
}

// Returns the plain exponent that this reading of the symbol gives it, or none if the reading
// spells the whole symbol.
fn Reading.exponent_in(self, symbol: Str) -> Str? {
  from symbol
  spec spelling = (@prefix else "").bytes + @unit.bytes

  claim if symbol == spelling { result is none }
  claim if stem_of(symbol) == spelling { result == symbol.bytes[spelling.size..] }

  number = try symbol.strip_prefix((@prefix else "") + @unit)
  if number.is_empty() { none } else { number }
}

// Writes a symbol's readings for a message, as in `k+m2 or k+m^2`.
internal fn describe_readings(symbol: Str, readings: [Reading]) -> Text {
  readings
    .map(each => if each.exponent_in(symbol) is some(number) {
      "{each}^{number}"
    } else {
      "{each}"
    })
    .join(" or ")
}

pub type SymbolError =
  | unknown(Text)
  | ambiguous(Text, List<Reading>)  // It isn't a whole unit, and it can be read in all these ways.

SymbolError is Shown {
  fn text(self) -> LogLine {
    match self {
      :unknown(symbol) => {
        refusal: LogLine = "the symbol {symbol} is neither a unit nor a prefix that a unit accepts"
        if code_points(symbol) is some(points) { "{refusal} (it has {points})" } else { refusal }
      }
      :ambiguous(symbol, readings) =>
        "the symbol {symbol} could be {describe_readings(symbol, readings)}"
    }
  }
}

// It's where a LogLine cuts off a long symbol.
const max_list_bytes = 1000

// Lists a symbol's characters outside ASCII, which may be invisible or look like others, or returns
// none if it has none. It's a LogLine because a message would put a Text in quotes.
fn code_points(symbol: Str) -> LogLine? {
  var points: LogLine? = none
  for c in Set.of(symbol.char_list().filter(each => each > '\u{7f}')) {
    point: LogLine = "U+{Int(c).hex(4).upper_ascii()}"
    if points is some(earlier) {
      longer: LogLine = "{earlier}, {point}"
      if Str(longer).size > max_list_bytes { return "{earlier}, ..." }
      points = longer
    } else {
      points = point
    }
  }

  points
}
