// Converts with far more definitions, and far longer numbers, than an importer should meet.

import unitsym { Converter, Definition, DefinitionError, Prefix, Table, Unit }
import ./timed { check }

const unit_count = 10_000

// The table has `m`, and the units `u0`, `u1` and so on.
fn converter_of(definitions: [Definition]) -> Converter {
  symbols = List.filled_by(unit_count, n => "u{n}") + ["m"]
  units = symbols.map(symbol => Unit { symbol, accepts: :any_prefix })
  Converter.new(Table.new(units, [Prefix { symbol: "k", exponent: 3 }]), definitions)
}

// Defines each unit but the last by the next, which stands for the `_` in the text.
fn chain(number: Str, text: Str, offset: Str = "0") -> List<Definition> {
  List.filled_by(unit_count - 1, n => {
    Definition { unit: "u{n}", number, text: text.replace("_", "u{n + 1}"), offset }
  })
}

fn is_too_large(converter: Converter, from: Str, to: Str) -> Bool {
  _ = converter.conversion(from, to) catch e { return e is :too_large }
  false
}

fn main() {
  last = "u{unit_count - 1}"
  plain = converter_of([])
  to_meters = plain.conversion("km", "m")

  check("a huge exponent", 1s, () => is_too_large(plain, "km^999999999", "m^999999999"))

  for cell in ["1e999999999", "7".repeat(10_000_000), "1e{"9".repeat(10_000_000)}"] {
    check("a huge value of {cell.size} bytes", 1s, () => {
      _ = to_meters.apply(cell) catch e { return e is :too_large }
      false
    })
  }

  check("the longest fraction", 10s, () => {
    cell = "{"123456789".repeat(7281)}/{"987654321".repeat(7281)}"
    to_meters.apply(cell) == to_meters.apply("123456789/987654321")
  })

  check("many cells", 30s, () => {
    every n in 0..300_000 { to_meters.apply("{n}.125").to_float() == F64(n * 1000 + 125) }
  })

  check("a slope of many symbols that cancel", 30s, () => {
    slope = "u0{" m m⁻¹".repeat(300_000)}"
    converter = converter_of([
      Definition { unit: "u0", number: "1", text: "u1", offset: "1" },
      Definition { unit: "u2", number: "1", text: slope },
    ])

    [slope[..], "u2"].all(label => converter.conversion(label, "u1").offset.is_zero())
  })

  check("a long chain", 10s, () => {
    "{converter_of(chain("1", "_")).conversion("u0", last).scale}" == "1"
  })

  check("a long cycle", 10s, () => {
    closing = Definition { unit: last, number: "1", text: "u0" }
    _ = converter_of(chain("1", "_") + [closing]) catch DefinitionError(e) {
      return e.problem is :rests_on_itself
    }

    false
  })

  check("a chain whose prefixes undo its numbers", 30s, () => {
    "{converter_of(chain("0.001", "k_")).conversion("u0", last).scale}" == "1"
  })

  check("a chain whose scale and offset grow to near the limit", 30s, () => {
    converter = converter_of(chain("89/83", "_", offset: "1"))
    there = converter.conversion("u0", last).apply("5")
    "{converter.conversion(last, "u0").apply("{there}")}" == "5"
  })

  check("a chain whose scale or exponent grows past the limit", 30s, () => {
    is_too_large(converter_of(chain("1e6", "_")), "u0", last)
      and is_too_large(converter_of(chain("1", "_²")), "u0", last)
  })

  // There are more paths from the first unit to the last than could ever be followed.
  check("each unit defined by the next two", 30s, () => {
    definitions = List.filled_by(unit_count - 2, n => {
      Definition { unit: "u{n}", number: "1", text: "u{n + 1}/u{n + 2}" }
    })

    "{converter_of(definitions).conversion("u0", "u6").scale}" == "1"
  })

  check("each unit defined with one more base unit than the next", 30s, () => {
    half = unit_count / 2
    definitions = List.filled_by(half - 1, n => {
      Definition { unit: "u{n}", number: "2", text: "u{n + 1} u{half + n}" }
    })

    bases = List.filled_by(half, n => "u{half - 1 + n}").join(" ")
    converter_of(definitions).conversion("u0", bases).scale.numerator.magnitude.bit_length() == half
  })
}
