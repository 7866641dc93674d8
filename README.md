# unitsym

This Stet package is for programs that import data whose columns have labels such as `kg·m/s²`, `mL/min` or `J/(mol K)`. You supply the units and prefixes. It decides where each prefix ends, and returns a canonical product of units with an exact factor. If you also define your units, it converts values from one label to another, exactly.

## An example
Add the package with `stet add PATH/TO/THIS/FOLDER local/unitsym`, and run this program.

```stet
import local/unitsym { Converter, Definition, Prefix, Table, Unit }

fn main() {
  table = Table.new(
    [
      Unit { symbol: "m", accepts: :any_prefix },
      Unit { symbol: "in", accepts: :only(["m"]) },
      Unit { symbol: "min" },  // It accepts no prefix.
      Unit { symbol: "°C" },
      Unit { symbol: "°F" },
    ],
    [Prefix { symbol: "k", exponent: 3 }, Prefix { symbol: "m", exponent: -3 }],
  )

  // Read a label.
  Console.print("{unitsym.parse(table, "km²/min")}")
  _ = unitsym.parse(table, "m/min in") catch e { Console.print("{e}") }
  for collision in table.collisions() { Console.print("{collision}") }

  // Get a conversion once for a column, and apply it to each cell.
  converter = Converter.new(table, [
    Definition { unit: "°F", number: "5/9", text: "°C", offset: "-32" },
  ])

  to_celsius = converter.conversion("°F", "°C")
  for cell in ["98.6", "100", "n/a"] {
    value = to_celsius.apply(cell) catch e {
      Console.print("{cell}: {e}")
      continue
    }

    if value.to_float() is some(nearest) { Console.print("{cell}: {value}, or about {nearest}") }
  }
}
```

It prints these lines.

```text
10⁶ m²·min⁻¹
at byte 2: this could mean "(m/min) in" or "m/(min in)"
min is the whole unit: min or m+in
98.6: 37, or about 37
100: 340/9, or about 37.77777777777778
n/a: expected a number, such as 60, -2.54, 1.6e-19 or 5/9
```

demo/main.stet reads the labels that you give it as arguments, and `stet doc unitsym.stet` lists every call and error.

## Reading a label
`parse(table, text)` returns a `Product` of a `factor` and `units`, which compares with `==` and can be a Map's key. A refusal is a `ParseError`, which has a byte position and a `Problem`. `terms(table, text)` returns the symbols in written order, so you can still tell `mg/kg` from `µL/L`. `table.resolve(symbol)` splits one symbol, and takes no exponent off it. `table.collisions()` lists the symbols that have several readings.

A prefix is a power of 10 unless you give it a `base`. A factor gives its `power_of_ten()`, if it is one, or its exact `fraction()`, which fails past 65,536 bits unless you pass another `max_bits`.

- **A symbol** is a whole unit, or else one prefix on a unit that accepts it. One that splits in two ways is refused with its readings. Case always matters.
- **A product** is written with white space or one of `· ⋅ ∙ × *`. A symbol can also touch the exponent before it, as in `W/(m²K)`, unless that's a superscript that ends in `⁰`, which is often typed for a degree sign. So `kJ/(kg⁰K)` and `m¹⁰s` are refused as `symbol_touches_zero`.
- **An exponent** is a whole number of 64 bits, directly after a symbol or a group, as in `s⁻²`, `s^-2`, `s**-2`, `s^(-2)` or `s**(-2)`. It has no spaces, and it applies to the prefix too. Fractions such as `m^(1/2)` are refused.
- **A plain exponent** ends a symbol, as in `m2`, `s-1` or `m+2`, so `m 2`, `m2s`, `m2^3` and `(m/s)2` are refused. Your table comes first, so a listed `CO2` is a whole unit, and `kCO2` is `k` on it or is refused. If `m` and `m2` each accept `k`, then `km2` is refused with both readings.
- **A slash** divides by one symbol or one group in parentheses, which has to come last. `a/b c` and `a/b/c` are refused with both readings. Write `1/s` for a reciprocal.

## Converting a value
Give `Converter.new` a `Definition` of each unit that isn't a base unit, in any order. It says that x of the unit is (x + `offset`) × `number` of its `text`. The number has to be positive, and the offset is 0 unless you give one. Definitions don't change how a label is read, so `J` and `N·m` stay different products.

`converter.conversion(from, to)` returns a `scale` and an `offset`. It fails if a label can't be read, if the two have different base units, or if a number is too large. `apply(cell)` returns the cell's number × the scale + the offset, as an exact `Number` in lowest terms, which prints as text that `apply` reads. Its `to_float()` is the nearest float, or none if that would be infinite.

- **A number** is a decimal such as `60`, `.5` or `1.6e-19`, or one decimal over another, such as `5/9`. It may begin with `+` or `-`. Spaces and commas are refused.
- **An offset** counts only where a label, or a definition's text, has just one symbol, with or without a prefix, and its exponent comes to 1. Otherwise the unit is a step, as in `J/(g °F)`, even if the other symbols cancel, as in `°C/(g/kg)`.

## Limits
Each of these can give an answer that you didn't mean, with no warning.
- **A whole column heading is read as a product.** With the tesla listed, `T (°F)` is `T·°F`, so converting it to `T (°C)` turns 212 into about 117.8, and not 100. Take the quantity's name off first.
- **A `⁰` that's followed by a space is still the power zero,** as is one that ends a label. So `kJ/(kg⁰ K)` is `10³ J·K⁻¹`, without its `kg`.
- **A listed `m2` takes its prefix unsquared.** If only `m2` is listed, `km2` is a thousand `m2`, and not a million. List `m`, and leave `m2` out.
- **A difference of temperatures looks like a temperature.** `apply` turns a rise of 9 `°F` into -115/9 `°C`, and not 5, so use `conversion.without_offset()` for such a column.
- **Labels with equal base units convert even if they measure different things,** as `mg/kg` and `mL/L` do.

No character is skipped or swapped to make a symbol fit, so you have to remove a file's byte order mark yourself. The message for an unknown symbol ends with the code points of its characters outside ASCII, as in `(it has U+FEFF)`.

A conversion or a value is too large if a step would need an exponent past 64 bits, or a numerator or denominator of over 65,536 bits.

The package is made for tables of ordinary size. A symbol's time grows with the number of prefixes, and with the number of different units before it in the text. The time for `collisions` grows with the units times the square of the prefixes. Getting a conversion takes time in proportion to the number of definitions, and each one that it uses can add some milliseconds if its numbers are near the limit. Applying it doesn't depend on the definitions.

## What's proved
`stet prove --list-claims` lists every claim. These are the main ones.
- A text is accepted just when it follows the notation, its exponents fit, your table can read its symbols, and no slash is unclear. A refusal names a kind of fault that the text has. The notation is defined apart from the parser, by grammar.stet and by `parts_under` in plain.stet.
- A listed unit is read as that unit. Any other symbol, once its plain exponent is taken off, is read only if it has exactly one reading. `collisions` lists just the symbols that have a reading and could also have another.
- A product's exponents and factor are exact, and two products with the same exponents and factor are `==`.
- `Table.new` accepts just the tables that follow its rules, and keeps what it was given.
- Converting there and back gives the value that you began with, and going by way of a third label changes nothing, if no step is refused. Labels with different base units are never converted, and an offset is 0 unless one of the labels is a single symbol to the power 1.
- `parse`, `terms` and `Table.new` always end and never panic. `collisions`, `Converter.new`, `conversion` and `apply` always end, and no index or arithmetic of theirs can panic.

It isn't proved that conversions never panic. They do if Stet's `big` or `graph` does, or gives a wrong answer that they notice, or if the definitions' texts have over 2³⁰ symbols. Stet's greatest common divisor isn't proved, so that it divides both numbers is checked on every call. Nothing is proved about time or memory.

## What's only tested
- Separate models check that the notation is the one described here, the two readings of an unclear slash, and how a number is read. They also check that a scale and an offset are the ones that your definitions give, that numbers are in lowest terms, and which definitions rest on themselves.
- Which fault of syntax is named, and where, is checked on every short text from a small alphabet.
- Examples check the messages, which of several faults is named, which other definitions are refused, printing, floats, the order of collisions, `without_offset`, and just when a conversion or a value is too large.
- The scripts in test/ time texts of 300,000 symbols, tables and chains of 10,000 units, and values of ten million digits.
