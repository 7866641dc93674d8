# unitsym

A Stet package that reads compound unit text, such as `kg·m/s²`, `mL/min`, `kW h` or `J/(mol K)`. You supply the units and prefixes. It decides where each prefix ends, and returns a canonical product of units with an exact factor.

Add it with `stet add PATH/TO/THIS/FOLDER local/unitsym`, and then:

```stet
import local/unitsym { Prefix, Table, Unit }

fn main() {
  table = Table.new(
    [
      Unit { symbol: "m", accepts: :any_prefix },
      Unit { symbol: "in", accepts: :only(["m"]) },
      Unit { symbol: "min" },  // It accepts no prefix.
    ],
    [Prefix { symbol: "k", exponent: 3 }, Prefix { symbol: "m", exponent: -3 }],
  )

  flow = unitsym.parse(table, "km²/min")
  Console.print("{flow}")  // 10⁶ m²·min⁻¹
  Console.print("{flow.factor.fraction()}")  // 1000000
  for power in flow.units.list { Console.print("{power.base} {power.exponent}") }  // m 2, min -1

  _ = unitsym.parse(table, "m/min in") catch e {
    Console.print("{e}")  // at byte 2: this could mean "(m/min) in" or "m/(min in)"
  }

  // min is the whole unit: min or m+in
  for collision in table.collisions() { Console.print("{collision}") }
}
```

demo/main.stet is a longer example, which reads the labels that you give it as arguments.

| Call | What it does |
|-|-|
| `Table.new(units, prefixes)` | Makes a table, or fails with a `TableError`. A prefix is a power of 10 unless you give a base, as in `Prefix { symbol: "Ki", exponent: 10, base: 2 }`. |
| `parse(table, text)` | Returns a `Product` of a `factor` and `units`, which compares with `==` and can be a Map's key. Or it fails with a `ParseError`, which has a byte position and a `Problem`. |
| `terms(table, text)` | Returns each symbol's prefix, unit and exponent in written order, so you can still tell `mg/kg` from `µL/L`. |
| `table.resolve(symbol)` | Splits one symbol into its prefix and unit. |
| `table.collisions()` | Lists the symbols that have several readings. A collision's `winner()` is the whole unit, or none if the symbol is refused. |
| `factor.power_of_ten()` | Returns n if the factor is 10ⁿ, and otherwise none. |
| `factor.fraction()` | Returns a big numerator and denominator, whose `to_float()` is the nearest float. It fails past `max_bits`, which is 65,536 unless you pass another. |

## What it reads
- **A symbol** is a whole unit, or else one prefix on a unit that accepts it. One that splits in two ways is refused with its readings. Case always matters.
- **A product** is written with white space or one of `· ⋅ ∙ × *`. A symbol can also follow an exponent directly, as in `W/(m²K)`.
- **An exponent** is a whole number, written as in `s⁻²` or `s^-2`, directly after a symbol or `)`. It applies to the prefix too.
- **A slash** divides by one symbol or one group in parentheses, which has to come last. `a/b c`, `a/b·c` and `a/b/c` are refused with both readings, as texts that you can parse. Write `1/s` for a reciprocal.

It doesn't convert between units or know their dimensions, so `J` and `N·m` are different products.

## What's proved
- A symbol that's listed as a unit is read as that unit. Any other is read just when one prefix and unit, and no other pair, spell it byte for byte and are allowed together. A symbol with several such pairs is refused with all of them.
- A table that's made has just the units and prefixes that it was given, and each unit accepts what it was said to.
- `collisions` lists every symbol that has two or more readings, with just those readings, and no other symbol.
- When `parse` succeeds, each unit's exponent is the exact sum over the text's `terms`, and each term's prefix goes into the factor raised to that term's exponent.
- Two products with the same exponents, for each unit and for each prime of the factor, are `==`.
- `parse`, `Table.new` and `collisions` always end, and no index or arithmetic in the package can panic.

## What's only tested
- The grammar: which texts are accepted, which terms and exponents they have, and the refusal of `a/b c` with its two readings. It's compared with a separate model on every text of up to five characters from an alphabet of ten, and on longer generated ones.
- Splitting a prefix's base into primes, turning a factor into a power of ten, a fraction, a float or text, the order of collisions, and which tables are refused.
- Speed and depth. test/large.stet reads texts of 300,000 symbols or nested parentheses against a table of 10,000 units.

Three assumptions are checked at run time, and panic if the package has a bug: that a prefix's exponents fit in 64 bits, that a reading's prefix is in its table, and that an operand starts and ends between characters.
