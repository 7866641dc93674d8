# unitsym

A Stet package that reads compound unit text, such as `kg·m/s²`, `mL/min`, `kW h` or `J/(mol K)`. You supply the units and prefixes. It decides where each prefix ends, and returns a canonical product of units with an exact factor. If you also define your units, it converts values from one label to another, exactly.

Add it with `stet add PATH/TO/THIS/FOLDER local/unitsym`, and then:

```stet
import local/unitsym { Prefix, Table, Unit }

fn main() {
  table = Table.new(
    [
      Unit { symbol: "m", accepts: :any_prefix },
      Unit { symbol: "in", accepts: :only(["m"]) },
      Unit { symbol: "min" },  // It accepts no prefix.
    ],
    [Prefix { symbol: "k", exponent: 3 }, Prefix { symbol: "m", exponent: -3 }],
  )

  flow = unitsym.parse(table, "km²/min")
  Console.print("{flow}")  // 10⁶ m²·min⁻¹
  Console.print("{flow.factor.fraction()}")  // 1000000
  for power in flow.units.list { Console.print("{power.base} {power.exponent}") }  // m 2, min -1

  _ = unitsym.parse(table, "m/min in") catch e {
    Console.print("{e}")  // at byte 2: this could mean "(m/min) in" or "m/(min in)"
  }

  // min is the whole unit: min or m+in
  for collision in table.collisions() { Console.print("{collision}") }
}
```

demo/main.stet is a longer example, which reads the labels that you give it as arguments.

| Call | What it does |
|-|-|
| `Table.new(units, prefixes)` | Makes a table, or fails with a `TableError`. A prefix is a power of 10 unless you give a base, as in `Prefix { symbol: "Ki", exponent: 10, base: 2 }`. |
| `parse(table, text)` | Returns a `Product` of a `factor` and `units`, which compares with `==` and can be a Map's key. Or it fails with a `ParseError`, which has a byte position and a `Problem`. |
| `terms(table, text)` | Returns each symbol's prefix, unit and exponent in written order, so you can still tell `mg/kg` from `µL/L`. |
| `table.resolve(symbol)` | Splits one symbol into its prefix and unit. It takes no exponent off. |
| `table.collisions()` | Lists the symbols that have several readings. A collision's `winner()` is the whole unit, or none if the symbol is refused. A reading that stops short of the symbol's end has the rest as a plain exponent. |
| `factor.power_of_ten()` | Returns n if the factor is 10ⁿ, and otherwise none. |
| `factor.fraction()` | Returns a big numerator and denominator, whose `to_float()` is the nearest float. It fails past `max_bits`, which is 65,536 unless you pass another. |

## What it reads
- **A symbol** is a whole unit, or else one prefix on a unit that accepts it. One that splits in two ways is refused with its readings. Case always matters.
- **A product** is written with white space or one of `· ⋅ ∙ × *`. A symbol can also follow an exponent directly, as in `W/(m²K)`, unless that's a plain one, or a superscript that ends in `⁰`. That zero is often typed for a degree sign, so `kJ/(kg⁰K)` is a fault of syntax, `symbol_touches_zero`. So is `m¹⁰s`, which you can write as `m¹⁰ s`.
- **An exponent** is a whole number, written as in `s⁻²`, `s^-2`, `s**-2`, `s^(-2)` or `s**(-2)`, directly after a symbol or a group. It has no spaces, and it applies to the prefix too. Fractions such as `m^(1/2)` are refused.
- **A plain exponent** is the same number straight after a symbol, as in `m2`, `s-1` or `m+2`. It ends the symbol, and is its only exponent, so `m 2`, `m2s`, `m2^3` and `(m/s)2` are refused.
- **A slash** divides by one symbol or one group in parentheses, which has to come last. `a/b c`, `a/b·c` and `a/b/c` are refused with both readings, as texts that you can parse, if their exponents fit in 64 bits. Write `1/s` for a reciprocal.

**Your table comes before a plain exponent.** If it lists `CO2` or `m2`, those are whole units. If it lists both `m` and `m2`, and each accepts `k`, then `km2` could be `k` on `m2` or km², and is refused with both readings. `collisions` lists `m2` and `km2` for such a table.

A prefix on a unit takes no plain exponent where that unit and that number, as written, spell a listed unit. So if `CO` accepts `k` and a listed `CO2` doesn't, `kCO2` is refused as an unknown symbol, while `kCO²`, `kCO+2` and `kCO3` are powers of `kCO`.

No character is ever skipped or swapped to make a symbol fit, so **removing a file's byte order mark is the importer's job.** The message for an unknown symbol ends with the code points of any characters outside ASCII, as in `(it has U+FEFF)`. That shows a byte order mark, a zero-width space, or an ohm sign where your table has the Greek omega.

Definitions don't change how a label is read, so `J` and `N·m` are different products, even where one converts to the other.

It's made for tables of ordinary size. A symbol's time grows with the number of prefixes, and with the number of different units before it in the text. The time for `collisions` grows with the units times the square of the prefixes.

## Converting a column
Define each unit that isn't a base unit, in any order. Then get a conversion once for a column, and apply it to each cell.

```stet
import local/unitsym { Converter, Definition, Prefix, Table, Unit }

fn main() {
  symbols = ["m", "g", "mol", "K", "L", "°C", "°F"]
  table = Table.new(
    symbols.map(symbol => Unit { symbol, accepts: :any_prefix }),
    [Prefix { symbol: "d", exponent: -1 }, Prefix { symbol: "m", exponent: -3 }],
  )

  converter = Converter.new(table, [
    Definition { unit: "L", number: "1", text: "dm³" },
    Definition { unit: "°C", number: "1", text: "K", offset: "273.15" },
    Definition { unit: "°F", number: "5/9", text: "°C", offset: "-32" },
  ])

  to_celsius = converter.conversion("°F", "°C")
  Console.print("{to_celsius.scale} {to_celsius.offset}")  // 5/9 -160/9

  for cell in ["98.6", "100", "n/a"] {
    value = to_celsius.apply(cell) catch e {
      Console.print("{cell}: {e}")  // n/a: expected a number, such as 60, -2.54, 1.6e-19 or 5/9
      continue
    }

    // 37 is about 37, and 340/9 is about 37.77777777777778
    if value.to_float() is some(nearest) { Console.print("{value} is about {nearest}") }
  }

  _ = converter.conversion("mg/dL", "mmol/L") catch e {
    Console.print("{e}")  // the labels have different base units, "g·m⁻³" and "m⁻³·mol"
  }
}
```

| Call | What it does |
|-|-|
| `Converter.new(table, definitions)` | Checks the definitions, or fails with a `DefinitionError`, which has a unit and a `DefinitionProblem`. x of a unit is (x + `offset`) × `number` of its `text`. The number has to be positive, and the offset is 0 unless you give one. |
| `converter.conversion(from, to)` | Returns a `Conversion`, in which the new value is the old one × `scale` + `offset`. Or it fails with a `ConversionError`: `bad_from` or `bad_to` with the label's `ParseError`, `different_base_units` with both products, or `too_large`. |
| `conversion.apply(cell)` | Reads a number's text and returns the converted `Number`. Or it fails with a `NumberError`: `malformed`, `division_by_zero` or `too_large`. |
| `number.to_float()` | Returns the nearest float, or none if that would be infinite. A `Number` itself is exact, with a big `numerator` and `denominator` in lowest terms, and it prints as text that `apply` reads. |

- **A number** is a decimal with perhaps a power of ten, such as `60`, `.5` or `1.6e-19`, or one such decimal over another, such as `5/9`. It may begin with `+` or `-`. Spaces and commas are refused.
- **An offset** counts only where a label, or a definition's text, has just one symbol, with or without a prefix, and its exponent comes to 1. With a second symbol the unit is a step, as in `J/(g °F)`, even if the others cancel, as in `°C/(g/kg)`. So `°C m/m` and `°C` are the same product, though only `°C` has the offset.
- **A column of temperature differences uses the scale alone.** Its label looks like any other, so `apply` would add the offset, and turn a rise of 9 `°F` into -115/9 `°C` and not 5. Apply `conversion.without_offset()` to it.
- **Labels with equal base units convert even if they measure different things,** as `mg/kg` and `mL/L` do.
- **Too large** means that a step would need an exponent past 64 bits, or a numerator or denominator of over 65,536 bits.

Getting a conversion takes time in proportion to the number of definitions. Each one that it uses can add some milliseconds if the numbers are near the limit. Applying it doesn't depend on the definitions.

## What the text can't settle
Each of these can give an answer that you didn't mean, with no warning.
- **A whole column heading is read as a product.** With the tesla listed, `T (°F)` is `T·°F`, so converting it to `T (°C)` turns 212 into about 117.8, and not 100. A label is unit text alone, so taking the quantity's name off a heading is the importer's job. Pass just `°F` and `°C`.
- **A listed `m2` takes its prefix unsquared.** If only `m2` is listed, and it accepts `k`, then `km2` is a thousand `m2`, and not a million. A digit in a listed unit is never an exponent, so list `m`, and leave `m2` out.

## What's proved
The proofs about text compare the parser with a separate definition of the notation, which never runs. That's grammar.stet, with `parts_under` in plain.stet for plain exponents. They cover every spelling of an exponent.

**Texts**
- `terms` accepts a text just when it follows the grammar, its exponents fit in 64 bits, the table can read each of its symbols, and no slash is unclear. A slash is unclear if its divisor isn't the last operand of its group.
- `terms` gives a term for each symbol, in order and at its position. Its exponent is the one that's written, times those of the parentheses around it, and negated in a divisor.
- A refusal names a kind of fault that the text has: bad syntax, an exponent that's too large, a symbol that can't be read, or an unclear slash. For a symbol or a slash, it points at a symbol or a divisor that's at fault. The two readings that come with an unclear slash are only tested.
- A refusal's position is always between two characters of the text, or at one of its ends.
- `parse` refuses what `terms` does, with the same error. It accepts the rest, unless an exponent of a unit or a prime leaves 64 bits as the terms are multiplied from left to right. Then it's `exponent_too_large`, at a term where that happens.

**Symbols and tables**
- A symbol that's listed as a unit is read as that unit.
- Any other symbol has to split, byte for byte, into a prefix and a unit that accepts it. With no such split, it's unknown. With just one, it's read that way, unless it could also be a shorter symbol with a plain exponent. In that case, or with several splits, it's refused with all its readings.
- In a text, a plain exponent is taken off before those two rules apply. A number at a symbol's end counts as one just when no other exponent follows, the table has no reading of the symbol with the number, and it has one without it whose unit doesn't spell a listed unit with that number.
- Wherever a text has a prefix on a listed unit, as in `kCO2`, that prefix is never read as being on a power of another unit.
- `Table.new` accepts a table just when each symbol can be written and is listed once, no unit is called `1`, and each prefix that a unit names is listed. The table has just those units and prefixes, and each unit accepts what it was said to. A table that's refused has the fault that its error names.
- `collisions` lists every unit, and every prefix on one, that has two or more readings, counting those with a plain exponent. It gives just those readings, and lists no other symbol.

**Products and factors**
- Each unit's exponent is the exact sum of its exponents in the text.
- The factor is the exact product of the text's prefixes, each raised to its symbol's exponent. It's held as powers of primes.
- Two products with the same exponents, for each unit and for each prime of the factor, are `==`.
- `power_of_ten` returns n just when the factor is 10ⁿ. `fraction` is the factor's powers multiplied out, and fails just when a side has more than `max_bits` bits.

**Particular texts.** These are spelled out in proved.stet, as a check on grammar.stet itself.
- With any table in which `m` accepts a `k` of 10³ and `km` isn't a unit, `km²` is accepted, and is m² with a factor of exactly one million. So are `km^2`, `km**2`, `km^(2)` and `km**(2)`.
- Take a symbol of ASCII letters that the table can read, and any digits, with `+`, `-` or no sign. Written in any of the ways `s^-12`, `s**-12`, `s^(-12)` and `s**(-12)`, `terms` gives that one symbol with that number as its exponent, or `exponent_too_large` if the number doesn't fit in 64 bits.
- The same goes for `s⁻¹²`, and for `s-12` unless the table has a reading of that as one symbol, or the symbol's unit and that number spell a listed unit. There the minus sign can also be U+2212.
- A listed unit that starts with an ASCII letter, and has only those, digits, `+` and `-`, is read alone as that unit to the power 1.
- No text is accepted that has something like `/b c`, `/b*c` or `/b/c` anywhere in it, where b and c are ASCII letters.
- No text is accepted that has an ASCII letter straight after a `⁰`, anywhere in it.

**Conversions.** It's proved that conversions agree with each other. That a scale and an offset are the ones that your definitions give is only tested. So are reading and printing a number, and just which definitions, cells and sizes are refused.
- Converting a value there and back gives exactly that value, and going by way of a third label gives the same value as going directly, whenever none of the steps is refused.
- A conversion's offset is 0, unless one of its labels has just one symbol, whose exponent comes to 1. That the same rule holds in a definition's text is only tested.
- A unit that you defined has the base units of its text, and any other unit is a base unit.
- Labels with different base units are never converted. Those with the same ones are converted, unless that's refused as too large. A refusal for different base units has those of each label.
- A label that can't be read is refused with the error that `parse` gives it, as the first label or the second.
- When `apply` gives an answer, it's exactly the number that it read × the scale + the offset.
- The arithmetic relies on Stet's greatest common divisor, which isn't proved. That it divides both numbers is checked on every call.

**Crashes**
- `parse`, `terms` and `Table.new` always end and never panic.
- `collisions`, `Converter.new`, `conversion` and `apply` always end, and no index or arithmetic in the package can panic.
- It isn't proved that conversions never panic. They use Stet's `big` and `graph`, and panic if one of those does, or gives a wrong answer that they notice. They also panic if the definitions' texts have over 2³⁰ symbols.
- Nothing is proved about how long a call takes, or about running out of memory.

## What's only tested
- That grammar.stet is the notation that's described above. The parser is compared with a separate model, on every text of up to five characters from an alphabet of ten, on short exponents in every spelling, on every character up to U+3000, and on longer generated texts.
- The two readings that come with an unclear slash. The same tests check that they add only parentheses and spaces, and that they parse to the model's values. Examples check that each exponent keeps its spelling.
- Which fault of syntax is named and where, on every short text from an alphabet of thirteen.
- That a plain exponent and its superscript give the same product or the same refusal inside a longer label, on generated exponents in eight labels.
- The position of an exponent that `terms` finds too large, which of several faults of one kind is named, which of a table's faults is named, and the wording of messages, including an unknown symbol's code points. These have at most examples.
- That a fraction is in lowest terms, turning a factor into a float or text, the order of collisions and their `winner()`, that no collision or reading is listed twice, and using a `Product` as a Map's key.
- That a scale and an offset are the ones that the definitions give, and that they and each result are in lowest terms. They're compared with a separate model, on random definitions and labels.
- Which definitions are refused, and the unit and reason that are named. Cycles are compared with the model, and the rest have examples.
- Reading a number, which is compared with a separate reader on every text of up to six characters from an alphabet of eight. Printing one, its float, `without_offset`, and just when something is too large have examples.
- Speed and depth. test/large.stet reads texts of 300,000 symbols or nested parentheses against a table of 10,000 units, and shows the message for a symbol of a million different characters. Each case has to finish in 30 seconds, and a plain exponent of a million digits has to be refused in one. test/large_conversions.stet has chains of 10,000 definitions, and values of ten million digits.
