# Notes

## Rules that must always hold
1. A symbol that my table lists as a unit is that unit, and is never read as a prefix on something else.
2. A symbol is only read as a prefix and a unit that spell it exactly, case included, and only if that unit accepts that prefix. No character of a label is ever skipped or swapped to make a symbol fit.
3. Nothing is guessed for me. A symbol with two splits, or a form like `a/b c`, is refused with its readings.
4. The factor is exact, and an exponent applies to the prefix too. No exponent is ever rounded or wrapped around.
5. Texts that mean the same product are read as equal products, however they're written. They convert with the same scale, and can differ only in whether an offset counts. An exponent that's read means the same however it's spelled, so a plain one means just what it does as a superscript.
6. The list of collisions has every spelling that my table can read in two ways, and nothing else.
7. No text, definition, label or value crashes or hangs my importer.
8. Unless it's refused as too large, converting there and back gives exactly the value that I began with, and going by way of a third label gives the same as going directly.
9. Labels with different base units are never converted.
10. A conversion between two labels that each have several symbols never has an offset.
11. A prefix on a unit that my table lists is never read as that prefix on a power of another unit.

## Other rules

### Tables and symbols
- A table is refused if it lists a unit or a prefix twice, if a unit accepts a prefix that isn't listed, or if a symbol is empty or has white space, a superscript digit or sign, or one of `· ⋅ ∙ × * / ( ) ^`. No unit can be called `1`.
- Every other character is part of a symbol, even a digit, a dot, a hyphen or an invisible one. So `mmH2O` can be a unit, and `m2.5`, `N.m` and `10 m` have unknown symbols, unless the table lists them.
- Text isn't normalized, so the micro sign and the Greek mu are different symbols. A table can list both. Two prefixes of one value give the same factor, but two units never cancel each other.
- A product's units, and a table's collisions, are in the order of their bytes, so capitals come first.

### Syntax
- Empty text is refused, and so is `/s`. The empty product is `1`.
- A parenthesis that touches its neighbor isn't a multiplication, so `bar(g)` and `(m)L` are `expected_operator`. So is an ASCII digit that touches the end of an exponent, as in `m²1` and `m⁰1`.
- An operand has at most one exponent, so `m**2**3` is a fault of syntax. The stars of `**` touch each other, so `m* *2` is one too.
- An exponent's own parentheses hold just its sign and digits. They aren't a group, so a symbol may touch them, as in `W/(m^(2)K)`. Anything but `)` after the digits, such as the slash of `m^(1/2)`, is `expected_digits` at that character. If the text ends there, it's `unmatched_parenthesis` at the `(`.
- An unclear slash is refused even if both readings come to the same product. With several slashes, one reading has each divide by just the next operand, and the other by all the rest of its group. The readings keep each exponent as it was spelled.

### Plain exponents
A symbol's number is all the digits at its end, and the one sign before them, if there is one. Its stem is what comes before that. So a listed `CO2` is squared as `CO2+2`, and `CO22` can only be a power of `CO`.
- The number is a plain exponent just when no other exponent follows, the table has no reading of the whole symbol, and it has a reading of the stem whose unit doesn't spell a listed unit with that number. Otherwise the number stays in the symbol, so `xyz2` and `m2^3` are refused as unknown symbols, number and all.
- A listed unit with a number never settles a choice among a stem's readings. `dam2` is refused for its two splits, as `dam²` is, even if one of `m2` and `am2` is listed without prefixes. If both are, it's an unknown symbol.
- A symbol that has a reading, and whose stem has one too, is a collision, whatever the number's size. Unless it's a whole unit, it's refused wherever it stands. Its readings take in all of the stem's, even those that spell a listed unit with the number. A power of a collision, such as `dam2`, isn't listed apart from `dam`.

### Conversions
- A number may end in its point, as `5.` does. Its digits are ASCII, and only its start and its powers of ten can have a sign, so `5/-9` is refused.
- `1` isn't a symbol, so `1 °C` and `°C/1` have the offset of `°C`.
- A definition rests on the units of its text's product, so one that cancels there doesn't count. `h` as 60 `min h/h` doesn't rest on itself.

### Limits of size
- An exponent, of a unit or of a prime in the factor, has to fit in 64 bits at every step, however it's spelled and even if a later step would bring it back. Terms are multiplied from left to right, so `m^9223372036854775807 m/m` is refused, though `m^9223372036854775807 m⁻¹ m` is read. The exponents of parentheses are multiplied from the outside in, so `((m⁰)^4294967296)^4294967296` is refused. A reading of an unclear slash can be refused in this way too, as the wide one of `m/s K^-9223372036854775808` is.
- A number's limit of 65,536 bits applies to it in lowest terms. A number is also too large if it has a decimal of over 65,536 digits, not counting the zeros at either end, or a power of ten whose exponent leaves 64 bits, even in `0e99999999999999999999`.
- A definition is too large if its number times its text's prefixes is, as in 1 `km^999999999`, or if the offset that it comes to with those beneath it is. A unit's size in base units has no limit until a conversion needs it.
- The prefixes and definitions that two labels share cancel before anything is multiplied out, so `km^999999999` converts to itself. The rest is refused if it's too large at any step, even if a later one would bring it back, as in `%^20000` to `(cm/m)^20000`.
- A `Number` that's too close to 0 for a float has the float 0. A factor's `Fraction` that's too close to 0, or too large, has no float.

### Which fault is named
- A text's faults are reported in this order: syntax, an exponent that's negated or multiplied past 64 bits, an unknown symbol, an unclear slash, and a product's totals. A written exponent that's too large is reported as soon as it's met, even if its parenthesis never closes, but a plain one comes after every fault of syntax.
- Of several faults in the definitions, the first definition's is named, in the order of its unit, its number, its text and its offset. Resting on itself comes after those, and an offset that grows too large through other definitions comes last. Of several cycles, any unit that's on one may be named.
- A conversion's faults are reported in this order: the first label, the second label, an exponent that leaves 64 bits on the way to base units, different base units, and a scale or an offset that's too large. So `km^999999999` to `s` is refused for its base units.

### Messages
- A message escapes control characters, and cuts a symbol or a reading off after 1,000 bytes. Its `Problem` has them whole.
- An unknown symbol's code points are each given once, in the order of first appearance, with at least four hexadecimal digits, in capitals, as in ` (it has U+00B5, U+200B)`. The list stops at the last one that fits in 1,000 bytes, and then ends in `...`.
