# Notes

## Open questions
None.

## Rules that must always hold
1. A symbol that my table lists as a unit is that unit, and is never read as a prefix on something else.
2. A symbol is only read as a prefix and a unit that spell it exactly, case included, and only if that unit accepts that prefix. No character of a label is ever skipped or swapped to make a symbol fit.
3. Nothing is guessed for me. A symbol with two splits, or a form like `a/b c`, is refused with its readings.
4. The factor is exact, and an exponent applies to the prefix too. No exponent is ever rounded or wrapped around.
5. Texts that mean the same product are read as equal products, however they're written. They convert with the same scale, and can differ only in whether an offset counts. An exponent that's read means the same however it's spelled, so a plain one means just what it does as a superscript.
6. The list of collisions has every spelling that my table can read in two ways, and nothing else.
7. No text, definition, label or value crashes or hangs my importer.
8. Unless it's refused as too large, converting there and back gives exactly the value that I began with, and going by way of a third label gives the same as going directly.
9. Labels with different base units are never converted.
10. A conversion between two labels that each have several symbols never has an offset.
11. A prefix on a unit that my table lists is never read as that prefix on a power of another unit.

## Other rules
- `a/b/c`, and so `mg/kg/d`, is refused with both readings, `(mg/kg)/d` and `mg/(kg/d)`.
- A symbol that splits in two ways and isn't a whole unit, as `dam` does into `da`+`m` and `d`+`am`, is refused with its readings. The longest prefix doesn't win.
- An exponent has 64 bits, however it's spelled. At that limit, one spelling of a product can be refused while another is read, as `m^9223372036854775807 m/m` is and `m^9223372036854775807 m⁻¹ m` isn't.
- `**` is another spelling of `^`. The stars touch each other, what comes before them, and the exponent, so `m* *2`, `m **2` and `m** 2` are faults of syntax.
- After `^` or `**`, the whole number and its sign may stand in one pair of parentheses that holds nothing else, not even a space. They're part of the exponent and aren't a group, so a symbol may touch them, as in `W/(m^(2)K)`.
- A fraction isn't an exponent, and an operand has at most one exponent. `m^(1/2)`, `m^(0.5)` and `m**2**3` are faults of syntax.
- Anything but `)` after the digits in an exponent's parentheses, such as the slash of `m^(1/2)`, is `expected_digits` at that character. If the text ends there, as `m^(2` does, it's `unmatched_parenthesis` at the `(`.
- Text isn't normalized, so the micro sign and the Greek mu are different symbols, as are `L` and `l`. A table can list both. Two prefixes of one value give the same factor, but two units never cancel each other.
- An invisible character, such as a byte order mark or a zero-width space, is part of a symbol.
- The message for an unknown symbol ends with the code points of its characters outside ASCII, if it has any, as in ` (it has U+00B5, U+200B)`. Each is given once, in the order of first appearance, with at least four hexadecimal digits, in capitals.
- A table is refused if it lists a unit or a prefix twice, if a unit accepts a prefix that isn't listed, or if a symbol is empty or has white space, a superscript digit or sign, or one of `· ⋅ ∙ × * / ( ) ^`. No unit can be called `1`.
- Digits, dots and hyphens are parts of symbols. So `mmH2O` and `CO2` can be units, and `m2s`, `m2.5`, `N.m` and `10 m` have unknown symbols, unless the table lists them.
- A number at the end of a symbol is a plain exponent only if the table has no reading of the symbol with that number in it. So `m2` is the unit `m2` if that's listed, even beside `m`, and `kCO2` is `k` on a listed `CO2` that accepts it.
- A plain exponent is all the digits at the symbol's end, and the one sign before them, if there is one. So a listed `CO2` is squared as `CO2+2`, and `CO22` can only be a power of `CO`.
- A plain exponent on an unknown symbol, or with a second exponent after it, is refused as an unknown symbol, number and all, as in `xyz2` and `m2^3`. `dam2` is refused just as `dam²` is.
- A listed unit with a number never settles a choice of readings. `dam2` is still refused for its two splits if one of `m2` and `am2` is listed without prefixes, and is an unknown symbol if both are. A symbol that's refused with its readings, as `km2` can be, has its powers among them even where they spell a listed unit.
- A formula that isn't listed can be a power, as `N2` is of `N`.
- `ms-1` is per millisecond, as `ms⁻¹` is.
- `resolve` takes no exponent off a symbol, so `m2` is unknown to it.
- A listed unit, or a prefix on one, that could also be a symbol with a plain exponent is a collision, whatever the number's size. Unless it's a whole unit, it's refused with all its readings wherever it stands. A power of a collision, such as `dam2`, isn't listed apart from `dam`.
- An ASCII digit or a `(` that touches a `⁰` is `expected_operator`, as after any other exponent. Any other start of a symbol is `symbol_touches_zero`.
- A parenthesis that touches its neighbor isn't a multiplication. `bar(g)` and `(m)L` are refused.
- Empty text is refused, and so is `/s`. The empty product is `1`.
- An unclear slash is refused even if both readings come to the same product. With several slashes, one reading has each divide by just the next operand, and the other by all the rest of its group. The readings keep each exponent as it was spelled.
- A reading of an unclear slash can still be refused for an exponent that leaves 64 bits, as the wide one of `m/s K^-9223372036854775808` is.
- A text's faults of syntax are reported before its unknown symbols, and those before an unclear slash. A number that's too large to read is reported as soon as it's met, even if its parenthesis never closes, but a plain one comes after every fault of syntax. Exponents that are negated or multiplied past 64 bits come before unknown symbols, and a product's totals come last.
- A text is refused if an exponent, of a unit or of a prime in the factor, leaves 64 bits at any step, even if a later term would bring it back. The exponents of parentheses are multiplied from the outside in, and have to fit too, so `((m⁰)^4294967296)^4294967296` is refused.
- An error's message escapes control characters, and cuts a symbol or a reading off after 1,000 bytes. Its `Problem` has them whole. A list of code points stops at the last one that fits in 1,000 bytes, and then ends in `...`.
- A product's units, and a table's collisions, are in the order of their bytes, so capitals come first.
- A number may end in its point, as `5.` does. Its digits are ASCII, and only its start and its powers of ten can have a sign, so `5/-9` is refused.
- A cell such as `120/80` is a fraction.
- A number is too large if, in lowest terms, its numerator or denominator has over 65,536 bits. So is one with a decimal of over 65,536 digits, not counting the zeros at either end, or with a power of ten whose exponent leaves 64 bits, even in `0e99999999999999999999`.
- A number that's too close to 0 for a float has the float 0, which is the nearest. One that's too large for a float has none.
- `1` isn't a symbol, so `1 °C` and `°C/1` have the offset of `°C`.
- A definition rests on the units of its text's product, so one that cancels there doesn't count. `h` as 60 `min h/h` doesn't rest on itself.
- Of several faults in the definitions, the first definition's is named, in the order of its unit, its number, its text and its offset. Resting on itself comes after those, and an offset that grows too large through other definitions comes last. Of several cycles, any unit that's on one may be named.
- A definition is refused as too large if its number times its text's prefixes is, as in 1 `km^999999999`, or if the offset that it comes to with those beneath it is. A unit's size in base units has no limit until a conversion needs it.
- A conversion's faults are reported in this order: the first label, the second label, an exponent that leaves 64 bits on the way to base units, different base units, and a scale or an offset that's too large. So `km^999999999` to `s` is refused for its base units.
- The prefixes and definitions that two labels share cancel before anything is multiplied out, so `km^999999999` converts to itself. The rest is refused if it's too large at any step, even if a later one would bring it back, as in `%^20000` to `(cm/m)^20000`.
