# Notes

## Open questions
- **Is `mg/kg/d` one of the "forms like a/b c"?** It's taken to be, as the SI Brochure has it, so it's refused with the readings `(mg/kg)/d` and `mg/(kg/d)`. Clinical data nearly always means the first, and an importer can parse that one.
- **What if a symbol splits in two ways, and isn't a whole unit,** as `dam` does into `da`+`m` and `d`+`am`? SPEC.md names no winner, so it's refused with every reading. The longest prefix doesn't win.
- **Should `s^(-1)` and `m**2` be read?** SPEC.md names only superscript powers. `s^-1` is read too, but these two are refused, though each has just one meaning.
- **Should invisible characters be skipped,** such as the byte order mark before a CSV file's first label? They're taken as part of a symbol, so the label is refused, with a message in which the symbol looks right.
- **Are 64 bits enough for an exponent?** They're taken to be. At that limit, one spelling of a product can be refused while another is read, as `m^9223372036854775807 m/m` is and `m^9223372036854775807 m⁻¹ m` isn't. Only exponents of any size would end that.

## Rules that must always hold
1. A symbol that my table lists as a unit is that unit, and is never read as a prefix on something else.
2. A symbol is only read as a prefix and a unit that spell it exactly, case included, and only if that unit accepts that prefix.
3. Nothing is guessed for me. A symbol with two splits, or a form like `a/b c`, is refused with its readings.
4. The factor is exact, and an exponent applies to the prefix too. No exponent is ever rounded or wrapped around.
5. Texts that are read as the same product give the same answer, however they're written.
6. The list of collisions has every spelling that my table can read in two ways, and nothing else.
7. No text crashes or hangs my importer.

## Other rules
- Text isn't normalized, so the micro sign and the Greek mu are different symbols, as are `L` and `l`. A table can list both. Two prefixes of one value give the same factor, but two units never cancel each other.
- A table is refused if it lists a unit or a prefix twice, if a unit accepts a prefix that isn't listed, or if a symbol is empty or has white space, a superscript digit or sign, or one of `· ⋅ ∙ × * / ( ) ^`. No unit can be called `1`.
- Digits, dots and hyphens are parts of symbols. So `mmH2O` can be a unit, and `m2`, `s-1`, `N.m` and `10 m` have unknown symbols, unless the table lists them.
- A parenthesis that touches its neighbor isn't a multiplication. `bar(g)` and `(m)L` are refused.
- Empty text is refused, and so is `/s`. The empty product is `1`.
- An unclear slash is refused even if both readings come to the same product. With several slashes, one reading has each divide by just the next operand, and the other by all the rest of its group.
- A reading of an unclear slash can still be refused for an exponent that leaves 64 bits, as the wide one of `m/s K^-9223372036854775808` is.
- A text's faults of syntax are reported before its unknown symbols, and those before an unclear slash. A number that's too large to read is reported as soon as it's met. Exponents that are negated or multiplied past 64 bits come before unknown symbols, and a product's totals come last.
- A text is refused if an exponent, of a unit or of a prime in the factor, leaves 64 bits at any step, even if a later term would bring it back. The exponents of parentheses are multiplied from the outside in, and have to fit too, so `((m⁰)^4294967296)^4294967296` is refused.
- An error's message escapes control characters, and cuts a symbol or a reading off after 1,000 bytes. Its `Problem` has them whole.
- A product's units, and a table's collisions, are in the order of their bytes, so capitals come first.
