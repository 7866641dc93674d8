# Notes

## Open questions
- **Is `mg/kg/d` one of the "forms like a/b c"?** It's taken to be, as the SI Brochure has it, so it's refused with the readings `(mg/kg)/d` and `mg/(kg/d)`. Clinical data nearly always means the first, and an importer can parse that one.
- **What if a symbol splits in two ways, and isn't a whole unit,** as `dam` does into `da`+`m` and `d`+`am`? SPEC.md names no winner, so it's refused with every reading. The longest prefix doesn't win.

## Rules that must always hold
1. A symbol that my table lists as a unit is that unit, and is never read as a prefix on something else.
2. A symbol is only read as a prefix and a unit that spell it exactly, case included, and only if that unit accepts that prefix.
3. Nothing is guessed for me. A symbol with two splits, or a form like `a/b c`, is refused with its readings.
4. The factor is exact, and an exponent applies to the prefix too. No exponent is ever rounded or wrapped around.
5. The same product gives the same answer, however it's written.
6. The list of collisions has every spelling that my table can read in two ways, and nothing else.
7. No text crashes or hangs my importer.
