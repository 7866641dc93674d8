// Reads a label, or a definition's text, for conversion.

import ./problem { ParseError }
import ./tables { Table }
import ./unitsym { Product, parse, product_of, terms }

// Only the offset of `lone_unit` counts. The product can't say whether there is one, since that of
// the slope `°C/(g/kg)` has nothing but `°C`.
internal data Label { product: Product, lone_unit: Text? }

internal fn read_label(table: Table, text: Str) -> Label fails ParseError {
  claim if succeeds {
    parse(table, text) returns product and result.product == product
  }

  claim if fails error { parse(table, text) fails given and given == error }
  claim if succeeds { (result.lone_unit is not none) == is_one_symbol(table, text) }

  found = terms(table, text)
  lone_unit = if found is [only] and only.exponent == 1 { only.reading.unit } else { none }
  Label { product: product_of(table, found), lone_unit }
}

// Whether the text has just one symbol, and its exponent comes to 1.
pub spec fn is_one_symbol(table: Table, text: Str) -> Bool {
  terms(table, text) returns found and found.size == 1 and found[0].exponent == 1
}
