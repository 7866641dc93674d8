// Reads a label, or a definition's text, first into its terms and then into their product.

import ./problem { ParseError }
import ./products { Product, is_product_of, overflows_at, product_of, totals_fit }
import ./tables { Table }
import ./term { Term, terms }

internal data Label { terms: List<Term>, product: Product }

internal fn read_label(table: Table, text: Str) -> Label fails ParseError {
  claim if succeeds { terms(table, text) returns found and result.terms == found }

  found = terms(table, text)
  Label { product: product_of(table, found), terms: found }
}

// Reads a text such as `mL/min` into its canonical product.
pub fn parse(table: Table, text: Str) -> Product fails ParseError {
  claim if succeeds {
    terms(table, text) returns found and is_product_of(table, found, result)
  }

  claim if terms(table, text) fails error { fails error }
  claim if terms(table, text) returns found {
    if totals_fit(table, found) {
      succeeds
    } else {
      fails ParseError { at, problem: :exponent_too_large } and overflows_at(table, found, at)
    }
  }

  // So a conversion sees just the product, or the error, that a caller does.
  claim if succeeds {
    read_label(table, text) returns label and result == label.product
  }

  claim if fails error { read_label(table, text) fails given and given == error }

  // A caller can cut the text at the error's position, to show where it is.
  claim if fails error { text.is_boundary(error.at) }
  claim never panics
  claim terminates

  read_label(table, text).product
}

// Returns the unit whose offset counts, if there is one. The product can't say, since that of the
// slope `°C/(g/kg)` has nothing but `°C`.
internal fn Label.lone_unit(self) -> Text? {
  claim (result is not none) == (@terms.size == 1 and @terms[0].exponent == 1)

  if @terms is [only] and only.exponent == 1 { only.reading.unit } else { none }
}

// Whether the text has just one symbol, and its exponent comes to 1.
pub spec fn is_one_symbol(table: Table, text: Str) -> Bool {
  terms(table, text) returns found and found.size == 1 and found[0].exponent == 1
}
