// Multiplies a text's terms into its canonical product.

import ./factor { Factor }
import ./grammar { fits }
import ./powers { Powers }
import ./problem { ParseError }
import ./tables { Table }
import ./term { Term }

// What a text comes to: `factor` times the powers of whole units. Texts that mean the same product
// give values that are `==`.
pub data Product { factor: Factor, units: Powers<Text> }

// It's written as in `10³ g·m·s⁻²`, and a factor of 1 is left out.
pub Product is Shown {
  fn text(self) -> Text {
    if @factor == Factor.one() { return "{@units}" }
    if @units.list.is_empty() { "{@factor}" } else { "{@factor} {@units}" }
  }
}

internal fn product_of(table: Table, found: [Term]) -> Product fails ParseError {
  proved require every term in found { table.is_reading(term.symbol, term.reading) }
  claim if succeeds { is_product_of(table, found, result) }
  claim succeeds == totals_fit(table, found)
  claim if fails error {
    error.problem is :exponent_too_large and overflows_at(table, found, error.at)
  }

  var product = Product { factor: Factor.one(), units: Powers.new() }
  for index, term in found {
    invariant is_product_of(table, found[..index], product)
    invariant every i in 0..index { last_step_fits(table, found[..i + 1]) }

    {
      product.units.multiply(term.reading.unit, term.exponent)
      product.factor.multiply(table.factor_of(term.reading), term.exponent)
    } catch _ {
      prove not last_step_fits(table, found[..index + 1])
      fail ParseError { at: term.at, problem: :exponent_too_large }
    }
  }

  product
}

// Each unit's exponents are added up, and each prefix is raised to the exponent of its unit.
pub spec fn is_product_of(table: Table, found: [Term], product: Product) -> Bool {
  (every unit: Text { product.units.exponent_of(unit) == unit_total(found, unit) })
    and every prime: u32 {
      product.factor.exponent_of(prime) == prime_total(table, found, prime)
    }
}

pub spec fn unit_total(found: [Term], unit: Str) -> Int {
  found.sum(term => if term.reading.unit == unit { term.exponent } else { 0 })
}

pub spec fn prime_total(table: Table, found: [Term], prime: u32) -> Int {
  found.sum(term => table.prime_exponent(term.reading, prime) * term.exponent)
}

// Whether every exponent stays inside 64 bits as the terms are multiplied, from left to right.
pub spec fn totals_fit(table: Table, found: [Term]) -> Bool {
  every i in 0..found.size { last_step_fits(table, found[..i + 1]) }
}

// Whether the term that starts at `at` takes an exponent outside 64 bits.
pub spec fn overflows_at(table: Table, found: [Term], at: Int) -> Bool {
  any index, term in found {
    term.at == at and not last_step_fits(table, found[..index + 1])
  }
}

spec fn last_step_fits(table: Table, found: [Term]) -> Bool {
  last = found.last() else return true
  fits(unit_total(found, last.reading.unit)) and every prime: u32 {
    fits(table.prime_exponent(last.reading, prime) * last.exponent)
      and fits(prime_total(table, found, prime))
  }
}
