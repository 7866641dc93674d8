// Laws about more than one value. This file is only here for its proofs.

import ./powers { Powers }
import ./unitsym { Product }

// A product has only one form, so two that have the same exponents are `==`.
pub proof fn product_is_canonical(a: Product, b: Product) {
  require every unit: Text { a.units.exponent_of(unit) == b.units.exponent_of(unit) }
  require every prime: u32 { a.factor.exponent_of(prime) == b.factor.exponent_of(prime) }

  claim a == b

  powers_are_canonical(a.units, b.units)
  powers_are_canonical(a.factor.primes, b.factor.primes)
}

proof fn powers_are_canonical<Base: Ordered + Equal + Owned + Copy>(
  a: Powers<Base>,
  b: Powers<Base>,
) {
  require every base: Base { a.exponent_of(base) == b.exponent_of(base) }

  claim a == b

  prove every power in a.list { a.exponent_of(power.base) == power.exponent }
  prove every power in b.list { b.exponent_of(power.base) == power.exponent }

  same_members_sorted(a.list, b.list, (x, y) => x.base < y.base)
}
