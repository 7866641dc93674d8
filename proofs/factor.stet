// Why a fraction that passes its limit partway would never come back under it.

part of factor

proof fn side_grows(powers: [Power<u32>], count: Int, sign: Int) {
  require 0 <= count <= powers.size, every power in powers { power.base > 0 }
  decreases powers.size
  claim 1 <= side_of(powers[..count], sign) <= side_of(powers, sign)

  if powers.size > 0 {
    side_grows(powers[..powers.size - 1], min(count, powers.size - 1), sign)
  }
}

proof fn power_grows(base: Int, exponent: Int, bits: Int) {
  require base >= 2
  decreases exponent
  claim if bits <= exponent { big.power(2, bits) <= big.power(base, exponent) }

  if exponent > 0 { power_grows(base, exponent - 1, bits - 1) }
}

// Multiplies out the powers of the primes below `limit`. Unlike `side_of`, it takes the same steps
// for every factor.
spec fn Factor.value_below(self, limit: Int) -> Ratio {
  decreases limit

  if not (0 < limit <= 1 << 32) { return Ratio { top: 1, bottom: 1 } }
  @value_below(limit - 1)
    .times(Ratio { top: limit - 1, bottom: 1 }.power(@exponent_of(u32(limit - 1))))
}

proof fn power_of_one(exponent: Int) {
  decreases exponent
  claim big.power(1, exponent) == 1

  if exponent > 0 { power_of_one(exponent - 1) }
}

proof fn value_below_is_sides(factor: Factor, limit: Int, count: Int) {
  spec list = factor.primes.list

  require 0 <= limit <= 1 << 32, 0 <= count <= list.size
  require every index, power in list { (index < count) == (power.base < limit) }
  decreases limit

  claim factor.value_below(limit)
    == Ratio { top: side_of(list[..count], 1), bottom: side_of(list[..count], -1) }

  if limit > 0 {
    if count > 0 and list[count - 1].base == limit - 1 {
      exponent = list[count - 1].exponent
      power_of_one(max(exponent, -exponent))
      value_below_is_sides(factor, limit - 1, count - 1)
    } else {
      value_below_is_sides(factor, limit - 1, count)
    }
  }
}

proof fn quotient_below(quotient: Factor, top: Factor, bottom: Factor, limit: Int) {
  require 0 <= limit <= 1 << 32
  require every prime: u32 {
    quotient.exponent_of(prime) == top.exponent_of(prime) - bottom.exponent_of(prime)
  }

  decreases limit
  claim quotient.value_below(limit).times(bottom.value_below(limit)).equals(top.value_below(limit))

  if limit > 0 {
    prime = u32(limit - 1)
    quotient_below(quotient, top, bottom, prime)
    quotient_grows(
      quotient.value_below(prime),
      top.value_below(prime),
      bottom.value_below(prime),
      Ratio { top: prime, bottom: 1 },
      top.exponent_of(prime),
      bottom.exponent_of(prime),
    )
  }
}

// Subtracting the exponents divides the values.
internal proof fn factors_divide(quotient: Factor, top: Factor, bottom: Factor) {
  require every prime: u32 {
    quotient.exponent_of(prime) == top.exponent_of(prime) - bottom.exponent_of(prime)
  }

  claim quotient.value().times(bottom.value()).equals(top.value())

  quotient_below(quotient, top, bottom, 1 << 32)
  value_below_is_sides(quotient, 1 << 32, quotient.primes.list.size)
  value_below_is_sides(top, 1 << 32, top.primes.list.size)
  value_below_is_sides(bottom, 1 << 32, bottom.primes.list.size)
}
