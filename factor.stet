// The exact number that a product's prefixes come to.

part proofs/factor

import big
import ./grammar { fits }
import ./notation { superscript }
import ./number { Fraction, Number, TooLarge, default_max_bits }
import ./powers { Overflow, Power, Powers }
import ./primes { is_prime, multiplicity, prime_factors }
import ./ratio { Ratio, quotient_grows }

// A positive rational number, held as powers of primes. So equal numbers are `==` whatever bases
// they came from, and a huge exponent takes no more time or memory than a small one.
pub type Factor { pub readonly primes: Powers<u32> }
  claim every power in @primes.list { is_prime(power.base) }

pub type PrefixBase = u32 where it >= 2

pub fn Factor.one() -> Factor {
  claim every prime: u32 { result.exponent_of(prime) == 0 }

  Factor { primes: Powers.new() }
}

// Returns `base` to the power `exponent`.
pub fn Factor.power(base: PrefixBase, exponent: i32) -> Factor {
  claim every prime: u32 {
    result.exponent_of(prime) == multiplicity(prime, base) * exponent
  }

  claim never panics

  var primes = Powers<u32>.new()
  factors = prime_factors(base)
  for index, prime in factors {
    invariant every each: u32 {
      primes.exponent_of(each) == factors[..index].count_of(each) * exponent
    }

    primes.multiply(prime, exponent) catch _ { panic("32 exponents of 32 bits fit in an Int") }
  }

  Factor { primes }
}

pub fn Factor.exponent_of(self, prime: u32) -> Int { @primes.exponent_of(prime) }

// Multiplies this factor by `other` to the power `exponent`. A failure leaves it partly multiplied.
internal fn Factor.multiply(edit self, other: Factor, exponent: Int) fails Overflow {
  claim succeeds == every prime: u32 {
    fits(other.exponent_of(prime) * exponent)
      and fits((old self).exponent_of(prime) + other.exponent_of(prime) * exponent)
  }

  claim if succeeds {
    every prime: u32 {
      @exponent_of(prime) == (old self).exponent_of(prime) + other.exponent_of(prime) * exponent
    }
  }

  for index, power in other.primes.list {
    invariant every prime: u32 {
      @exponent_of(prime)
        == (old self).exponent_of(prime)
          + if other.primes.list[..index].any(done => done.base == prime) {
            other.exponent_of(prime) * exponent
          } else {
            0
          }
    }

    invariant every i in 0..index { fits(other.primes.list[i].exponent * exponent) }

    prove other.exponent_of(power.base) == power.exponent
    prove @exponent_of(power.base) == (old self).exponent_of(power.base)
    @primes.multiply(power.base, power.exponent.checked_mul(exponent) else fail Overflow {})
  }
}

// Returns n if the factor is exactly 10ⁿ, as it is whenever all the prefixes are decimal.
pub fn Factor.power_of_ten(self) -> Int? {
  claim every n: Int {
    (result == n) == every prime: u32 {
      @exponent_of(prime) == if prime is 2 | 5 { n } else { 0 }
    }
  }

  twos = @exponent_of(2)
  is_decimal = @exponent_of(5) == twos and @primes.list.all(power => power.base is 2 | 5)
  if is_decimal { twos } else { none }
}

// Fails if the numerator or the denominator would have more than `max_bits` bits.
pub fn Factor.fraction(self, max_bits: Size = default_max_bits) -> Fraction fails TooLarge {
  claim if succeeds {
    result.numerator.value() == @numerator() and result.denominator.value() == @denominator()
  }

  claim succeeds
    == (@numerator() < big.power(2, max_bits) and @denominator() < big.power(2, max_bits))

  if max_bits == 0 { fail TooLarge { max_bits } }  // Even 1 takes a bit.

  var numerator = big.Nat.from_u64(1), denominator = big.Nat.from_u64(1)
  for index, power in @primes.list {
    invariant numerator.value() == side_of(@primes.list[..index], 1)
    invariant denominator.value() == side_of(@primes.list[..index], -1)
    invariant numerator.value() < big.power(2, max_bits)
      and denominator.value() < big.power(2, max_bits)

    spec sign = if power.exponent > 0 { 1 } else { -1 }
    proof side_grows(@primes.list, index + 1, sign)
    proof power_grows(power.base, power.exponent * sign, max_bits)

    // Each multiplication by the prime adds at least one bit.
    if not (-max_bits <= power.exponent <= max_bits) { fail TooLarge { max_bits } }

    edit side = if power.exponent > 0 { numerator } else { denominator }
    side = side.mul(big.Nat.from_u64(power.base).pow(power.exponent.abs()))
    proof power_grows(2, max_bits, side.bit_length())
    proof power_grows(2, side.bit_length() - 1, max_bits)
    if side.bit_length() > max_bits { fail TooLarge { max_bits } }
  }

  Fraction { numerator, denominator }
}

internal fn Factor.to_number(self) -> Number fails TooLarge {
  claim if succeeds {
    result.value().is_positive() and result.value().equals(@value())
  }

  fraction = @fraction()
  Number.reduced(fraction.numerator.to_integer(), fraction.denominator)
}

pub spec fn Factor.numerator(self) -> Int { side_of(@primes.list, 1) }

pub spec fn Factor.denominator(self) -> Int { side_of(@primes.list, -1) }

internal spec fn Factor.value(self) -> Ratio {
  claim result.is_positive() by {
    side_grows(@primes.list, 0, 1)
    side_grows(@primes.list, 0, -1)
  }

  Ratio { top: @numerator(), bottom: @denominator() }
}

// Multiplies out the powers whose exponents have this sign. For the others, `big.power` gives 1.
spec fn side_of(powers: [Power<u32>], sign: Int) -> Int {
  last = powers.last() else return 1
  side_of(powers[..powers.size - 1], sign) * big.power(last.base, last.exponent * sign)
}

// A power of ten is written as in `10⁻³`, and any other factor by its primes, as in `2¹³·5³`.
pub Factor is Shown {
  fn text(self) -> Text {
    if @power_of_ten() is some(n) and n != 0 { "10{superscript(n)}" } else { "{@primes}" }
  }
}
