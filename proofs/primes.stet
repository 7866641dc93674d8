// Why trial division finds each prime the right number of times.

part of primes

spec fn has_no_divisor_below(number: Int, limit: Int) -> Bool {
  every divisor in 2..limit { number % divisor != 0 }
}

// Whether `primes` and `rest` share out all of the number's primes.
spec fn is_partly_factored(number: u32, primes: [u32], rest: Int) -> Bool {
  1 <= rest <= number
    and primes.size <= 32
    and rest * (1 << primes.size) <= number
    and every prime: u32 {
      primes.count_of(prime) + multiplicity(prime, rest) == multiplicity(prime, number)
    }
}

proof fn take_least_divisor(number: u32, primes: [u32], rest: Int, divisor: u32) {
  require divisor >= 2, rest % divisor == 0
  require is_partly_factored(number, primes, rest), has_no_divisor_below(rest, divisor)
  claim is_partly_factored(number, primes + [divisor], rest / divisor)
  claim has_no_divisor_below(rest / divisor, divisor)

  // A divisor of this one would be a smaller one of `rest`.
  prove is_prime(divisor)

  quotient = rest / divisor
  prove every prime: u32 {
    multiplicity(prime, rest) == multiplicity(prime, quotient) + Int(prime == divisor)
  } by {
    if prime != divisor { other_prime_is_kept(prime, divisor, quotient) }
  }
}

// Euclid's lemma, for a factor below the prime. The prime's remainder by it is a smaller one.
proof fn small_factor_cancels(prime: Int, small: Int, other: Int) {
  require is_prime(prime), 0 < small < prime, other >= 0, small * other % prime == 0
  decreases small
  claim other % prime == 0

  if small > 1 {
    smaller = prime % small

    // It isn't 0, since a prime has no divisor as small as that.
    prove 0 < smaller < small
    small_factor_cancels(prime, smaller, other)
  }
}

proof fn euclid(prime: Int, a: Int, b: Int) {
  require is_prime(prime), a >= 0, b >= 0, a * b % prime == 0, a % prime != 0
  claim b % prime == 0

  small_factor_cancels(prime, a % prime, b)
}

proof fn other_prime_is_kept(prime: Int, other: Int, number: Int) {
  require is_prime(other), prime != other, number > 0
  decreases number
  claim multiplicity(prime, number * other) == multiplicity(prime, number)

  if is_prime(prime) {
    if number % prime == 0 {
      other_prime_is_kept(prime, other, number / prime)
    } else if other * number % prime == 0 {
      euclid(prime, other, number)
    }
  }
}

proof fn no_divisor_above_root(number: Int, limit: Int) {
  require 1 < number < limit * limit, limit > 0, has_no_divisor_below(number, limit)
  claim has_no_divisor_below(number, number)

  prove every divisor in 2..number { number % divisor != 0 } by {
    division_is_unique(number, number / divisor, divisor, 0)
  }
}
