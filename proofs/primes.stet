// Why trial division finds each prime the right number of times.

part of primes

spec fn has_no_divisor_below(number: Int, limit: Int) -> Bool {
  every divisor in 2..limit { number % divisor != 0 }
}

// Whether `primes` and `rest` share out all of the number's primes.
spec fn is_split(number: u32, primes: [u32], rest: Int) -> Bool {
  1 <= rest <= number
    and primes.size <= 32
    and rest * (1 << primes.size) <= number
    and every prime: u32 {
      primes.count_of(prime) + multiplicity(prime, rest) == multiplicity(prime, number)
    }
}

proof fn take_least_divisor(number: u32, primes: [u32], rest: Int, divisor: u32) {
  require divisor >= 2, rest % divisor == 0
  require is_split(number, primes, rest), has_no_divisor_below(rest, divisor)
  claim is_split(number, primes + [divisor], rest / divisor)
  claim has_no_divisor_below(rest / divisor, divisor)

  quotient = rest / divisor
  prove rest == quotient * divisor and quotient >= 1
  prove every small in 2..divisor { divisor % small != 0 } by {
    divides_multiple(small, divisor, quotient)
  }

  prove every small in 2..divisor { quotient % small != 0 } by {
    divides_multiple(small, quotient, divisor)
  }

  prove is_prime(divisor)
  prove quotient * 2 <= rest
  prove quotient * 2 * (1 << primes.size) <= rest * (1 << primes.size)
  prove every prime: u32 {
    multiplicity(prime, rest) == multiplicity(prime, quotient) + Int(prime == divisor)
  } by {
    if prime != divisor { other_prime_is_kept(prime, divisor, quotient) }
  }
}

proof fn divides_multiple(divisor: Int, a: Int, b: Int) {
  require divisor > 0, a >= 0, b >= 0
  claim if a % divisor == 0 { a * b % divisor == 0 and a * b / divisor == a / divisor * b }

  if a % divisor == 0 { division_is_unique(a * b, divisor, a / divisor * b, 0) }
}

// Euclid's lemma, for a factor below the prime. The prime's remainder by it is a smaller one.
proof fn small_factor_cancels(prime: Int, small: Int, other: Int) {
  require is_prime(prime), 0 < small < prime, other >= 0, small * other % prime == 0
  decreases small
  claim other % prime == 0

  if small > 1 {
    smaller = prime % small
    prove 0 < smaller < small
    times = small * other / prime
    prove small * other == times * prime
    prove smaller * other == (other - prime / small * times) * prime
    division_is_unique(smaller * other, prime, other - prime / small * times, 0)
    small_factor_cancels(prime, smaller, other)
  }
}

proof fn euclid(prime: Int, a: Int, b: Int) {
  require is_prime(prime), a >= 0, b >= 0, a * b % prime == 0, a % prime != 0
  claim b % prime == 0

  times = a * b / prime
  prove a * b == times * prime
  prove a % prime * b == (times - a / prime * b) * prime
  division_is_unique(a % prime * b, prime, times - a / prime * b, 0)
  small_factor_cancels(prime, a % prime, b)
}

proof fn other_prime_is_kept(prime: Int, other: Int, number: Int) {
  require is_prime(other), prime != other, number > 0
  decreases number
  claim multiplicity(prime, number * other) == multiplicity(prime, number)

  if is_prime(prime) {
    prove other % prime != 0
    if number % prime == 0 {
      divides_multiple(prime, number, other)
      other_prime_is_kept(prime, other, number / prime)
    } else if other * number % prime == 0 {
      euclid(prime, other, number)
    }
  }
}

proof fn no_divisor_above_root(number: Int, limit: Int) {
  require 1 < number < limit * limit, limit > 0, has_no_divisor_below(number, limit)
  claim has_no_divisor_below(number, number)

  prove every divisor in 2..number { number % divisor != 0 } by {
    prove divisor >= limit and number == divisor * (number / divisor)
    prove 2 <= number / divisor < limit
    division_is_unique(number, number / divisor, divisor, 0)
  }
}
