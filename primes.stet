// Splits a number into primes.

part proofs/primes

pub spec fn is_prime(number: Int) -> Bool {
  opaque

  claim if result { number >= 2 }

  number >= 2 and every divisor in 2..number { number % divisor != 0 }
}

// How many times `prime` divides `number`, or 0 if it isn't a prime.
pub spec fn multiplicity(prime: Int, number: Int) -> Int {
  decreases number
  claim result >= 0

  if is_prime(prime) and number > 0 and number % prime == 0 {
    1 + multiplicity(prime, number / prime)
  } else {
    0
  }
}

// Lists each prime as many times as it divides the number.
internal fn prime_factors(number: u32) -> List<u32> {
  require number > 0
  claim every prime: u32 { result.count_of(prime) == multiplicity(prime, number) }
  claim result.size <= 32

  var primes = List<u32>(), rest = Int(number)
  for divisor in 2..rest.isqrt() + 1 {
    invariant is_partly_factored(number, primes, rest) and has_no_divisor_below(rest, divisor)

    while rest % divisor == 0 {
      decreases rest
      invariant is_partly_factored(number, primes, rest) and has_no_divisor_below(rest, divisor)

      proof take_least_divisor(number, primes, rest, u32(divisor))
      primes.push(u32(divisor))
      rest /= divisor
    }
  }

  if rest > 1 {
    proof no_divisor_above_root(rest, Int(number).isqrt() + 1)
    proof take_least_divisor(number, primes, rest, u32(rest))
    primes.push(u32(rest))
  }

  primes
}
