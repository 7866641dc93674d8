// Exact fractions, and the limit on their size.
//
// A Number is what definitions, conversions and values are made of. A Fraction is just a factor
// that's been multiplied out. They're two types because a Fraction has no sign, and callers can
// build one from any two numbers, while arithmetic needs a Number's denominator never to be 0.

import big { Integer, Nat }
import ./ratio { Ratio }

// A few characters, such as `km⁹⁹⁹⁹⁹⁹⁹⁹⁹⁹` or `1e999999999`, can stand for a number that would fill
// the memory. This is the limit on every Number, and on a Fraction unless the caller gives another.
internal const default_max_bits = 65_536

// A numerator or a denominator is too long. Only `Factor.fraction` passes this on to a caller.
pub data TooLarge { max_bits: Size }

TooLarge is Shown {
  fn text(self) -> Text { "the factor needs more than max_bits, which is {@max_bits}" }
}

// A factor in lowest terms.
pub data Fraction { numerator: Nat, denominator: Nat }

// A fraction in lowest terms, which may be 0 or negative. Equal numbers are `==`.
pub type Number { pub readonly numerator: Integer, pub readonly denominator: Nat }
  claim @denominator.value() > 0

internal spec fn Number.value(self) -> Ratio {
  claim result.bottom > 0

  Ratio { top: @numerator.value(), bottom: @denominator.value() }
}

internal fn Number.whole(n: Int) -> Number {
  claim result.value() == Ratio { top: n, bottom: 1 }

  Number { numerator: Integer.from_int(n), denominator: Nat.from_u64(1) }
}

internal fn Number.reduced(numerator: Integer, denominator: Nat) -> Number {
  proved require denominator.value() > 0
  claim result.value().equals(Ratio { top: numerator.value(), bottom: denominator.value() })

  (top, bottom, _) = cancel(numerator.magnitude, denominator)
  Number {
    numerator: Integer.from_sign_and_magnitude(numerator.negative, top),
    denominator: bottom,
  }
}

// Divides both numbers by their greatest common divisor, which it returns last.
fn cancel(a: Nat, b: Nat) -> (Nat, Nat, Nat) {
  claim result.0.value() * result.2.value() == a.value()
  claim result.1.value() * result.2.value() == b.value()

  common = a.gcd(b)
  (divide_exactly(a, common), divide_exactly(b, common), common)
}

// Stet's `gcd` isn't proved, so this checks its answer.
fn divide_exactly(dividend: Nat, divisor: Nat) -> Nat {
  claim result.value() * divisor.value() == dividend.value()

  if dividend.div_rem(divisor) is some(found) and found.remainder.is_zero() {
    return found.quotient
  }

  panic("a greatest common divisor divides both of its numbers")
}

pub fn Number.is_zero(self) -> Bool {
  claim result == (@value().top == 0)

  @numerator.is_zero()
}

internal fn Number.is_positive(self) -> Bool {
  claim result == @value().is_positive()

  @numerator.sign() > 0
}

// `times` and `plus` cancel before they multiply. Reducing the result instead would take quadratic
// time at each step of a long chain of definitions, even where one of the two numbers is short.
internal fn Number.times(self, other: Number) -> Number {
  claim result.value().equals(@value().times(other.value()))

  (top, other_bottom, _) = cancel(@numerator.magnitude, other.denominator)
  (other_top, bottom, _) = cancel(other.numerator.magnitude, @denominator)
  is_negative = @numerator.negative != other.numerator.negative
  Number {
    numerator: Integer.from_sign_and_magnitude(is_negative, top.mul(other_top)),
    denominator: bottom.mul(other_bottom),
  }
}

internal fn Number.over(self, divisor: Number) -> Number {
  proved require divisor.value().is_positive()
  claim result.value().equals(@value().over(divisor.value()))

  @times(Number {
    numerator: divisor.denominator.to_integer(),
    denominator: divisor.numerator.magnitude,
  })
}

internal fn Number.plus(self, other: Number) -> Number {
  claim result.value().equals(@value().plus(other.value()))

  (bottom, other_bottom, common) = cancel(@denominator, other.denominator)
  top = @numerator.mul(other_bottom.to_integer()).add(other.numerator.mul(bottom.to_integer()))

  // The sum can only share a factor with the part that the denominators have in common.
  sum = Number.reduced(top, common)
  Number { numerator: sum.numerator, denominator: sum.denominator.mul(bottom).mul(other_bottom) }
}

internal fn Number.minus(self, other: Number) -> Number {
  claim result.value().equals(@value().minus(other.value()))
  claim if @is_zero() and other.is_zero() { result.is_zero() }

  @plus(Number { numerator: other.numerator.neg(), denominator: other.denominator })
}

// Fails before it does the work, if the answer would be far too long.
internal fn Number.power(self, exponent: Int) -> Number fails TooLarge {
  proved require @value().is_positive()
  claim if succeeds { result.value() == @value().power(exponent) }

  top = raise(@numerator.magnitude, exponent)
  bottom = raise(@denominator, exponent)
  if exponent < 0 {
    Number { numerator: bottom.to_integer(), denominator: top }.bounded()
  } else {
    Number { numerator: top.to_integer(), denominator: bottom }.bounded()
  }
}

// Ignores the exponent's sign.
fn raise(base: Nat, exponent: Int) -> Nat fails TooLarge {
  claim if succeeds {
    result.value() == big.power(base.value(), max(exponent, -exponent))
  }

  if base.to_u64() == 1 { return base }

  // Each multiplication by the base adds at least this many bits.
  bits = max(base.bit_length() - 1, 1)
  most = default_max_bits / bits
  if not (-most <= exponent <= most) { fail TooLarge { max_bits: default_max_bits } }
  base.pow(exponent.abs())
}

// Fails if the number has a side of over `default_max_bits` bits.
internal fn Number.bounded(take self) -> Number fails TooLarge {
  claim if succeeds { result == self }

  if max(@numerator.magnitude.bit_length(), @denominator.bit_length()) > default_max_bits {
    fail TooLarge { max_bits: default_max_bits }
  }

  self
}

// Returns the nearest float, which may be 0, or none if that would be infinite.
pub fn Number.to_float(self) -> F64? { nearest_float(@numerator, @denominator) }

// Returns the nearest float, or none if that would be infinite or 0. For a Number, 0 is only a
// value that's been rounded. But a factor is multiplied by, and one of 0 would erase every value.
pub fn Fraction.to_float(self) -> F64? {
  nearest = try nearest_float(@numerator.to_integer(), @denominator)
  if nearest == 0.0 { none } else { nearest }
}

fn nearest_float(numerator: Integer, denominator: Nat) -> F64? {
  numerator.divide_to_float(denominator.to_integer())
}

pub Number is Shown {
  fn text(self) -> Text { fraction_text(@numerator, @denominator) }
}

pub Fraction is Shown {
  fn text(self) -> Text { fraction_text(@numerator, @denominator) }
}

// Writes a fraction as in `-160/9` or `15`.
fn fraction_text<Numerator: Shown>(numerator: Numerator, denominator: Nat) -> Text {
  if denominator.to_u64() == 1 { "{numerator}" } else { "{numerator}/{denominator}" }
}
