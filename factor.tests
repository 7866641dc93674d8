fn times(take factor: Factor, other: Factor, exponent: Int) -> Factor {
  var product = factor
  product.multiply(other, exponent)
  product
}

test "equal numbers are equal factors, whatever their bases" {
  expect Factor.power(1024, 1) == Factor.power(2, 10)
  expect Factor.power(1000, -2) == Factor.power(10, -6)
  expect times(Factor.power(2, 3), Factor.power(5, 1), 3) == Factor.power(10, 3)
  expect times(Factor.power(10, 3), Factor.power(10, -1), 3) == Factor.one()
  expect Factor.power(7, 0) == Factor.one()
}

test "only a power of ten has one" {
  expect Factor.power(100, -3).power_of_ten() == -6
  expect Factor.one().power_of_ten() == 0
  expect Factor.power(each(2, 3, 5, 20, 30), 1).power_of_ten() is none
}

test "a factor is written as a power of ten if it is one" {
  expect "{Factor.one()} {Factor.power(10, 1)} {Factor.power(10, -3)}" == "1 10 10⁻³"
  expect "{times(Factor.power(2, 10), Factor.power(10, 3), -1)}" == "2⁷·5⁻³"
}

test "a fraction is in lowest terms" {
  expect "{Factor.one().fraction()}" == "1"
  expect "{Factor.power(10, 30).fraction()}" == "1{"0".repeat(30)}"
  expect "{times(Factor.power(2, 10), Factor.power(10, 3), -1).fraction()}" == "128/125"
}

test "a quotient of powers agrees with big integers" (a: PrefixBase, m: u8, b: PrefixBase, n: u8) {
  fraction = times(Factor.power(a, m), Factor.power(b, 1), -Int(n)).fraction()
  top = big.Nat.from_u64(a).pow(m)
  bottom = big.Nat.from_u64(b).pow(n)
  expect fraction.numerator.mul(bottom) == fraction.denominator.mul(top)
  expect fraction.numerator.gcd(fraction.denominator).to_u64() == 1
}

test "a fraction is refused just when it passes max_bits" {
  sign: i32 = each(1, -1)
  expect Factor.power(1000, sign).fraction(max_bits: 10) succeeds
  expect Factor.power(1000, sign).fraction(max_bits: 9) fails TooLarge { max_bits: 9 }
  expect Factor.power(10, sign * 2_000_000_000).fraction() fails TooLarge { max_bits: 65_536 }
  expect "{TooLarge { max_bits: 9 }}" == "the factor needs more than max_bits, which is 9"
}

test "even a factor of 1 needs a bit" {
  expect Factor.one().fraction(max_bits: 1) succeeds
  expect Factor.one().fraction(max_bits: 0) fails TooLarge { max_bits: 0 }
}

test "a float is the nearest one, and is never infinite or 0" {
  expect Factor.power(10, -3).fraction().to_float() == 0.001
  expect Factor.power(10, 23).fraction().to_float() == 1e23
  expect Factor.power(10, each(400, -400)).fraction().to_float() is none
}

// The exponents pass both ends of a float's range.
test "a float is the one that the same number's digits are read as" {
  digits: PrefixBase = each(10, 7, 1024, 4_294_967_291)
  for exponent in -340..=320 {
    factor = times(Factor.power(digits, 1), Factor.power(10, 1), exponent)
    expected = "{digits}e{exponent}".to_float() else F64.infinity()
    is_in_range = expected.is_finite() and expected != 0.0
    expect factor.fraction().to_float() == if is_in_range { expected } else { none }
  }
}

test "an exponent that doesn't fit is refused" {
  expect times(Factor.one(), Factor.power(10, 3), Int.max_value() / 3 + 1) fails Overflow {}
}
