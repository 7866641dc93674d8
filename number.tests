fn ratio(top: Int, bottom: Int) -> Number {
  Number.reduced(Integer.from_int(top), Nat.from_u64(u64(bottom)))
}

test "a number is written in lowest terms, with its sign in front" {
  expect "{ratio(-320, 18)} {ratio(30, 2)} {ratio(0, 7)}" == "-160/9 15 0"
}

test "arithmetic gives the schoolbook answers, in lowest terms" {
  for a in -6..=6 {
    for c in -6..=6 {
      for b in [1, 2, 4, 6, 9, 12] {
        for d in [1, 3, 4, 6, 10] {
          expect ratio(a, b).plus(ratio(c, d)) == ratio(a * d + c * b, b * d)
          expect ratio(a, b).minus(ratio(c, d)) == ratio(a * d - c * b, b * d)
          expect ratio(a, b).times(ratio(c, d)) == ratio(a * c, b * d)
          if c > 0 { expect ratio(a, b).over(ratio(c, d)) == ratio(a * d, b * c) }
        }
      }
    }
  }
}

test "a power can be negative or 0" {
  expect ratio(2, 3).power(3) == ratio(8, 27)
  expect ratio(2, 3).power(-2) == ratio(9, 4)
  expect ratio(2, 3).power(0) == ratio(1, 1)
}

test "a power is refused just when a side passes 65,536 bits" {
  sign = each(1, -1)
  (base, most) = each((2, 65_535), (3, 41_348), (10, 19_728))
  expect ratio(base, 1).power(sign * most) succeeds
  expect ratio(base, 1).power(sign * (most + 1)) fails TooLarge { max_bits: 65_536 }
}

test "only 1 can be raised to a huge power" {
  exponent = each(Int.min_value(), Int.max_value())
  expect ratio(1, 1).power(exponent) == ratio(1, 1)
  expect ratio(1, 2).power(exponent) fails TooLarge { .. }
}

test "a float is the nearest one, which can be 0 but never infinite" {
  expect ratio(1250, 381).to_float() == 3.2808398950131235
  expect ratio(-1, 10).to_float() == -0.1
  expect ratio(0, 1).to_float() == 0.0
  expect ratio(10, 1).power(-400).to_float() == 0.0
  expect ratio(10, 1).power(400).to_float() is none
}
