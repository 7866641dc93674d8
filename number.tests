fn over(top: Int, bottom: Int) -> Number {
  Number.reduced(Integer.from_int(top), Nat.from_u64(u64(bottom)))
}

test "a number is written in lowest terms, with its sign in front" {
  expect "{over(-320, 18)} {over(30, 2)} {over(0, 7)}" == "-160/9 15 0"
}

test "a sum, a difference and a product are the schoolbook ones, in lowest terms" {
  for a in -6..=6 {
    for c in -6..=6 {
      for b in [1, 2, 4, 6, 9, 12] {
        for d in [1, 3, 4, 6, 10] {
          expect over(a, b).plus(over(c, d)) == over(a * d + c * b, b * d)
          expect over(a, b).minus(over(c, d)) == over(a * d - c * b, b * d)
          expect over(a, b).times(over(c, d)) == over(a * c, b * d)
        }
      }
    }
  }
}

test "a power can be negative or 0" {
  expect over(2, 3).power(3) == over(8, 27)
  expect over(2, 3).power(-2) == over(9, 4)
  expect over(2, 3).power(0) == over(1, 1)
}

test "a power is refused just when a side passes 65,536 bits" {
  sign = each(1, -1)
  (base, most) = each((2, 65_535), (3, 41_348), (10, 19_728))
  expect over(base, 1).power(sign * most) succeeds
  expect over(base, 1).power(sign * (most + 1)) fails TooLarge { max_bits: 65_536 }
}

test "only 1 can be raised to a huge power" {
  exponent = each(Int.min_value(), Int.max_value())
  expect over(1, 1).power(exponent) == over(1, 1)
  expect over(1, 2).power(exponent) fails TooLarge { .. }
}

test "a float is the nearest one, which can be 0 but never infinite" {
  expect over(1250, 381).to_float() == 3.2808398950131235
  expect over(-1, 10).to_float() == -0.1
  expect over(0, 1).to_float() == 0.0
  expect over(10, 1).power(-400).to_float() == 0.0
  expect over(10, 1).power(400).to_float() is none
}
