test "powers of one base are merged, and vanish when they cancel" {
  var powers = Powers<Text>.new()
  powers.multiply("s", -1)
  powers.multiply("m", 1)
  powers.multiply("s", -1)
  powers.multiply("K", 0)
  expect powers.list == [Power { base: "m", exponent: 1 }, Power { base: "s", exponent: -2 }]

  powers.multiply("m", -1)
  expect powers.list == [Power { base: "s", exponent: -2 }]
  expect powers.exponent_of("s") == -2 and powers.exponent_of("m") == 0
}

test "an exponent that doesn't fit is refused" {
  var powers = Powers<Int>.new()
  powers.multiply(2, Int.max_value())
  expect powers.multiply(2, 1) fails Overflow {}
  expect powers.exponent_of(2) == Int.max_value()
}

type SmallBase = Int where 0 <= it <= 4
type SmallExponent = Int where -2 <= it <= 2

test "the list is each base's total, in order" (steps: List<(SmallBase, SmallExponent)>) {
  var powers = Powers<Int>.new(), totals = [0; 5]
  for (base, exponent) in steps {
    powers.multiply(base, exponent)
    totals[base] += exponent
  }

  var expected = List<Power<Int>>()
  for base, exponent in totals {
    if exponent != 0 { expected.push(Power { base, exponent }) }
  }

  expect powers.list == expected
}
