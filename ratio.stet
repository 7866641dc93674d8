// Schoolbook fractions, which claims use to say what a Number is worth. They never run, and they're
// never reduced.

import big

internal spec data Ratio { top: Int, bottom: Int }

internal spec fn Ratio.is_positive(self) -> Bool { @top > 0 and @bottom > 0 }

internal spec fn Ratio.equals(self, other: Ratio) -> Bool {
  @top * other.bottom == other.top * @bottom
}

internal spec fn Ratio.plus(self, other: Ratio) -> Ratio {
  Ratio { top: @top * other.bottom + other.top * @bottom, bottom: @bottom * other.bottom }
}

internal spec fn Ratio.minus(self, other: Ratio) -> Ratio {
  Ratio { top: @top * other.bottom - other.top * @bottom, bottom: @bottom * other.bottom }
}

internal spec fn Ratio.times(self, other: Ratio) -> Ratio {
  Ratio { top: @top * other.top, bottom: @bottom * other.bottom }
}

internal spec fn Ratio.over(self, other: Ratio) -> Ratio {
  Ratio { top: @top * other.bottom, bottom: @bottom * other.top }
}

internal spec fn Ratio.power(self, exponent: Int) -> Ratio {
  if exponent < 0 {
    Ratio { top: big.power(@bottom, -exponent), bottom: big.power(@top, -exponent) }
  } else {
    Ratio { top: big.power(@top, exponent), bottom: big.power(@bottom, exponent) }
  }
}

internal proof fn equals_is_transitive(a: Ratio, b: Ratio, c: Ratio) {
  require a.equals(b), b.equals(c), b.bottom > 0
  claim a.equals(c)
}

internal proof fn times_keeps_equals(a: Ratio, b: Ratio, other: Ratio) {
  require other.is_positive()
  claim a.times(other).equals(b.times(other)) == a.equals(b)

  prove a.times(other).top * b.times(other).bottom - b.times(other).top * a.times(other).bottom
    == (a.top * b.bottom - b.top * a.bottom) * (other.top * other.bottom)
}

internal proof fn plus_keeps_equals(a: Ratio, b: Ratio, other: Ratio) {
  require other.bottom > 0
  claim a.plus(other).equals(b.plus(other)) == a.equals(b)

  prove a.plus(other).top * b.plus(other).bottom - b.plus(other).top * a.plus(other).bottom
    == (a.top * b.bottom - b.top * a.bottom) * (other.bottom * other.bottom)
}

// A quotient can be replaced by one that's equal to it.
internal proof fn same_quotient(new: Ratio, quotient: Ratio, top: Ratio, bottom: Ratio) {
  require new.equals(quotient),
    quotient.times(bottom).equals(top),
    quotient.bottom > 0,
    bottom.bottom > 0
  claim new.times(bottom).equals(top)
}

// A quotient stays one when each of its three numbers is multiplied by a power of the same base.
internal proof fn quotient_grows(
  quotient: Ratio,
  top: Ratio,
  bottom: Ratio,
  base: Ratio,
  m: Int,
  n: Int,
) {
  require quotient.times(bottom).equals(top)
  claim quotient
    .times(base.power(m - n))
    .times(bottom.times(base.power(n)))
    .equals(top.times(base.power(m)))

  powers_multiply(base, m - n, n)
}

proof fn powers_multiply(base: Ratio, m: Int, n: Int) {
  claim base.power(m).times(base.power(n)).equals(base.power(m + n))

  // Of the three exponents, the largest is the sum of the others, if their signs are ignored.
  (x, y) = if (m < 0) == (n < 0) {
    (m, n)
  } else if (m < 0) == (m + n < 0) {
    (m + n, n)
  } else {
    (m + n, m)
  }

  big.exponents_add(base.top, max(x, -x), max(y, -y))
  big.exponents_add(base.bottom, max(x, -x), max(y, -y))
}
