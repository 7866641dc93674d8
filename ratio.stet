// Schoolbook fractions, which claims use to say what a Number is worth. They never run, and they're
// never reduced.

import big

internal spec data Ratio { top: Int, bottom: Int }

internal spec fn Ratio.is_positive(self) -> Bool { @top > 0 and @bottom > 0 }

internal spec fn Ratio.equals(self, other: Ratio) -> Bool {
  @top * other.bottom == other.top * @bottom
}

internal spec fn Ratio.plus(self, other: Ratio) -> Ratio {
  Ratio { top: @top * other.bottom + other.top * @bottom, bottom: @bottom * other.bottom }
}

internal spec fn Ratio.minus(self, other: Ratio) -> Ratio {
  Ratio { top: @top * other.bottom - other.top * @bottom, bottom: @bottom * other.bottom }
}

internal spec fn Ratio.times(self, other: Ratio) -> Ratio {
  Ratio { top: @top * other.top, bottom: @bottom * other.bottom }
}

internal spec fn Ratio.over(self, other: Ratio) -> Ratio {
  Ratio { top: @top * other.bottom, bottom: @bottom * other.top }
}

internal spec fn Ratio.power(self, exponent: Int) -> Ratio {
  if exponent < 0 {
    Ratio { top: big.power(@bottom, -exponent), bottom: big.power(@top, -exponent) }
  } else {
    Ratio { top: big.power(@top, exponent), bottom: big.power(@bottom, exponent) }
  }
}
