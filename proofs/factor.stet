// Why a fraction that passes its limit partway would never come back under it.

part of factor

proof fn side_grows(powers: [Power<u32>], count: Int, sign: Int) {
  require 0 <= count <= powers.size, every power in powers { power.base > 0 }
  decreases powers.size
  claim 1 <= side_of(powers[..count], sign) <= side_of(powers, sign)

  if powers.size > 0 {
    side_grows(powers[..powers.size - 1], min(count, powers.size - 1), sign)
  }
}

proof fn power_grows(base: Int, exponent: Int, bits: Int) {
  require base >= 2
  decreases exponent
  claim if bits <= exponent { big.power(2, bits) <= big.power(base, exponent) }

  if exponent > 0 { power_grows(base, exponent - 1, bits - 1) }
}
