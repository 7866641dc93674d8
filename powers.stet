// A product of powers in its one canonical form. The bases are unit symbols or primes.

import ./notation { superscript }

pub data Power<Base: Owned> { base: Base, exponent: Int }

// The bases are in ascending order and no exponent is 0, so equal products are `==`.
pub type Powers<Base: Ordered + Equal + Owned + Copy> { pub readonly list: List<Power<Base>> = [] }
  claim every power in @list { power.exponent != 0 }
  claim every j in 0..@list.size {
    every i in 0..j { @list[i].base < @list[j].base }
  }

// An exponent doesn't fit in an Int.
internal data Overflow {}

internal fn Powers.new() -> Powers<Base> { Powers {} }

// Returns 0 for a base that isn't in the product.
pub fn Powers.exponent_of(self, base: Base) -> Int {
  claim every power in @list {
    if power.base == base { result == power.exponent }
  }

  claim result == 0 or @list.any(power => power.base == base)

  @list.first_where(power => power.base == base)?.exponent else 0
}

// Multiplies the product by `base` to the power `exponent`.
internal fn Powers.multiply(edit self, base: Base, exponent: Int) fails Overflow {
  claim fails == ((old self).exponent_of(base).checked_add(exponent) is none)
  claim if succeeds {
    @exponent_of(base) == (old self).exponent_of(base) + exponent
  }

  claim every other: Base {
    other == base or @exponent_of(other) == (old self).exponent_of(other)
  }

  at = @list.partition_point(power => power.base < base)
  if at < @list.size and @list[at].base == base {
    total = @list[at].exponent.checked_add(exponent) else fail Overflow {}
    if total == 0 { _ = @list.remove(at) } else { @list[at].exponent = total }
  } else if exponent != 0 {
    @list.insert(at, Power { base, exponent })
  }
}

// It's written as in `m·s⁻²`, or as `1` if it's empty.
pub Powers<Base: Ordered + Equal + Owned + Copy + Shown> is Shown {
  fn text(self) -> Text {
    if @list.is_empty() { return "1" }
    @list.map(power => "{power.base}{superscript(power.exponent)}").join("·")
  }
}

// A product has only one form.
internal proof fn powers_are_canonical<Base: Ordered + Equal + Owned + Copy>(
  a: Powers<Base>,
  b: Powers<Base>,
) {
  require every base: Base { a.exponent_of(base) == b.exponent_of(base) }

  claim a == b

  prove every power in a.list { a.exponent_of(power.base) == power.exponent }
  prove every power in b.list { b.exponent_of(power.base) == power.exponent }

  same_members_sorted(a.list, b.list, (x, y) => x.base < y.base)
}
