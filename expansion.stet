// Expands a product of units into base units, and compares the sizes of two such products.

part of unit_system

// Powers of units, once each derived unit has been replaced by its definition. They come to
// `base_units` times each derived unit's size to the power that `uses` has at its rank.
internal data Expansion { base_units: Powers<Text>, uses: List<Int> }

// This is done for each label, and not once for each unit, because the base units of every unit
// could take memory that's quadratic in the number of definitions.
internal fn UnitSystem.expand(self, units: Powers<Text>) -> Expansion fails Overflow {
  claim if succeeds { result.uses.size == @derived_units.size }
  claim if succeeds {
    every base: Text {
      result.base_units.exponent_of(base) == @base_exponent(units, base)
    }
  }

  var expansion = Expansion { base_units: Powers.new(), uses: List.filled(@derived_units.size, 0) }
  @multiply(edit expansion, units, 1, proof_only(@derived_units.size))

  // Only a higher rank can rest on a unit, so its exponent is complete by the time it's reached.
  for rank, derived in reverse @derived_units {
    invariant every base: Text { @total(expansion, rank, base) == @base_exponent(units, base) }

    prove every base: Text {
      @unit_exponent(derived.symbol, base) == @base_exponent(derived.units, base)
    } by {
      limit_is_ignored(self, derived.units.list, base, rank)
    }

    exponent = expansion.uses[rank]
    if exponent != 0 {
      @multiply(edit expansion, derived.units, exponent, proof_only(rank))
    }
  }

  expansion
}

fn UnitSystem.multiply(
  self,
  edit expansion: Expansion,
  units: Powers<Text>,
  exponent: Int,
  limit: ProofOnly<Int>,
) fails Overflow {
  proved require expansion.uses.size == @derived_units.size,
    0 <= limit <= @derived_units.size,
    @are_below(units, limit)
  claim expansion.uses.size == @derived_units.size
  claim if succeeds {
    every base: Text {
      @total(expansion, limit, base)
        == @total(old expansion, limit, base) + @base_exponent(units, base) * exponent
    }
  }

  for index, power in units.list {
    invariant expansion.uses.size == @derived_units.size
    invariant every base: Text {
      @total(expansion, limit, base)
        == @total(old expansion, limit, base) + @sum_of(units.list[..index], base) * exponent
    }

    spec before = expansion
    added = power.exponent.checked_mul(exponent) else fail Overflow {}
    if @ranks.get(power.base) is some(rank) {
      expansion.uses[rank] = expansion.uses[rank].checked_add(added) else fail Overflow {}
      prove every base: Text {
        @pending(expansion.uses, limit, base)
          == @pending(before.uses, limit, base) + @unit_exponent(power.base, base) * added
      } by {
        one_use_changes(self, before.uses, expansion.uses, rank, limit, base)
      }
    } else {
      expansion.base_units.multiply(power.base, added)
    }
  }
}

// Divides the sizes that one expansion uses by those that another does. What they share cancels
// before it's multiplied out.
internal fn UnitSystem.size_ratio(self, source: Expansion, target: Expansion) -> Number
    fails Overflow | TooLarge {
  proved require source.uses.size == @derived_units.size, target.uses.size == @derived_units.size
  claim if succeeds {
    result.value().times(@size_of(target.uses)).equals(@size_of(source.uses))
  }

  var ratio = Number.whole(1)
  for rank, derived in @derived_units {
    // It's the exact quotient for the ranks so far.
    invariant ratio.value()
      .times(@size_of(target.uses[..rank]))
      .equals(@size_of(source.uses[..rank]))

    spec before = ratio.value()
    exponent = source.uses[rank].checked_sub(target.uses[rank]) else fail Overflow {}
    if exponent != 0 { ratio = ratio.times(derived.size.power(exponent)).bounded() }
    proof ratio_grows(self, before, ratio.value(), source.uses[..rank + 1], target.uses[..rank + 1])
  }

  ratio
}

// Multiplies out each derived unit's size, to the power that `uses` has at its rank.
internal spec fn UnitSystem.size_of(self, uses: [Int]) -> Ratio {
  decreases uses.size
  claim result.is_positive()

  if not (0 < uses.size <= @derived_units.size) { return Ratio { top: 1, bottom: 1 } }
  rank = uses.size - 1
  @size_of(uses[..rank]).times(@derived_units[rank].size.value().power(uses[rank]))
}
