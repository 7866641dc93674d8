// Why one pass over the derived units finds the base units.

part of unit_system

proof fn all_are_followed(table: Table, given: [Definition], system: UnitSystem) {
  require are_read(table, given, system.derived_units)
  claim system.follows(table, given)

  units_are_their_definitions(system)
}

// Whether each of these units that's derived has a rank below `limit`.
spec fn UnitSystem.are_below(self, units: Powers<Text>, limit: Int) -> Bool {
  every power in units.list {
    if @ranks.get(power.base) is some(rank) { rank < limit }
  }
}

spec fn UnitSystem.sum_of(self, powers: [Power<Text>], base: Text) -> Int {
  powers.sum(power => @unit_exponent(power.base, base) * power.exponent)
}

// It's `sum_of`, with a limit on the ranks that shows that the recursion ends.
spec fn UnitSystem.sum_below(self, powers: [Power<Text>], base: Text, limit: Size) -> Int {
  decreases (limit, powers.size)

  last = powers.last() else return 0
  own = if @ranks.get(last.base) is some(rank) and rank < limit {
    @sum_below(@derived_units[rank].units.list, base, rank)
  } else {
    Int(last.base == base)
  }

  @sum_below(powers[..powers.size - 1], base, limit) + own * last.exponent
}

proof fn limit_is_ignored(system: UnitSystem, powers: [Power<Text>], base: Text, limit: Size) {
  require every power in powers {
    if system.ranks.get(power.base) is some(rank) { rank < limit }
  }

  decreases powers.size
  claim system.sum_below(powers, base, limit) == system.sum_of(powers, base)

  if powers.size > 0 {
    limit_is_ignored(system, powers[..powers.size - 1], base, limit)
  }
}

proof fn units_are_their_definitions(system: UnitSystem) {
  claim every rank, derived in system.derived_units {
    every base: Text {
      system.unit_exponent(derived.symbol, base) == system.base_exponent(derived.units, base)
    }
  } by {
    limit_is_ignored(system, derived.units.list, base, rank)
  }
}

// What the derived units of the ranks below `limit`, which have yet to be replaced, will add.
spec fn UnitSystem.pending(self, uses: [Int], limit: Int, base: Text) -> Int {
  decreases limit

  if not (0 < limit <= min(uses.size, @derived_units.size)) { return 0 }
  @pending(uses, limit - 1, base)
    + @unit_exponent(@derived_units[limit - 1].symbol, base) * uses[limit - 1]
}

spec fn UnitSystem.total(self, expansion: Expansion, limit: Int, base: Text) -> Int {
  expansion.base_units.exponent_of(base) + @pending(expansion.uses, limit, base)
}

proof fn one_use_changes(
  system: UnitSystem,
  before: [Int],
  after: [Int],
  rank: Int,
  limit: Int,
  base: Text,
) {
  require before.size == system.derived_units.size, after.size == before.size
  require 0 <= rank < before.size, 0 <= limit <= before.size
  require every i in 0..before.size { i == rank or after[i] == before[i] }
  decreases limit
  claim system.pending(after, limit, base)
    == system.pending(before, limit, base)
      + if rank < limit {
        system.unit_exponent(system.derived_units[rank].symbol, base) * (after[rank] - before[rank])
      } else {
        0
      }

  if limit > 0 {
    one_use_changes(system, before, after, rank, limit - 1, base)
  }
}

proof fn ratio_grows(system: UnitSystem, before: Ratio, after: Ratio, top: [Int], bottom: [Int]) {
  spec rank = top.size - 1

  require 0 < top.size <= system.derived_units.size, bottom.size == top.size, before.bottom > 0
  require before.times(system.size_of(bottom[..rank])).equals(system.size_of(top[..rank]))
  require after.equals(
    before.times(system.derived_units[rank].size.value().power(top[rank] - bottom[rank]))
  )

  claim after.times(system.size_of(bottom)).equals(system.size_of(top))

  size = system.derived_units[rank].size.value()
  quotient_grows(
    before,
    system.size_of(top[..rank]),
    system.size_of(bottom[..rank]),
    size,
    top[rank],
    bottom[rank],
  )
  same_quotient(
    after,
    before.times(size.power(top[rank] - bottom[rank])),
    system.size_of(top),
    system.size_of(bottom),
  )
}
