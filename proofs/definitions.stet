// Why the definitions can be put in order, and why one pass over them finds the base units.

part of definitions

spec fn Defined.rests_on(self, unit: Text) -> Bool { @units.list.any(power => power.base == unit) }

spec fn is_read(table: Table, definition: Definition, defined: Defined) -> Bool {
  defined.unit == definition.unit
    and read_label(table, definition.text) returns label
    and defined.units == label.product.units
}

spec fn are_places(unsorted: [Defined], places: Map<Text, Size>) -> Bool {
  (every unit, place in places { place < unsorted.size and unsorted[place].unit == unit })
    and every place, defined in unsorted { places.get(defined.unit) == place }
}

spec fn has_edges(
  edges: [(Int, Int)],
  places: Map<Text, Size>,
  from: Int,
  powers: [Power<Text>],
) -> Bool {
  every power in powers {
    if places.get(power.base) is some(place) {
      any edge in edges { edge.0 == from and edge.1 == place }
    }
  }
}

// Whether the order has each place once, and no definition rests on itself or on a later one.
spec fn is_dependency_order(unsorted: [Defined], order: [u32]) -> Bool {
  (every place in order { place < unsorted.size })
    and (every place in 0..unsorted.size {
      any listed in order { listed == place }
    })
    and every j in 0..order.size {
      every i in 0..=j {
        (i == j or unsorted[order[i]].unit != unsorted[order[j]].unit)
          and not unsorted[order[i]].rests_on(unsorted[order[j]].unit)
      }
    }
}

proof fn each_comes_once(order: [u32]) {
  require every place in 0..order.size {
    any listed in order { listed == place }
  }

  claim every j in 0..order.size {
    every i in 0..j { order[i] != order[j] }
  }

  pigeonhole(range_list(0, order.size), place => place, order.map(place => Int(place)))
}

proof fn all_are_followed(
  table: Table,
  given: [Definition],
  unsorted: [Defined],
  order: [u32],
  definitions: Definitions,
) {
  require unsorted.size == given.size,
    every i in 0..given.size { is_read(table, given[i], unsorted[i]) }
  require is_dependency_order(unsorted, order), definitions.list.size == order.size
  require every i in 0..order.size { definitions.list[i] == unsorted[order[i]] }
  claim definitions.follows(table, given)

  units_are_their_definitions(definitions)
}

// Whether each of these units that's defined has a rank below `limit`.
spec fn Definitions.are_below(self, units: Powers<Text>, limit: Int) -> Bool {
  every power in units.list {
    if @ranks.get(power.base) is some(rank) { rank < limit }
  }
}

spec fn Definitions.sum_of(self, powers: [Power<Text>], base: Text) -> Int {
  powers.sum(power => @unit_exponent(power.base, base) * power.exponent)
}

// It's `sum_of`, with a limit on the ranks that shows that the recursion ends.
spec fn Definitions.sum_below(self, powers: [Power<Text>], base: Text, limit: Size) -> Int {
  decreases (limit, powers.size)

  last = powers.last() else return 0
  own = if @ranks.get(last.base) is some(rank) and rank < limit {
    @sum_below(@list[rank].units.list, base, rank)
  } else {
    Int(last.base == base)
  }

  @sum_below(powers[..powers.size - 1], base, limit) + own * last.exponent
}

proof fn limit_is_ignored(
  definitions: Definitions,
  powers: [Power<Text>],
  base: Text,
  limit: Size,
) {
  require every power in powers {
    if definitions.ranks.get(power.base) is some(rank) { rank < limit }
  }

  decreases powers.size
  claim definitions.sum_below(powers, base, limit) == definitions.sum_of(powers, base)

  if powers.size > 0 {
    limit_is_ignored(definitions, powers[..powers.size - 1], base, limit)
  }
}

proof fn units_are_their_definitions(definitions: Definitions) {
  claim every rank, defined in definitions.list {
    every base: Text {
      definitions.unit_exponent(defined.unit, base)
        == definitions.base_exponent(defined.units, base)
    }
  } by {
    limit_is_ignored(definitions, defined.units.list, base, rank)
  }
}

// What the defined units of the ranks below `limit`, which have yet to be replaced, will add.
spec fn Definitions.pending(self, uses: [Int], limit: Int, base: Text) -> Int {
  decreases limit

  if not (0 < limit <= min(uses.size, @list.size)) { return 0 }
  @pending(uses, limit - 1, base) + @unit_exponent(@list[limit - 1].unit, base) * uses[limit - 1]
}

spec fn Definitions.total(self, expansion: Expansion, limit: Int, base: Text) -> Int {
  expansion.base_units.exponent_of(base) + @pending(expansion.uses, limit, base)
}

proof fn one_use_changes(
  definitions: Definitions,
  before: [Int],
  after: [Int],
  rank: Int,
  limit: Int,
  base: Text,
) {
  require before.size == definitions.list.size, after.size == before.size
  require 0 <= rank < before.size, 0 <= limit <= before.size
  require every i in 0..before.size { i == rank or after[i] == before[i] }
  decreases limit
  claim definitions.pending(after, limit, base)
    == definitions.pending(before, limit, base)
      + if rank < limit {
        definitions.unit_exponent(definitions.list[rank].unit, base) * (after[rank] - before[rank])
      } else {
        0
      }

  if limit > 0 {
    one_use_changes(definitions, before, after, rank, limit - 1, base)
  }
}

proof fn ratio_grows(
  definitions: Definitions,
  before: Ratio,
  after: Ratio,
  top: [Int],
  bottom: [Int],
) {
  spec rank = top.size - 1

  require 0 < top.size <= definitions.list.size, bottom.size == top.size, before.bottom > 0
  require before.times(definitions.size_of(bottom[..rank])).equals(definitions.size_of(top[..rank]))
  require after.equals(
    before.times(definitions.list[rank].size.value().power(top[rank] - bottom[rank]))
  )

  claim after.times(definitions.size_of(bottom)).equals(definitions.size_of(top))

  size = definitions.list[rank].size.value()
  quotient_grows(
    before,
    definitions.size_of(top[..rank]),
    definitions.size_of(bottom[..rank]),
    size,
    top[rank],
    bottom[rank],
  )
  same_quotient(
    after,
    before.times(size.power(top[rank] - bottom[rank])),
    definitions.size_of(top),
    definitions.size_of(bottom),
  )
}
