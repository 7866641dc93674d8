// Why the definitions can be put in order.

part of definitions

spec fn are_places(unsorted: [DerivedUnit], places: Map<Text, Size>) -> Bool {
  (every unit, place in places { place < unsorted.size and unsorted[place].symbol == unit })
    and every place, derived in unsorted { places.get(derived.symbol) == place }
}

spec fn has_edges(
  edges: [(Int, Int)],
  places: Map<Text, Size>,
  from: Int,
  powers: [Power<Text>],
) -> Bool {
  every power in powers {
    if places.get(power.base) is some(place) {
      any edge in edges { edge.0 == from and edge.1 == place }
    }
  }
}

// Whether the order has each place once, and no definition rests on itself or on a later one.
spec fn is_dependency_order(unsorted: [DerivedUnit], order: [u32]) -> Bool {
  (every place in order { place < unsorted.size })
    and (every place in 0..unsorted.size {
      any listed in order { listed == place }
    })
    and every j in 0..order.size {
      every i in 0..=j {
        (i == j or unsorted[order[i]].symbol != unsorted[order[j]].symbol)
          and not unsorted[order[i]].rests_on(unsorted[order[j]].symbol)
      }
    }
}

proof fn each_comes_once(order: [u32]) {
  require every place in 0..order.size {
    any listed in order { listed == place }
  }

  claim every j in 0..order.size {
    every i in 0..j { order[i] != order[j] }
  }

  pigeonhole(range_list(0, order.size), place => place, order.map(place => Int(place)))
}

proof fn sorting_keeps_all(
  table: Table,
  given: [Definition],
  unsorted: [DerivedUnit],
  order: [u32],
  sorted: [DerivedUnit],
) {
  require unsorted.size == given.size,
    every i in 0..given.size { is_read(table, given[i], unsorted[i]) }
  require is_dependency_order(unsorted, order), sorted.size == order.size
  require every i in 0..order.size { sorted[i] == unsorted[order[i]] }
  claim are_read(table, given, sorted), are_in_order(sorted)
}
