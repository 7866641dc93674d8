// The units that definitions derive from base units, and where each has its zero.

part expansion, proofs/unit_system

import ./definitions { Definition, DefinitionError, DerivedUnit, are_read, check_definitions }
import ./number { Number, TooLarge }
import ./parser { read_label }
import ./powers { Overflow, Power, Powers }
import ./ratio { Ratio, quotient_grows, same_quotient }
import ./tables { Table }

// Each derived unit comes after those that it rests on, and its rank is its place in that list. Any
// other unit is a base unit.
internal type UnitSystem {
  derived_units: List<DerivedUnit>,
  ranks: Map<Text, Size>,
  full_offsets: Map<Text, Number>,
}
  claim every unit, rank in @ranks {
    rank < @derived_units.size and @derived_units[rank].symbol == unit
  }
  claim every rank, derived in @derived_units { @ranks.get(derived.symbol) == rank }
  claim every rank, derived in @derived_units { @are_below(derived.units, rank) }

internal fn UnitSystem.new(table: Table, given: [Definition]) -> UnitSystem fails DefinitionError {
  claim if succeeds { result.follows(table, given) }
  claim terminates

  checked = check_definitions(table, given)
  var system = UnitSystem { derived_units: [], ranks: Map(), full_offsets: Map() }
  system.derived_units.reserve(checked.size)
  spec all = checked
  for rank, derived in take checked {
    invariant system.derived_units == all[..rank]

    system.add(derived)
  }

  proof all_are_followed(table, given, system)
  system
}

fn UnitSystem.add(edit self, take derived: DerivedUnit) fails DefinitionError {
  proved require not derived.rests_on(derived.symbol)
  proved require every earlier in @derived_units {
    earlier.symbol != derived.symbol and not earlier.rests_on(derived.symbol)
  }

  claim if succeeds { @derived_units == old @derived_units + [old derived] }

  beneath = @full_offset(derived.lone_unit).over(derived.size)
  @full_offsets[derived.symbol] = derived.offset.plus(beneath).bounded() catch _ {
    fail DefinitionError { unit: derived.symbol, problem: :too_large }
  }

  @ranks[derived.symbol] = @derived_units.size
  @derived_units.push(derived)
}

// Returns how far above the base units' zero a label's lone unit has its own, counted in its steps.
// It's 459.67 for `°F`, and 0 for a label that has no lone unit.
internal fn UnitSystem.full_offset(self, lone_unit: Text?) -> Number {
  claim if lone_unit is none { result.is_zero() }

  if lone_unit is some(unit) and @full_offsets.get(unit) is some(offset) { return offset }
  Number.whole(0)
}

// The exponent of a base unit in what one unit comes to.
internal spec fn UnitSystem.unit_exponent(self, unit: Text, base: Text) -> Int {
  rank = @ranks.get(unit) else return Int(unit == base)
  @sum_below(@derived_units[rank].units.list, base, rank)
}

// The exponent of a base unit in what a product's units come to.
internal spec fn UnitSystem.base_exponent(self, units: Powers<Text>, base: Text) -> Int {
  @sum_of(units.list, base)
}

// Whether each unit that the caller defined comes to the base units of its text, and any other unit
// to itself. That settles `unit_exponent`, without a word about ranks.
internal spec fn UnitSystem.follows(self, table: Table, given: [Definition]) -> Bool {
  (every definition in given {
    read_label(table, definition.text) returns label and every base: Text {
      @unit_exponent(definition.unit, base) == @base_exponent(label.product.units, base)
    }
  })
    and every unit: Text {
      if not given.any(definition => definition.unit == unit) {
        every base: Text { @unit_exponent(unit, base) == Int(unit == base) }
      }
    }
}
