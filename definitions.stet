// The caller's definitions of units, and what a product comes to under them.

part proofs/definitions

import graph { Graph }
import ./number { Number, TooLarge }
import ./numeral { NumberError, parse_number }
import ./parser { read_label }
import ./powers { Overflow, Power, Powers }
import ./problem { ParseError }
import ./ratio { Ratio, quotient_grows, same_quotient }
import ./tables { Table }

// x of `unit` is (x + `offset`) × `number` of `text`. So a `min` is 60 `s`, and a `°C` is 1 `K`
// with the offset 273.15.
pub data Definition { unit: Text, number: Text, text: Text, offset: Text = "0" }

pub data DefinitionError { unit: Text, problem: DefinitionProblem }

pub type DefinitionProblem =
  | not_in_table
  | defined_twice
  | bad_number(NumberError)
  | not_positive
  | bad_text(ParseError)
  | bad_offset(NumberError)
  | rests_on_itself
  | too_large  // Its numbers can each be read, but what they come to is too long.

DefinitionError is Shown {
  fn text(self) -> LogLine {
    match @problem {
      :not_in_table => "the unit {@unit} is defined, but isn't in the table"
      :defined_twice => "the unit {@unit} is defined twice"
      :bad_number(error) => "the unit {@unit} has a bad number: {error}"
      :not_positive => "the unit {@unit} has a number that isn't positive"
      :bad_text(error) => "the unit {@unit} has a text that's refused {error}"
      :bad_offset(error) => "the unit {@unit} has a bad offset: {error}"
      :rests_on_itself => "the unit {@unit} rests on itself"
      :too_large => "the unit {@unit} needs a number that's too large to hold exactly"
    }
  }
}

// x of `unit` is (x + `offset`) × `size` of `units`. The size takes in the text's prefixes.
type Defined { unit: Text, size: Number, units: Powers<Text>, lone_unit: Text?, offset: Number }
  claim @size.value().is_positive()

// Each definition comes after those that it rests on, and a unit's rank is its place in that list.
internal type Definitions {
  list: List<Defined>,
  ranks: Map<Text, Size>,
  full_offsets: Map<Text, Number>,
}
  claim every unit, rank in @ranks { rank < @list.size and @list[rank].unit == unit }
  claim every rank, defined in @list { @ranks.get(defined.unit) == rank }
  claim every rank, defined in @list { @are_below(defined.units, rank) }

internal fn Definitions.new(table: Table, given: [Definition]) -> Definitions
    fails DefinitionError {
  claim if succeeds { result.follows(table, given) }
  claim terminates

  var unsorted = List<Defined>(), places = Map<Text, Size>()
  for index, definition in given {
    invariant unsorted.size == index and are_places(unsorted, places)

    unit = definition.unit
    if not table.has_unit(unit) { fail DefinitionError { unit, problem: :not_in_table } }
    if places.has(unit) { fail DefinitionError { unit, problem: :defined_twice } }
    places[unit] = index
    unsorted.push(read_definition(table, definition) catch problem {
      fail DefinitionError { unit, problem }
    })
  }

  var definitions = Definitions { list: [], ranks: Map(), full_offsets: Map() }
  order = dependency_order(unsorted, places)
  for rank, place in order {
    invariant definitions.list.size == rank
    invariant every i in 0..rank { definitions.list[i] == unsorted[order[i]] }

    defined = unsorted[place]
    definitions.add(defined) catch _ {
      fail DefinitionError { unit: defined.unit, problem: :too_large }
    }
  }

  proof all_are_followed(table, given, unsorted, order, definitions)
  definitions
}

fn Definitions.add(edit self, defined: Defined) fails TooLarge {
  proved require not defined.rests_on(defined.unit)
  proved require every earlier in @list {
    earlier.unit != defined.unit and not earlier.rests_on(defined.unit)
  }

  claim if succeeds { @list == old @list + [defined] }

  beneath = @full_offset(defined.lone_unit).over(defined.size)
  @full_offsets[defined.unit] = defined.offset.plus(beneath).bounded()
  @ranks[defined.unit] = @list.size
  @list.push(defined)
}

fn read_definition(table: Table, definition: Definition) -> Defined fails DefinitionProblem {
  claim if succeeds { is_read(table, definition, result) }

  number = parse_number(definition.number) catch e { fail :bad_number(e) }
  if not number.is_positive() { fail :not_positive }
  label = read_label(table, definition.text) catch e { fail :bad_text(e) }
  offset = parse_number(definition.offset) catch e { fail :bad_offset(e) }
  size = number.times(label.product.factor.to_number()).bounded() catch _ { fail :too_large }
  Defined {
    unit: definition.unit,
    size,
    units: label.product.units,
    lone_unit: label.lone_unit(),
    offset,
  }
}

// Lists the definitions' places, with each after those of the units in its product.
fn dependency_order(unsorted: [Defined], places: Map<Text, Size>) -> List<u32>
    fails DefinitionError {
  proved require are_places(unsorted, places)
  claim if succeeds { is_dependency_order(unsorted, result) }

  var edges = List<(Int, Int)>()
  for index, defined in unsorted {
    for power in defined.units.list {
      invariant every i in 0..index { has_edges(edges, places, i, unsorted[i].units.list) }

      if places.get(power.base) is some(place) { edges.push((index, place)) }
    }
  }

  needs =
    Graph.from_edges(unsorted.size, edges) else panic("the definitions have 2³⁰ symbols or fewer")
  order = needs.reverse_toposort() catch cycle {
    place = cycle.nodes.first() else panic("a cycle has a node")
    defined = unsorted.get(place) else panic("a cycle's nodes are in its graph")
    fail DefinitionError { unit: defined.unit, problem: :rests_on_itself }
  }

  proof each_comes_once(order)
  order
}

// Returns how far above the base units' zero a label's lone unit has its own, counted in its steps.
// It's 459.67 for `°F`, and 0 for a label that has no lone unit.
internal fn Definitions.full_offset(self, lone_unit: Text?) -> Number {
  claim if lone_unit is none { result.is_zero() }

  if lone_unit is some(unit) and @full_offsets.get(unit) is some(offset) { return offset }
  Number.whole(0)
}

// Powers of units, once each defined unit has been replaced by its definition. They come to
// `base_units` times each definition's size to the power that `uses` has at its rank.
internal data Expansion { base_units: Powers<Text>, uses: List<Int> }

// This is done for each label, and not once for each unit, because the base units of every unit
// could take memory that's quadratic in the number of definitions.
internal fn Definitions.expand(self, units: Powers<Text>) -> Expansion fails Overflow {
  claim if succeeds { result.uses.size == @list.size }
  claim if succeeds {
    every base: Text {
      result.base_units.exponent_of(base) == @base_exponent(units, base)
    }
  }

  var expansion = Expansion { base_units: Powers.new(), uses: List.filled(@list.size, 0) }
  @multiply(edit expansion, units, 1, proof_only(@list.size))

  // Only a higher rank can rest on a unit, so its exponent is complete by the time it's reached.
  for rank, defined in reverse @list {
    invariant every base: Text { @total(expansion, rank, base) == @base_exponent(units, base) }

    prove every base: Text {
      @unit_exponent(defined.unit, base) == @base_exponent(defined.units, base)
    } by {
      limit_is_ignored(self, defined.units.list, base, rank)
    }

    exponent = expansion.uses[rank]
    if exponent != 0 {
      @multiply(edit expansion, defined.units, exponent, proof_only(rank))
    }
  }

  expansion
}

fn Definitions.multiply(
  self,
  edit expansion: Expansion,
  units: Powers<Text>,
  exponent: Int,
  limit: ProofOnly<Int>,
) fails Overflow {
  proved require expansion.uses.size == @list.size,
    0 <= limit <= @list.size,
    @are_below(units, limit)
  claim expansion.uses.size == @list.size
  claim if succeeds {
    every base: Text {
      @total(expansion, limit, base)
        == @total(old expansion, limit, base) + @base_exponent(units, base) * exponent
    }
  }

  for index, power in units.list {
    invariant expansion.uses.size == @list.size
    invariant every base: Text {
      @total(expansion, limit, base)
        == @total(old expansion, limit, base) + @sum_of(units.list[..index], base) * exponent
    }

    spec before = expansion
    added = power.exponent.checked_mul(exponent) else fail Overflow {}
    if @ranks.get(power.base) is some(rank) {
      expansion.uses[rank] = expansion.uses[rank].checked_add(added) else fail Overflow {}
      prove every base: Text {
        @pending(expansion.uses, limit, base)
          == @pending(before.uses, limit, base) + @unit_exponent(power.base, base) * added
      } by {
        one_use_changes(self, before.uses, expansion.uses, rank, limit, base)
      }
    } else {
      expansion.base_units.multiply(power.base, added)
    }
  }
}

// Divides the sizes that one expansion uses by those that another does. What they share cancels
// before it's multiplied out.
internal fn Definitions.ratio(self, top: Expansion, bottom: Expansion) -> Number
    fails Overflow | TooLarge {
  proved require top.uses.size == @list.size, bottom.uses.size == @list.size
  claim if succeeds {
    result.value().times(@size_of(bottom.uses)).equals(@size_of(top.uses))
  }

  var ratio = Number.whole(1)
  for rank, defined in @list {
    // It's the exact quotient for the ranks so far.
    invariant ratio.value().times(@size_of(bottom.uses[..rank])).equals(@size_of(top.uses[..rank]))

    spec before = ratio.value()
    exponent = top.uses[rank].checked_sub(bottom.uses[rank]) else fail Overflow {}
    if exponent != 0 { ratio = ratio.times(defined.size.power(exponent)).bounded() }
    proof ratio_grows(self, before, ratio.value(), top.uses[..rank + 1], bottom.uses[..rank + 1])
  }

  ratio
}

// Multiplies out each definition's size, to the power that `uses` has at its rank.
internal spec fn Definitions.size_of(self, uses: [Int]) -> Ratio {
  decreases uses.size
  claim result.is_positive()

  if not (0 < uses.size <= @list.size) { return Ratio { top: 1, bottom: 1 } }
  rank = uses.size - 1
  @size_of(uses[..rank]).times(@list[rank].size.value().power(uses[rank]))
}

// The exponent of a base unit in what one unit comes to.
internal spec fn Definitions.unit_exponent(self, unit: Text, base: Text) -> Int {
  rank = @ranks.get(unit) else return Int(unit == base)
  @sum_below(@list[rank].units.list, base, rank)
}

// The exponent of a base unit in what a product's units come to.
internal spec fn Definitions.base_exponent(self, units: Powers<Text>, base: Text) -> Int {
  @sum_of(units.list, base)
}

// Whether each unit that the caller defined comes to the base units of its text, and any other unit
// to itself. That settles `unit_exponent`, without a word about ranks.
internal spec fn Definitions.follows(self, table: Table, given: [Definition]) -> Bool {
  (every definition in given {
    read_label(table, definition.text) returns label and every base: Text {
      @unit_exponent(definition.unit, base) == @base_exponent(label.product.units, base)
    }
  })
    and every unit: Text {
      if not given.any(definition => definition.unit == unit) {
        every base: Text { @unit_exponent(unit, base) == Int(unit == base) }
      }
    }
}
