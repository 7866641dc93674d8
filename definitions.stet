// Checks the caller's definitions of units, and puts them in order.

part proofs/definitions

import graph { Graph }
import ./number { Number }
import ./numeral { NumberError, parse_number }
import ./parser { read_label }
import ./powers { Power, Powers }
import ./problem { ParseError }
import ./tables { Table }

// x of `unit` is (x + `offset`) × `number` of `text`. So a `min` is 60 `s`, and a `°C` is 1 `K`
// with the offset 273.15.
pub data Definition { unit: Text, number: Text, text: Text, offset: Text = "0" }

pub data DefinitionError { unit: Text, problem: DefinitionProblem }

pub type DefinitionProblem =
  | not_in_table
  | defined_twice
  | bad_number(NumberError)
  | not_positive
  | bad_text(ParseError)
  | bad_offset(NumberError)
  | rests_on_itself
  | too_large  // Its numbers can each be read, but what they come to is too long.

DefinitionError is Shown {
  fn text(self) -> LogLine {
    match @problem {
      :not_in_table => "the unit {@unit} is defined, but isn't in the table"
      :defined_twice => "the unit {@unit} is defined twice"
      :bad_number(error) => "the unit {@unit} has a bad number: {error}"
      :not_positive => "the unit {@unit} has a number that isn't positive"
      :bad_text(error) => "the unit {@unit} has a text that's refused {error}"
      :bad_offset(error) => "the unit {@unit} has a bad offset: {error}"
      :rests_on_itself => "the unit {@unit} rests on itself"
      :too_large => "the unit {@unit} needs a number that's too large to hold exactly"
    }
  }
}

// A unit whose definition has been read. x of it is (x + `offset`) × `size` of `units`, and the
// size takes in the text's prefixes.
internal type DerivedUnit {
  internal readonly symbol: Text,
  internal readonly size: Number,
  internal readonly units: Powers<Text>,
  internal readonly lone_unit: Text?,
  internal readonly offset: Number,
}
  claim @size.value().is_positive()

// Returns the units that the definitions give, with each after those that it rests on.
internal fn check_definitions(table: Table, given: [Definition]) -> List<DerivedUnit>
    fails DefinitionError {
  claim if succeeds { are_read(table, given, result) and are_in_order(result) }
  claim terminates

  var unsorted = List<DerivedUnit>(), places = Map<Text, Size>()
  unsorted.reserve(given.size)
  for index, definition in given {
    invariant unsorted.size == index and are_places(unsorted, places)

    unit = definition.unit
    if not table.has_unit(unit) { fail DefinitionError { unit, problem: :not_in_table } }
    if places.has(unit) { fail DefinitionError { unit, problem: :defined_twice } }
    places[unit] = index
    unsorted.push(read_definition(table, definition) catch problem {
      fail DefinitionError { unit, problem }
    })
  }

  order = dependency_order(unsorted, places)
  sorted = order.map(place => unsorted[place])
  proof sorting_keeps_all(table, given, unsorted, order, sorted)
  sorted
}

fn read_definition(table: Table, definition: Definition) -> DerivedUnit fails DefinitionProblem {
  claim if succeeds { is_read(table, definition, result) }

  number = parse_number(definition.number) catch e { fail :bad_number(e) }
  if not number.is_positive() { fail :not_positive }
  label = read_label(table, definition.text) catch e { fail :bad_text(e) }
  offset = parse_number(definition.offset) catch e { fail :bad_offset(e) }
  size = number.times(label.product.factor.to_number()).bounded() catch _ { fail :too_large }
  DerivedUnit {
    symbol: definition.unit,
    size,
    units: label.product.units,
    lone_unit: label.lone_unit(),
    offset,
  }
}

// Lists the definitions' places, with each after those of the units in its product.
fn dependency_order(unsorted: [DerivedUnit], places: Map<Text, Size>) -> List<u32>
    fails DefinitionError {
  proved require are_places(unsorted, places)
  claim if succeeds { is_dependency_order(unsorted, result) }

  var edges = List<(Int, Int)>()
  for index, derived in unsorted {
    for power in derived.units.list {
      invariant every i in 0..index { has_edges(edges, places, i, unsorted[i].units.list) }

      if places.get(power.base) is some(place) { edges.push((index, place)) }
    }
  }

  needs =
    Graph.from_edges(unsorted.size, edges) else panic("the definitions have 2³⁰ symbols or fewer")
  order = needs.reverse_toposort() catch cycle {
    place = cycle.nodes.first() else panic("a cycle has a node")
    derived = unsorted.get(place) else panic("a cycle's nodes are in its graph")
    fail DefinitionError { unit: derived.symbol, problem: :rests_on_itself }
  }

  proof each_comes_once(order)
  order
}

internal spec fn DerivedUnit.rests_on(self, unit: Text) -> Bool {
  @units.list.any(power => power.base == unit)
}

// Whether no unit comes twice, or rests on itself or on a later one.
spec fn are_in_order(units: [DerivedUnit]) -> Bool {
  every j in 0..units.size {
    every i in 0..=j {
      (i == j or units[i].symbol != units[j].symbol) and not units[i].rests_on(units[j].symbol)
    }
  }
}

// Whether there's a unit for each definition, and no other.
internal spec fn are_read(table: Table, given: [Definition], units: [DerivedUnit]) -> Bool {
  (every definition in given {
    any derived in units { is_read(table, definition, derived) }
  })
    and every derived in units {
      any definition in given { definition.unit == derived.symbol }
    }
}

spec fn is_read(table: Table, definition: Definition, derived: DerivedUnit) -> Bool {
  derived.symbol == definition.unit
    and read_label(table, definition.text) returns label
    and derived.units == label.product.units
}
