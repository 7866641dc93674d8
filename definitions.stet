// The caller's definitions of units, and what a product comes to under them.

import graph { Graph }
import ./number { Number }
import ./numeral { NumberError, parse_number }
import ./problem { ParseError }
import ./symbols { Table }
import ./unitsym { Product, parse }

// One `unit` is `number` of `text`, as a `min` is 60 `s`.
pub data Definition { unit: Text, number: Text, text: Text }

pub data DefinitionError { unit: Text, problem: DefinitionProblem }

pub type DefinitionProblem =
  | not_in_table
  | defined_twice
  | bad_number(NumberError)
  | not_positive
  | bad_text(ParseError)
  | rests_on_itself

DefinitionError is Shown {
  fn text(self) -> LogLine {
    match @problem {
      :not_in_table => "the unit {@unit} is defined, but isn't in the table"
      :defined_twice => "the unit {@unit} is defined twice"
      :bad_number(error) => "the unit {@unit} has a bad number: {error}"
      :not_positive => "the unit {@unit} has a number that isn't positive"
      :bad_text(error) => "the unit {@unit} has a text that's refused {error}"
      :rests_on_itself => "the unit {@unit} rests on itself"
    }
  }
}

// A definition whose texts have been read.
internal data Defined { unit: Text, number: Number, product: Product }

// Each definition comes after those that it rests on, and a unit's rank is its place in that list.
internal type Definitions { list: List<Defined>, ranks: Map<Text, Size> }

internal fn Definitions.new(table: Table, given: [Definition]) -> Definitions
    fails DefinitionError {
  var unsorted = List<Defined>(), places = Map<Text, Size>()
  for index, definition in given {
    unit = definition.unit
    if not table.has_unit(unit) { fail DefinitionError { unit, problem: :not_in_table } }
    if places.has(unit) { fail DefinitionError { unit, problem: :defined_twice } }
    places[unit] = index
    unsorted.push(read_definition(table, definition) catch problem {
      fail DefinitionError { unit, problem }
    })
  }

  var definitions = Definitions { list: [], ranks: Map() }
  for place in dependency_order(unsorted, places) {
    defined = unsorted[place]
    definitions.ranks[defined.unit] = definitions.list.size
    definitions.list.push(defined)
  }

  definitions
}

fn read_definition(table: Table, definition: Definition) -> Defined fails DefinitionProblem {
  number = parse_number(definition.number) catch e { fail :bad_number(e) }
  if not number.is_positive() { fail :not_positive }
  product = parse(table, definition.text) catch e { fail :bad_text(e) }
  Defined { unit: definition.unit, number, product }
}

// Lists the definitions' places, with each after those of the units in its product.
fn dependency_order(unsorted: [Defined], places: Map<Text, Size>) -> List<u32>
    fails DefinitionError {
  var edges = List<(Int, Int)>()
  for index, defined in unsorted {
    for power in defined.product.units.list {
      if places.get(power.base) is some(place) { edges.push((index, place)) }
    }
  }

  needs =
    Graph.from_edges(unsorted.size, edges) else panic("the definitions have 2³⁰ symbols or fewer")
  needs.reverse_toposort() catch cycle {
    place = cycle.nodes.first() else panic("a cycle has a node")
    defined = unsorted.get(place) else panic("a cycle's nodes are in its graph")
    fail DefinitionError { unit: defined.unit, problem: :rests_on_itself }
  }
}
