// Converts values from one label to another.

import ./definitions { Definition, DefinitionError, Definitions }
import ./symbols { Table }

// A table, and definitions of its units that have been checked.
pub type Converter { table: Table, definitions: Definitions }

// The definitions may come in any order. A unit that has none is a base unit.
pub fn Converter.new(take table: Table, definitions: [Definition]) -> Converter
    fails DefinitionError {
  Converter { definitions: Definitions.new(table, definitions), table }
}
