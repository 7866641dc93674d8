// A table and definitions that the tests of conversion share.

import unitsym { Conversion, Converter, Definition, Table }
import ./helpers { table_of }

pub fn define(unit: Str, number: Str, text: Str, offset: Str = "0") -> Definition {
  Definition { unit, number, text, offset }
}

pub fn lab_definitions() -> List<Definition> {
  [
    define("d", "24", "h"),
    define("h", "60", "min"),
    define("min", "60", "s"),
    define("L", "1", "dm³"),
    define("l", "1", "L"),
    define("ft", "12", "in"),
    define("in", "2.54", "cm"),
    define("W", "1", "J/s"),
    define("J", "1", "N m"),
    define("N", "1", "kg m/s²"),
    define("eV", "1.602176634e-19", "J"),
    define("%", "0.01", "1"),
    define("°", "0.017453292519943295769", "rad"),
    define("B", "8", "bit"),
    define("°C", "1", "K", "273.15"),
    define("°F", "5/9", "°C", "-32"),
    define("degC", "1", "(1/°C)^-1"),
    define("degF", "1", "°F"),
  ]
}

// `x` and `y` are base units, unless a test defines them.
pub fn lab_table() -> Table {
  base_units: List<Text> = ["m", "g", "s", "mol", "K", "T", "rad", "bit", "x", "y"]
  units = base_units + lab_definitions().map(definition => definition.unit)
  table_of(units, prefixes: ["M", "k", "d", "c", "m", "Ki"])
}

pub fn lab_with(extra: [Definition]) -> Converter {
  Converter.new(lab_table(), lab_definitions() + extra)
}

pub fn between(from: Str, to: Str) -> Conversion { lab_with([]).conversion(from, to) }
