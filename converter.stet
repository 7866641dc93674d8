// Converts values from one label to another.

import ./definitions { Definition, DefinitionError, Definitions }
import ./factor { Factor, TooLarge, factors_divide }
import ./number { Number }
import ./numeral { NumberError, parse_number }
import ./powers { Overflow, Powers }
import ./problem { ParseError }
import ./ratio { Ratio, same_quotient }
import ./symbols { Table }
import ./unitsym { parse }

pub type ConversionError =
  | bad_from(ParseError)
  | bad_to(ParseError)
  | different_base_units(Powers<Text>, Powers<Text>)  // Those of `from`, and those of `to`.
  | too_large

ConversionError is Shown {
  fn text(self) -> LogLine {
    match self {
      :bad_from(error) => "the label to convert from is refused {error}"
      :bad_to(error) => "the label to convert to is refused {error}"
      :different_base_units(from, to) => "the labels have different base units, {from} and {to}"
      :too_large => "the conversion needs a number or an exponent that's too large to hold exactly"
    }
  }
}

// A table, and definitions of its units that have been checked.
pub type Converter { table: Table, definitions: Definitions }

// The definitions may come in any order. A unit that has none is a base unit.
pub fn Converter.new(take table: Table, definitions: [Definition]) -> Converter
    fails DefinitionError {
  claim if succeeds {
    identical(result.table, table) and result.definitions.follows(table, definitions)
  }

  claim terminates

  Converter { definitions: Definitions.new(table, definitions), table }
}

// Works out how to convert values under the label `from` into values under the label `to`.
pub fn Converter.conversion(self, from: Str, to: Str) -> Conversion fails ConversionError {
  claim if parse(@table, from) fails error { fails :bad_from(given) and given == error }
  claim if parse(@table, from) succeeds and parse(@table, to) fails error {
    fails :bad_to(given) and given == error
  }

  claim if parse(@table, from) succeeds and parse(@table, to) succeeds {
    if fails error { error is :different_base_units(_, _) | :too_large }
  }

  claim if succeeds { @have_same_base_units(from, to) }
  claim if fails :different_base_units(first, second) {
    first != second and @has_base_units(from, first) and @has_base_units(to, second)
  }

  claim terminates

  source = parse(@table, from) catch e { fail :bad_from(e) }
  target = parse(@table, to) catch e { fail :bad_to(e) }
  top = @definitions.expand(source.units) catch _ { fail :too_large }
  bottom = @definitions.expand(target.units) catch _ { fail :too_large }
  if top.base_units != bottom.base_units {
    fail :different_base_units(top.base_units, bottom.base_units)
  }

  {
    // These two convert between the labels' whole units, without their prefixes.
    ratio = @definitions.ratio(top, bottom)
    shift = @definitions.full_offset(source.units)
      .times(ratio)
      .minus(@definitions.full_offset(target.units))

    scale = prefix_ratio(source.factor, target.factor).times(ratio).bounded()

    // With no shift, the target's prefixes needn't be small enough to multiply out.
    offset = if shift.is_zero() {
      shift
    } else {
      shift.over(Number.of_factor(target.factor)).bounded()
    }

    Conversion { scale, offset }
  } catch _ {
    fail :too_large
  }
}

// Whether the label can be read, and comes to these powers of base units.
pub spec fn Converter.has_base_units(self, label: Str, base_units: Powers<Text>) -> Bool {
  parse(@table, label) returns product and every base: Text {
    base_units.exponent_of(base) == @definitions.base_exponent(product.units, base)
  }
}

// Whether both labels can be read, and come to the same powers of base units.
pub spec fn Converter.have_same_base_units(self, one: Str, other: Str) -> Bool {
  parse(@table, one) returns first and parse(@table, other) returns second and every base: Text {
    @definitions.base_exponent(first.units, base) == @definitions.base_exponent(second.units, base)
  }
}

fn prefix_ratio(top: Factor, bottom: Factor) -> Number fails Overflow | TooLarge {
  claim if succeeds { result.value().times(bottom.value()).equals(top.value()) }

  var quotient = copy top
  quotient.multiply(bottom, -1)
  ratio = Number.of_factor(quotient)
  proof factors_divide(quotient, top, bottom)
  proof same_quotient(ratio.value(), quotient.value(), top.value(), bottom.value())
  ratio
}

// The new value is the old one times `scale`, plus `offset`.
pub data Conversion { scale: Number, offset: Number }

// Converts the number that a cell's text has.
pub fn Conversion.apply(self, cell: Str) -> Number fails NumberError {
  claim terminates

  parse_number(cell).times(@scale).plus(@offset).bounded() catch TooLarge(_) { fail :too_large }
}
