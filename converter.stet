// Converts values from one label to another.

part proofs/converter

import ./definitions { Definition, DefinitionError }
import ./factor { Factor, factors_divide }
import ./number { Number, TooLarge }
import ./numeral { NumberError, parse_number }
import ./parser { Label, is_one_symbol, parse, read_label }
import ./powers { Overflow, Powers }
import ./problem { ParseError }
import ./ratio { Ratio, equals_is_transitive, plus_keeps_equals, same_quotient, times_keeps_equals }
import ./tables { Table }
import ./unit_system { UnitSystem }

pub type ConversionError =
  | bad_from(ParseError)
  | bad_to(ParseError)
  | different_base_units(Powers<Text>, Powers<Text>)  // Those of `from`, and those of `to`.
  | too_large

ConversionError is Shown {
  fn text(self) -> LogLine {
    match self {
      :bad_from(error) => "the label to convert from is refused {error}"
      :bad_to(error) => "the label to convert to is refused {error}"
      :different_base_units(from, to) => "the labels have different base units, {from} and {to}"
      :too_large => "the conversion needs a number or an exponent that's too large to hold exactly"
    }
  }
}

// A table, and definitions of its units that have been checked.
pub type Converter { table: Table, system: UnitSystem }

// The definitions may come in any order. A unit that has none is a base unit.
pub fn Converter.new(take table: Table, definitions: [Definition]) -> Converter
    fails DefinitionError {
  claim if succeeds {
    identical(result.table, table) and result.system.follows(table, definitions)
  }

  claim terminates

  Converter { system: UnitSystem.new(table, definitions), table }
}

// Works out how to convert values under the label `from` into values under the label `to`.
pub fn Converter.conversion(self, from: Str, to: Str) -> Conversion fails ConversionError {
  claim if parse(@table, from) fails error { fails :bad_from(given) and given == error }
  claim if parse(@table, from) succeeds and parse(@table, to) fails error {
    fails :bad_to(given) and given == error
  }

  claim if parse(@table, from) succeeds and parse(@table, to) succeeds {
    if fails error { error is :different_base_units(_, _) | :too_large }
  }

  claim if succeeds { @have_same_base_units(from, to) }
  claim if fails :different_base_units(first, second) {
    first != second and @has_base_units(from, first) and @has_base_units(to, second)
  }

  // A slope or a rate never gets an offset, whatever its symbols cancel to.
  claim if succeeds and not result.offset.is_zero() {
    is_one_symbol(@table, from) or is_one_symbol(@table, to)
  }

  claim if succeeds { result.links(@gauge(from), @gauge(to)) }
  claim terminates

  source = read_label(@table, from) catch e { fail :bad_from(e) }
  target = read_label(@table, to) catch e { fail :bad_to(e) }
  unit_ratio = @unit_ratio(source.product.units, target.product.units)
  scale = scale_between(source, target, unit_ratio) catch _ { fail :too_large }
  offset = @offset_between(source, target, unit_ratio) catch _ { fail :too_large }
  proof gauges_are_linked(
    @gauge(from),
    @gauge(to),
    unit_ratio.value(),
    scale.value(),
    offset.value(),
  )
  Conversion { scale, offset }
}

// Returns how many of the target's units make one of the source's. Prefixes don't come into it, so
// from `kh` to `min` it's 60.
fn Converter.unit_ratio(self, source: Powers<Text>, target: Powers<Text>) -> Number
    fails ConversionError {
  from = @system.expand(source) catch _ { fail :too_large }
  to = @system.expand(target) catch _ { fail :too_large }
  if from.base_units != to.base_units { fail :different_base_units(from.base_units, to.base_units) }
  @system.size_ratio(from, to) catch _ { fail :too_large }
}

fn scale_between(source: Label, target: Label, unit_ratio: Number) -> Number
    fails Overflow | TooLarge {
  spec from = source.product.factor.value()
  spec to = target.product.factor.value()

  claim if succeeds {
    result.value().times(to).equals(from.times(unit_ratio.value()))
  }

  prefixes = prefix_ratio(source.product.factor, target.product.factor)
  scale = prefixes.times(unit_ratio).bounded()
  proof scale_is_right(from, to, prefixes.value(), unit_ratio.value(), scale.value())
  scale
}

// Returns the value that the target has where the source has 0.
fn Converter.offset_between(self, source: Label, target: Label, unit_ratio: Number) -> Number
    fails TooLarge {
  spec from = @system.full_offset(source.lone_unit()).value()
  spec to = @system.full_offset(target.lone_unit()).value()
  spec prefixes = target.product.factor.value()

  claim if succeeds {
    result.value().times(prefixes).plus(to).equals(from.times(unit_ratio.value()))
  }

  claim if succeeds and source.lone_unit() is none and target.lone_unit() is none {
    result.is_zero()
  }

  // These say how far each label's zero is above the base units' zero, in the target's units with
  // no prefix. From `°C` to `°F` they're 491.67 and 459.67, and so the gap is 32.
  source_zero = @system.full_offset(source.lone_unit()).times(unit_ratio)
  target_zero = @system.full_offset(target.lone_unit())
  gap = source_zero.minus(target_zero)
  offset = in_prefixed_units(gap, target.product.factor)
  proof offset_is_right(
    from.times(unit_ratio.value()),
    source_zero.value(),
    to,
    gap.value(),
    offset.value().times(prefixes),
  )
  offset
}

fn prefix_ratio(source: Factor, target: Factor) -> Number fails Overflow | TooLarge {
  claim if succeeds { result.value().times(target.value()).equals(source.value()) }

  var quotient = copy source
  quotient.multiply(target, -1)
  ratio = quotient.to_number()
  proof factors_divide(quotient, source, target)
  proof same_quotient(ratio.value(), quotient.value(), source.value(), target.value())
  ratio
}

fn in_prefixed_units(number: Number, prefixes: Factor) -> Number fails TooLarge {
  claim if succeeds {
    result.value().times(prefixes.value()).equals(number.value())
  }

  // For 0, the prefixes needn't be small enough to multiply out.
  if number.is_zero() { return number }

  divisor = prefixes.to_number()
  quotient = number.over(divisor).bounded()
  proof division_is_undone(quotient.value(), number.value(), divisor.value(), prefixes.value())
  quotient
}

// The new value is the old one times `scale`, plus `offset`.
pub data Conversion { scale: Number, offset: Number }

// Returns the conversion for differences, such as a rise in temperature, which use the scale alone.
pub fn Conversion.without_offset(self) -> Conversion {
  Conversion { scale: @scale, offset: Number.whole(0) }
}

// Converts the number that a cell's text has.
pub fn Conversion.apply(self, cell: Str) -> Number fails NumberError {
  claim if succeeds {
    parse_number(cell) returns given
      and result.value().equals(given.value().times(@scale.value()).plus(@offset.value()))
  }

  claim terminates

  number = parse_number(cell)
  scaled = number.times(@scale)
  sum = scaled.plus(@offset)
  proof equals_is_transitive(
    sum.value(),
    scaled.value().plus(@offset.value()),
    number.value().times(@scale.value()).plus(@offset.value()),
  )
  sum.bounded() catch _ { fail :too_large }
}

// Whether the label can be read, and comes to these powers of base units.
pub spec fn Converter.has_base_units(self, label: Str, base_units: Powers<Text>) -> Bool {
  parse(@table, label) returns product and every base: Text {
    base_units.exponent_of(base) == @system.base_exponent(product.units, base)
  }
}

// Whether both labels can be read, and come to the same powers of base units.
pub spec fn Converter.have_same_base_units(self, one: Str, other: Str) -> Bool {
  parse(@table, one) returns first and parse(@table, other) returns second and every base: Text {
    @system.base_exponent(first.units, base) == @system.base_exponent(second.units, base)
  }
}

// How a label's values are turned into base units.
internal spec data Gauge { prefixes: Ratio, offset: Ratio, size: Ratio }

internal spec fn Gauge.amount(self, value: Ratio) -> Ratio {
  opaque

  claim if @is_valid() and value.bottom > 0 { result.bottom > 0 }

  value.times(@prefixes).plus(@offset).times(@size)
}

// It depends on just the one label, which is why the way that a value takes doesn't matter.
internal spec fn Converter.gauge(self, label: Str) -> Gauge {
  opaque

  claim result.is_valid()

  if read_label(@table, label) returns found
      and @system.expand(found.product.units) returns expansion {
    return Gauge {
      prefixes: found.product.factor.value(),
      offset: @system.full_offset(found.lone_unit()).value(),
      size: @system.size_of(expansion.uses),
    }
  }

  one = Ratio { top: 1, bottom: 1 }
  Gauge { prefixes: one, offset: one, size: one }  // Such a label is never converted.
}
