// Laws of conversion that span several calls. This file is only here for its proofs.

import ./converter {
  are_same_amount, keeps_amount, same_amount_is_same_value, same_amount_is_transitive,
}
import ./numeral { parse_number }
import ./powers { powers_are_canonical }
import ./unitsym { Converter, Number }

// Converting there and back gives exactly the value that it began with. The text `halfway`
// has the first conversion's result.
pub proof fn round_trip_is_exact(
  converter: Converter,
  from: Str,
  to: Str,
  cell: Str,
  halfway: Str,
  restored: Number,
) {
  require parse_number(halfway) returns converted
    and converter.conversion(from, to) returns conversion
    and conversion.apply(cell) returns number
    and number == converted
  require converter.conversion(to, from) returns conversion
    and conversion.apply(halfway) returns number
    and number == restored

  claim parse_number(cell) returns original and restored.value().equals(original.value())

  if parse_number(cell) returns original and parse_number(halfway) returns converted {
    amount_is_kept(converter, from, to, cell, converted)
    amount_is_kept(converter, to, from, halfway, restored)
    start = converter.gauge(from)
    same_amount_is_transitive(
      start,
      original.value(),
      converter.gauge(to),
      converted.value(),
      start,
      restored.value(),
    )
    same_amount_is_same_value(start, original.value(), restored.value())
  }
}

// Going by way of a third label gives the same as going directly.
pub proof fn third_label_changes_nothing(
  converter: Converter,
  from: Str,
  via: Str,
  to: Str,
  cell: Str,
  halfway: Str,
  indirectly: Number,
  directly: Number,
) {
  require parse_number(halfway) returns converted
    and converter.conversion(from, via) returns conversion
    and conversion.apply(cell) returns number
    and number == converted
  require converter.conversion(via, to) returns conversion
    and conversion.apply(halfway) returns number
    and number == indirectly
  require converter.conversion(from, to) returns conversion
    and conversion.apply(cell) returns number
    and number == directly

  claim indirectly.value().equals(directly.value())

  if parse_number(cell) returns original and parse_number(halfway) returns converted {
    // Both legs by way of the third label keep the amount of base units.
    amount_is_kept(converter, from, via, cell, converted)
    amount_is_kept(converter, via, to, halfway, indirectly)

    // Going directly keeps it too, and one amount is only one value under `to`.
    amount_is_kept(converter, from, to, cell, directly)
    start = converter.gauge(from)
    end = converter.gauge(to)
    same_amount_is_transitive(
      start,
      original.value(),
      converter.gauge(via),
      converted.value(),
      end,
      indirectly.value(),
    )
    same_amount_is_transitive(
      end,
      directly.value(),
      start,
      original.value(),
      end,
      indirectly.value(),
    )
    same_amount_is_same_value(end, directly.value(), indirectly.value())
  }
}

// Labels that have the same base units are converted, unless that's too large.
pub proof fn like_labels_convert(converter: Converter, from: Str, to: Str) {
  require converter.have_same_base_units(from, to)

  claim if converter.conversion(from, to) fails error { error is :too_large }

  if converter.conversion(from, to) fails :different_base_units(first, second) {
    powers_are_canonical(first, second)
  }
}

// A conversion leaves a value's amount of base units as it was.
proof fn amount_is_kept(converter: Converter, from: Str, to: Str, cell: Str, converted: Number) {
  require converter.conversion(from, to) returns conversion
    and conversion.apply(cell) returns number
    and number == converted
  claim parse_number(cell) returns original
    and are_same_amount(
      converter.gauge(from),
      original.value(),
      converter.gauge(to),
      converted.value(),
    )
    and are_same_amount(
      converter.gauge(to),
      converted.value(),
      converter.gauge(from),
      original.value(),
    )

  if converter.conversion(from, to) returns conversion and parse_number(cell) returns original {
    keeps_amount(
      conversion,
      converter.gauge(from),
      converter.gauge(to),
      original.value(),
      converted.value(),
    )
  }
}
