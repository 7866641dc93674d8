// Which definitions are refused, and why.

import unitsym { Converter, Definition, DefinitionError, ParseError }
import ./lab { define, lab_definitions, lab_table, lab_with }

// Puts this definition in the place of the one that its unit has.
fn lab_changing(changed: Definition) -> Converter {
  definitions =
    lab_definitions().map(each => if each.unit == changed.unit { changed } else { each })
  Converter.new(lab_table(), definitions)
}

fn refusal(definitions: [Definition]) -> Text {
  _ = Converter.new(lab_table(), definitions) catch e { return "{e}" }
  "accepted"
}

test "definitions may come in any order, and there needn't be any" {
  expect refusal(each(lab_definitions(), lab_definitions().reversed(), [])) == "accepted"
}

test "a unit can't rest on itself" {
  expect lab_with([define("g", "0.001", "kg")]) fails DefinitionError {
    unit: "g",
    problem: :rests_on_itself,
  }
}

test "the unit that's named is on the cycle, and doesn't just rest on it" {
  definitions = lab_definitions() + [define("s", "1/60", "min")]
  expect Converter.new(
    lab_table(),
    each(definitions, definitions.reversed()),
  ) fails DefinitionError { unit: "s" | "min", problem: :rests_on_itself }
}

test "a unit that cancels in a text isn't rested on" {
  expect lab_changing(define("h", "60", "min h/h")) succeeds
}

test "a unit has to be in the table, with no prefix, and is defined once" {
  expect lab_with([define("h", "60", "min")]) fails DefinitionError {
    unit: "h",
    problem: :defined_twice,
  }

  expect lab_with([define("yd", "3", "ft")]) fails DefinitionError {
    unit: "yd",
    problem: :not_in_table,
  }

  expect lab_with([define("km", "1000", "m")]) fails DefinitionError {
    unit: "km",
    problem: :not_in_table,
  }
}

test "a text that's refused comes with its error" {
  expect lab_changing(define("L", "1", "xyz")) fails DefinitionError {
    unit: "L",
    problem: :bad_text(ParseError { at: 0, problem: :symbol(:unknown("xyz")) }),
  }
}

test "a number has to be well formed and positive" {
  expect lab_changing(define("min", each("0", "-60"), "s")) fails DefinitionError {
    unit: "min",
    problem: :not_positive,
  }

  expect lab_changing(
    define("min", each("1,5", "6 0", "1e", "NaN", ""), "s")
  ) fails DefinitionError { unit: "min", problem: :bad_number(:malformed) }
  expect lab_changing(define("min", "1/0", "s")) fails DefinitionError {
    unit: "min",
    problem: :bad_number(:division_by_zero),
  }

  expect lab_changing(define("min", "1e999999999", "s")) fails DefinitionError {
    unit: "min",
    problem: :bad_number(:too_large),
  }
}

test "a definition is too large if its number times its prefixes is" {
  expect lab_with([
    each(define("x", "1", "km^999999999"), define("x", "1e19728", "km")),
  ]) fails DefinitionError { unit: "x", problem: :too_large }
}

test "a definition is too large if the offset that it comes to is" {
  expect refusal([define("x", "1e-19000", "y"), define("y", "1", "K", "1e19000")])
    == "the unit x needs a number that's too large to hold exactly"
}

test "an offset has to be well formed" {
  expect lab_with([define("x", "1", "K", each("", "1,5"))]) fails DefinitionError {
    unit: "x",
    problem: :bad_offset(:malformed),
  }
}

test "the first fault is named, but resting on itself comes after the others" {
  expect refusal([define("g", "1", "g"), define("h", "0", "xyz"), define("yd", "3", "ft")])
    == "the unit h has a number that isn't positive"
}

test "a refusal's message names the unit and the reason" {
  hour = define("h", "60", "min")
  expect refusal([define("yd", "3", "ft")]) == "the unit yd is defined, but isn't in the table"
  expect refusal([hour, hour]) == "the unit h is defined twice"
  expect refusal([define("h", "1/0", "s")])
    == "the unit h has a bad number: the number divides by zero"
  expect refusal([define("h", "1", "s/")])
    == "the unit h has a text that's refused at byte 2: expected a unit"
  expect refusal([define("°C", "1", "K", "273,15")])
    == `the unit "°C" has a bad offset: expected a number, such as 60, -2.54, 1.6e-19 or 5/9`
  expect refusal([define("h", "1", "h")]) == "the unit h rests on itself"
}
