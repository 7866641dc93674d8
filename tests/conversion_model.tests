// Compares conversions with a slow model of the rules, on random definitions and labels. The model
// follows one value down to the base units by recursion, and never reduces a fraction.

import big { Integer }
import random { Rng }
import unitsym { Converter, Definition, DefinitionError, Number, Table }
import ./helpers { table_of }
import ./lab { define }

data Ratio { top: Integer, bottom: Integer }

// Reads a whole number, or one over another.
fn ratio(text: Str) -> Ratio {
  (top, bottom) = text.cut('/')
  Ratio {
    top: Integer.parse_decimal(top) else panic("it's a whole number"),
    bottom: Integer.parse_decimal(bottom else "1") else panic("it's a whole number"),
  }
}

fn Ratio.times(self, other: Ratio) -> Ratio {
  Ratio { top: @top.mul(other.top), bottom: @bottom.mul(other.bottom) }
}

fn Ratio.plus(self, other: Ratio) -> Ratio {
  Ratio {
    top: @top.mul(other.bottom).add(other.top.mul(@bottom)),
    bottom: @bottom.mul(other.bottom),
  }
}

fn Ratio.equals(self, other: Ratio) -> Bool { @top.mul(other.bottom) == other.top.mul(@bottom) }

data Model { table: Table, definitions: List<Definition> }

fn Model.definition_of(self, unit: Str) -> Definition? {
  @definitions.first_where(definition => definition.unit == unit)
}

// Whether `unit` is reached from `text` through at most `depth` definitions.
fn Model.reaches(self, text: Str, unit: Str, depth: Int) -> Bool {
  for power in unitsym.parse(@table, text).units.list {
    if power.base == unit { return true }
    if depth > 0
        and @definition_of(power.base) is some(next)
        and @reaches(next.text, unit, depth - 1) {
      return true
    }
  }

  false
}

fn Model.base_exponent(self, label: Str, base: Str) -> Int {
  var total = 0
  for power in unitsym.parse(@table, label).units.list {
    if @definition_of(power.base) is some(definition) {
      total += power.exponent * @base_exponent(definition.text, base)
    } else if power.base == base {
      total += power.exponent
    }
  }

  total
}

// What `value` of the label is in base units. In a step, no offset counts.
fn Model.in_base_units(self, value: Ratio, label: Str, is_step: Bool = false) -> Ratio {
  product = unitsym.parse(@table, label)
  is_one_symbol = unitsym.terms(@table, label).size == 1
  var total = value.times(ratio("{product.factor.fraction()}"))
  for power in product.units.list {
    definition = @definition_of(power.base) else continue
    number = ratio(definition.number)
    if not is_step and is_one_symbol and power.exponent == 1 {
      return @in_base_units(total.plus(ratio(definition.offset)).times(number), definition.text)
    }

    size = @in_base_units(number, definition.text, is_step: true)
    step = if power.exponent > 0 { size } else { Ratio { top: size.bottom, bottom: size.top } }
    for _ in 0..power.exponent.abs() { total = total.times(step) }
  }

  total
}

const bases: List<Text> = ["K", "s"]
const symbols: List<Text> = ["K", "s", "A", "B", "C", "D", "E"]

fn pick(edit rng: Rng, choices: [Text]) -> Text { choices[rng.below(choices.size)] }

fn random_label(edit rng: Rng, units: [Text]) -> Text {
  var terms = List<Text>()
  for _ in 0..[0, 1, 1, 1, 1, 2, 2, 3][rng.below(8)] {
    prefix = pick(edit rng, ["", "", "k", "c"])
    terms.push(prefix + pick(edit rng, units) + pick(edit rng, ["", "", "", "⁻¹", "²"]))
  }

  // These add symbols, and leave the product's units as they were.
  if rng.below(4) == 0 {
    terms.push(pick(edit rng, ["(_/_)", "(_/k_)", "_⁰"]).replace("_", pick(edit rng, units)))
  }

  if terms.is_empty() { "1" } else { terms.join(" ") }
}

fn random_number(edit rng: Rng) -> Text { "{1 + rng.below(30)}/{1 + rng.below(12)}" }

// A definition uses just the symbols before its own, unless there may be cycles.
fn random_model(edit rng: Rng, may_have_cycles: Bool) -> Model {
  var definitions = List<Definition>()
  for index in bases.size..symbols.size {
    text = random_label(edit rng, if may_have_cycles { symbols[..] } else { symbols[..index] })
    offset = if rng.below(3) == 0 {
      "0"
    } else {
      pick(edit rng, ["", "-"]) + random_number(edit rng)
    }

    definitions.push(define(symbols[index], random_number(edit rng), text, offset))
  }

  rng.shuffle(edit definitions)
  Model { table: table_of(symbols, prefixes: ["M", "k", "d", "c", "m"]), definitions }
}

fn is_in_lowest_terms(number: Number) -> Bool {
  number.numerator.magnitude.gcd(number.denominator).to_u64() == 1
}

test "labels convert just when the model's base units agree, and to the same amount" (seed: Int) {
  var rng = random.new(seed)
  model = random_model(edit rng, may_have_cycles: false)
  converter = Converter.new(model.table, model.definitions)
  labels = symbols + List.filled_by(5, _ => random_label(edit rng, symbols))
  for from in labels {
    for to in labels {
      if bases.any(base => model.base_exponent(from, base) != model.base_exponent(to, base)) {
        expect converter.conversion(from, to) fails :different_base_units(a, b)
          and symbols.all(base => a.exponent_of(base) == model.base_exponent(from, base))
          and symbols.all(base => b.exponent_of(base) == model.base_exponent(to, base))
        continue
      }

      conversion = converter.conversion(from, to)
      expect is_in_lowest_terms(conversion.scale) and is_in_lowest_terms(conversion.offset)
      for cell in ["0", "-7/3"] {
        converted = conversion.apply(cell)
        expect is_in_lowest_terms(converted)
        expect model.in_base_units(ratio("{converted}"), to)
          .equals(model.in_base_units(ratio(cell), from))
      }
    }
  }
}

test "a value comes back as it was, and a third label changes nothing" (seed: Int) {
  var rng = random.new(seed)
  model = random_model(edit rng, may_have_cycles: false)
  converter = Converter.new(model.table, model.definitions)
  labels = symbols + List.filled_by(5, _ => random_label(edit rng, symbols))
  for _, alike in labels.group_by(label => bases.map(base => model.base_exponent(label, base))) {
    from = pick(edit rng, alike)
    for via in alike {
      halfway = "{converter.conversion(from, via).apply("-7/3")}"
      expect "{converter.conversion(via, from).apply(halfway)}" == "-7/3"
      to = pick(edit rng, alike)
      expect converter.conversion(via, to).apply(halfway)
        == converter.conversion(from, to).apply("-7/3")
    }
  }
}

test "definitions are refused just when one rests on itself, and such a one is named" (seed: Int) {
  var rng = random.new(seed)
  model = random_model(edit rng, may_have_cycles: true)
  var circular = List<Text>()
  for each in model.definitions {
    if model.reaches(each.text, each.unit, symbols.size) { circular.push(each.unit) }
  }

  if circular.is_empty() {
    expect Converter.new(model.table, model.definitions) succeeds
  } else {
    expect Converter.new(model.table, model.definitions) fails DefinitionError {
      unit,
      problem: :rests_on_itself,
    } and circular.has(unit)
  }
}
