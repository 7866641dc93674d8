// Refuses a slash whose reach isn't clear, as in `a/b c` and `a/b/c`.

import ./notation { is_symbol_char }
import ./problem { DivisionReadings, ParseError }
import ./scanner { Scanner }
import ./syntax { Operand, are_between_chars }

// From the start of a group's first operand to the end of its last.
data Span { start: Size, end: Size }

data Insertion { at: Size, text: Str }

// Fails at the first divisor that isn't the last operand of its group.
internal fn check_unambiguous(text: Str, operands: [Operand]) fails ParseError {
  proved require are_between_chars(text, operands)
  claim never panics
  claim fails == operands.any(operand => operand.is_divisor and not operand.is_last)
  claim if fails error {
    error.problem is :ambiguous_division(_)
      and operands.any(
        operand => operand.start == error.at and operand.is_divisor and not operand.is_last
      )
  }

  unclear = operands.filter(operand => operand.is_divisor and not operand.is_last)
  first = unclear.first() else return

  spans = group_spans(operands)
  var narrow = List<Insertion>(), wide = List<Insertion>()
  for divisor in unclear {
    span = spans[divisor.group]
    narrow.push(Insertion { at: span.start, text: "(" })
    narrow.push(Insertion {
      at: divisor.end,
      text: closing_before(between(text, divisor.end, text.size)),
    })

    wide.push(Insertion { at: divisor.start, text: "(" })
    wide.push(Insertion { at: span.end, text: ")" })
  }

  readings = DivisionReadings { narrow: inserted(text, narrow), wide: inserted(text, wide) }
  fail ParseError { at: first.start, problem: :ambiguous_division(readings) }
}

fn group_spans(operands: [Operand]) -> Map<Size?, Span> {
  claim every operand in operands { result.has(operand.group) }
  claim every _, span in result {
    operands.any(operand => operand.start == span.start)
      and operands.any(operand => operand.end == span.end)
  }

  var spans = Map<Size?, Span>()
  for operand in operands {
    edit span = spans.get_or_insert(operand.group, Span { start: operand.start, end: operand.end })
    span.end = operand.end
  }

  spans
}

// A symbol may touch an exponent, as in `W/m²K`, but it can't touch a parenthesis.
fn closing_before(rest: Str) -> Str {
  if Scanner.new(rest).peek() is some(next) and is_symbol_char(next) { ") " } else { ")" }
}

fn inserted(text: Str, insertions: [Insertion]) -> Text {
  proved require every insertion in insertions { text.is_boundary(insertion.at) }
  claim never panics

  var written = "", done: Size = 0
  for insertion in insertions.sorted_by(each => each.at) {
    written.add(between(text, done, insertion.at))
    written.add(insertion.text)
    done = insertion.at
  }

  written.add(between(text, done, text.size))
  written
}

fn between(text: Str, start: Size, end: Size) -> Str {
  proved require start <= end and text.is_boundary(start) and text.is_boundary(end)
  claim never panics

  text.slice(start, end) else panic("operands start and end between the characters of their text")
}
