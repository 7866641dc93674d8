// Checks which fault of syntax is named, and where. Whether a text has one at all is proved, so
// these tests ask the package that about other texts, to find where this one goes wrong.

import unitsym { ParseError, Problem, Table }

fn syntax_fault(text: Str) -> ParseError? {
  table = Table.new([], []) catch _ { panic("an empty table is a good one") }
  _ = unitsym.terms(table, text) catch e {
    if e.problem is not (:symbol(_) | :ambiguous_division(_) | :exponent_too_large) { return e }
  }

  none
}

// The positions of the parentheses that are still open.
fn open_parentheses(text: Str) -> List<Size> {
  var open = List<Size>()
  for at, byte in text.bytes {
    if byte == '(' { open.push(at) }
    if byte == ')' { _ = open.pop() }
  }

  open
}

fn needs_only_closing(text: Str) -> Bool {
  syntax_fault(text + ")".repeat(open_parentheses(text).size)) is none
}

fn can_be_finished(start: Str) -> Bool {
  ["", "m", "1", "¹"].any(ending => needs_only_closing(start + ending))
}

// The fault is at the first character that no ending could put right, or else at the text's end.
// If all that's missing there is parentheses, it's at the innermost open one.
fn expected_fault(text: Str) -> ParseError {
  var good = ""
  for c in text.chars {
    if not can_be_finished("{good}{c}") {
      return ParseError { at: good.size, problem: lack(good, c) }
    }

    good.push_char(c)
  }

  if needs_only_closing(text) and open_parentheses(text).last() is some(at) {
    return ParseError { at, problem: :unmatched_parenthesis }
  }

  ParseError { at: text.size, problem: lack(text, none) }
}

// Whether the innermost open parenthesis is an exponent's, and not a group's.
fn is_in_exponent(good: Str) -> Bool {
  open = open_parentheses(good).last() else return false
  good.first_bytes(open).ends_with("^") or good.first_bytes(open).ends_with("**")
}

fn lack(good: Str, next: Char?) -> Problem {
  if not needs_only_closing(good) {
    return if needs_only_closing(good + "m") { :expected_unit } else { :expected_digits }
  }

  if is_in_exponent(good) { return :expected_digits }
  if next == ')' { return :unmatched_parenthesis }
  if good.ends_with("⁰") and next is some('Ω' | '-') { return :symbol_touches_zero }
  if good.ends_with(" ") { :expected_unit } else { :expected_operator }
}

fn try_every_ending(start: Str, length: Int) {
  if syntax_fault(start) is some(fault) { expect (start, fault) == (start, expected_fault(start)) }
  if length == 0 { return }
  for c in "Ω1²⁰⁻^*- ·/()".chars { try_every_ending("{start}{c}", length - 1) }
}

test "a fault of syntax is named where the text first goes wrong" {
  set_time_limit(120s)
  try_every_ending(each("", "(µΩ)·(𝑥", "(Ω**("), 4)
}
