// Why the grammar never passes over an unclear slash, or a `⁰` that touches a letter.

part of text_laws

// Whether there's a slash here whose divisor isn't the last of its group.
spec fn is_unclear_slash(text: [u8], slash: Int) -> Bool {
  0 <= slash < text.size
    and text[slash] == '/'
    and base_end(text, after_spaces(text, slash + 1)) is some(end)
    and exponent_at(text, end) is some(exponent)
    and join_at(text, exponent.end, exponent.end > end) is some(join)
    and not join.is_last
}

proof fn char_stops_at(text: [u8], at: Int, stop: Int) {
  require char_at(text, stop) is not none, at < stop
  claim after_char(text, at) <= stop
}

proof fn run_stops_at(text: [u8], at: Int, kind: Kind, stop: Int) {
  require char_at(text, stop) is some(c) and kind_of(c) != kind, at <= stop
  decreases text.size - at
  claim after_all(text, at, kind) <= stop

  if is_at(text, at, kind) { run_stops_at(text, after_char(text, at), kind, stop) }
}

// No exponent has a slash or a letter in it.
spec fn ends_exponent(text: [u8], stop: Int) -> Bool {
  0 <= stop < text.size and (text[stop] == '/' or text[stop].is_letter())
}

proof fn digits_stop_at(text: [u8], at: Int, is_raised: Bool, so_far: Int, stop: Int) {
  require ends_exponent(text, stop), at <= stop
  decreases text.size - at
  claim digits_at(text, at, is_raised, so_far).end <= stop

  if char_at(text, at) is some(c) and digit_value(c, is_raised) is some(digit) {
    digits_stop_at(text, after_char(text, at), is_raised, so_far * 10 + digit, stop)
  }
}

proof fn number_stops_at(text: [u8], at: Int, is_raised: Bool, stop: Int) {
  require ends_exponent(text, stop), at <= stop
  claim if number_at(text, at, is_raised) is some(number) { number.end <= stop }

  digits_stop_at(text, at, is_raised, 0, stop)
}

proof fn exponent_stops_at(text: [u8], at: Int, stop: Int) {
  require ends_exponent(text, stop), at <= stop
  claim if exponent_at(text, at) is some(exponent) { exponent.end <= stop }

  number_stops_at(text, at, true, stop)
}

proof fn join_stops_at_slash(text: [u8], end: Int, has_exponent: Bool, slash: Int) {
  require 0 <= slash < text.size, text[slash] == '/', end <= slash
  claim if join_at(text, end, has_exponent) is some(join) {
    join.next <= slash
      or (join.is_slash and not join.is_last and join.next == after_spaces(text, slash + 1))
  }

  at = after_spaces(text, end)
  run_stops_at(text, end, :space, slash)
  if at < slash { run_stops_at(text, after_char(text, at), :space, slash) }
}

// The grammar passes over no slash without reading it as one.
proof fn slash_is_found(text: [u8], at: Int, is_divisor: Bool, outer: Int, slash: Int) {
  require is_unclear_slash(text, slash),
    product_end(text, at) is some(limit) and at <= slash < limit
  decreases text.size - at
  claim any part in parts_from(text, at, is_divisor, outer) { part.is_unclear }

  if base_end(text, at) is some(end)
      and exponent_at(text, end) is some(written)
      and join_at(text, written.end, written.end > end) is some(join) {
    run_stops_at(text, at, :symbol, slash)
    if slash < end {
      run_stops_at(text, after_char(text, at), :space, slash)
      if product_end(text, inside(text, at)) is some(close) and close < slash {
        char_stops_at(text, close, slash)
      }

      own = if is_divisor { -written.value } else { written.value }
      slash_is_found(text, inside(text, at), false, own * outer, slash)
    } else {
      exponent_stops_at(text, end, slash)
      join_stops_at_slash(text, written.end, written.end > end, slash)
      if join.next <= slash {
        slash_is_found(text, join.next, join.is_slash, outer, slash)
      } else {
        prove parts_from(text, join.next, true, outer).first() is some(divisor)
          and divisor.is_unclear
      }
    }
  }
}

// Whether there's a `⁰` here, with a letter straight after it.
spec fn is_false_degree(text: [u8], zero: Int) -> Bool {
  0 <= zero < text.size - 3 and text[zero..zero + 3] == "⁰" and text[zero + 3].is_letter()
}

proof fn join_stops_at_zero(text: [u8], end: Int, has_exponent: Bool, zero: Int) {
  require is_false_degree(text, zero), end <= zero + 3
  claim if join_at(text, end, has_exponent) is some(join) { join.next <= zero }

  if end <= zero {
    at = after_spaces(text, end)
    run_stops_at(text, end, :space, zero)
    if at < zero { run_stops_at(text, after_char(text, at), :space, zero) }
  }
}

// No product gets past such a `⁰`.
proof fn product_stops_at_zero(text: [u8], at: Int, zero: Int) {
  require is_false_degree(text, zero), at <= zero
  decreases text.size - at
  claim if product_end(text, at) is some(limit) { limit <= zero }

  if base_end(text, at) is some(end)
      and exponent_at(text, end) is some(written)
      and join_at(text, written.end, written.end > end) is some(join) {
    run_stops_at(text, at, :symbol, zero)
    if is_at(text, at, :open) {
      run_stops_at(text, after_char(text, at), :space, zero)
      product_stops_at_zero(text, inside(text, at), zero)
    }

    // An exponent may take in the `⁰`, but then the letter touches it, and there's no join.
    prove end <= zero
    exponent_stops_at(text, end, zero + 3)
    join_stops_at_zero(text, written.end, written.end > end, zero)
    if not join.is_last { product_stops_at_zero(text, join.next, zero) }
  }
}
