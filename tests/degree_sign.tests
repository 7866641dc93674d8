// Refuses a superscript zero that may have been typed for a degree sign.

import unitsym { ParseError }
import ./helpers { outcome, parsed }

const is_a_zero = "⁰ is a zero and not a degree sign, and a symbol can't touch it"

test "a symbol can't touch a superscript that ends in a zero" {
  (text, at) = each(
    ("kJ/(kg⁰K)", 9),
    ("W/(m²⁰C)", 9),
    ("W/m⁰C", 6),
    ("m¹⁰s", 6),
    ("(kg)⁰K", 7),
    ("m⁰°C", 4),
    ("m⁻⁰s", 7),
  )
  expect parsed(text) fails ParseError { at, problem: :symbol_touches_zero }
  expect outcome(text) == "at byte {at}: {is_a_zero}"
}

test outcome {
  "m¹⁰ s"      => "m¹⁰·s"
  "m¹⁰·s"      => "m¹⁰·s"
  "m^10s"      => "m¹⁰·s"
  "m⁰¹s"       => "m·s"
  "m⁰"         => "1"
  "m⁰ K"       => "K"
  "kJ/(kg⁰ K)" => "10³ J·K⁻¹"
  "W/(m²K)"    => "K⁻¹·W·m⁻²"
  "W/(m²°C)"   => "W·m⁻²·°C⁻¹"
  "m⁰1"        => "at byte 4: expected a space, · or /"
  "m⁰(s)"      => "at byte 4: expected a space, · or /"
  "⁰C"         => "at byte 0: expected a unit"
}
