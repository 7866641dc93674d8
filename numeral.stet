// Reads the text of a number, such as `2.54`, `1.6e-19` or `-5/9`.

import big { Integer, Nat }
import ./number { Number, default_max_bits }

pub type NumberError = malformed | division_by_zero | too_large

NumberError is Shown {
  fn text(self) -> LogLine {
    match self {
      :malformed => "expected a number, such as 60, -2.54, 1.6e-19 or 5/9"
      :division_by_zero => "the number divides by zero"
      :too_large => "the number is too large to hold exactly"
    }
  }
}

// No decimal with more significant digits than this has few enough bits, even in lowest terms.
const max_digits = default_max_bits

const zeros = ascii_set("0")

// `digits` times ten to the power `exponent`. The digits have no zero at either end, so 0 has none.
data Decimal { digits: Text, exponent: i128 }

// Reads a decimal, or one decimal over another, with perhaps a sign in front.
pub fn parse_number(text: Str) -> Number fails NumberError {
  (top_text, bottom_text) = without_sign(text).cut('/')
  top = read_decimal(top_text)
  bottom = read_decimal(bottom_text else "1")
  if bottom.digits.is_empty() { fail :division_by_zero }
  if top.digits.is_empty() { return Number.whole(0) }

  // Past this, the other side doesn't have enough digits to bring the number back within the limit.
  shift = top.exponent - bottom.exponent
  if not (-2 * max_digits <= shift <= 2 * max_digits) { fail :too_large }

  numerator = shifted(top.digits, Size(max(shift, 0)))
  denominator = shifted(bottom.digits, Size(max(-shift, 0)))
  signed = Integer.from_sign_and_magnitude(text.starts_with("-"), numerator)
  Number.reduced(signed, denominator).bounded() catch _ { fail :too_large }
}

fn read_decimal(text: Str) -> Decimal fails NumberError {
  (mantissa, power) = text.cut(if text.has('E') { 'E' } else { 'e' })
  (whole, after_point) = mantissa.cut('.')
  places = after_point else ""
  digits = whole + places
  exponent_text = power else "0"
  if not (are_digits(digits) and are_digits(without_sign(exponent_text))) { fail :malformed }

  exponent = exponent_text.to_int() else fail :too_large
  end = digits.bytes.find_last_where(digit => digit != '0').map(last => last + 1) else 0
  Decimal { digits: digits.trim_chars(zeros), exponent: i128(exponent) + whole.size - end }
}

fn without_sign(text: Str) -> Str { text.strip_prefix("-") else text.trim_prefix("+") }

fn are_digits(text: Str) -> Bool { not text.is_empty() and text.bytes.all(c => c.is_digit()) }

fn shifted(digits: Str, places: Size) -> Nat fails NumberError {
  value = Nat.parse_decimal(digits, max_digits) else fail :too_large
  value.mul(Nat.from_u64(10).pow(places))
}
