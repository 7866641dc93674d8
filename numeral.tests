fn answer(text: Str) -> Text {
  number = parse_number(text) catch e { return e.name }
  "{number}"
}

test answer {
  "60"              => "60"
  ".5"              => "1/2"
  "5."              => "5"
  "2.54"            => "127/50"
  "1.6e-19"         => "1/6250000000000000000"
  "1E+3"            => "1000"
  "5/9"             => "5/9"
  "-0.50/1.5e1"     => "-1/30"
  "+007.0"          => "7"
  "-0"              => "0"
  "1/0"             => "division_by_zero"
  "0/0.0e5"         => "division_by_zero"
  "1e999999999"     => "too_large"
  "1e-999999999"    => "too_large"
  "1/1e999999999"   => "too_large"
  "0e999999999"     => "0"
  "1e99999/2e99999" => "1/2"
}

test "anything else is malformed" {
  text = each(
    "",
    "12 ",
    " 12",
    "6 0",
    "1,5",
    "1_000",
    "n/a",
    "NaN",
    "inf",
    "0x10",
    "1e",
    "e5",
    ".",
    "1e1.5",
    "1e1E1",
    "--1",
    "-+1",
    "5/-9",
    "5/+9",
    "1/2/3",
    "1/",
    "\u{2212}1",
    "\u{ff11}",
    "1²",
    "1\n",
  )

  expect parse_number(text) fails :malformed
}

test "a power of ten has 64 bits" {
  expect answer("10e9223372036854775807/.1e9223372036854775807") == "100"
  expect answer("1e9223372036854775807/1e-9223372036854775808") == "too_large"
  expect answer("0e9223372036854775808") == "too_large"
}

test "a number is refused just when a side passes 65,536 bits in lowest terms" {
  limit = Nat.from_u64(1).shl(65_536)
  largest = limit.to_integer().sub_int(1)
  expect answer("-{largest}") == "-{largest}" and answer("1/{largest}") == "1/{largest}"
  expect answer("{limit}") == "too_large" and answer("1/{limit}") == "too_large"
  expect answer("{limit}/2") == "{limit.shr(1)}"
  expect answer("{Nat.from_u64(5).pow(65_535)}e-65535") == "1/{limit.shr(1)}"
}

test "a decimal has at most 65,536 digits, apart from the zeros at its ends" {
  padding = "0".repeat(100_000)
  expect answer("{padding}2.5{padding}e{padding}1") == "25"
  expect answer("{"2".repeat(65_536)}/{"1".repeat(65_536)}") == "2"
  expect answer("{"2".repeat(65_537)}/{"1".repeat(65_537)}") == "too_large"
}

test "a decimal's float is the one that its text is read as" (digits: u64, exponent: i8) {
  text = "{each("", "-", ".", "-0.00")}{digits}e{Int(exponent) * 3}"
  expect parse_number(text).to_float() == text.to_float()
}

// A slow reader that takes one character at a time, for texts of a few characters.
type Reader { text: Text, at: Size = 0 }

fn Reader.skip(edit self, choices: Str) -> Bool {
  is_next = @text.get(@at) is some(c) and choices.bytes.has(c)
  if is_next { @at += 1 }
  is_next
}

// Returns the digits' value, and how many there were.
fn Reader.digits(edit self) -> (Int, Int) {
  var value = 0, count = 0
  while @skip("0123456789") {
    value = value * 10 + Int(@text[@at - 1] - '0')
    count += 1
  }

  (value, count)
}

fn Reader.sign(edit self) -> Int {
  if @skip("+") or not @skip("-") { 1 } else { -1 }
}

fn Reader.decimal(edit self) -> Number? {
  (whole, whole_count) = @digits()
  (part, places) = if @skip(".") { @digits() } else { (0, 0) }
  if whole_count + places == 0 { return none }

  var exponent = -places
  if @skip("eE") {
    sign = @sign()
    (written, count) = @digits()
    if count == 0 { return none }
    exponent += sign * written
  }

  Number.whole(whole * Int(10).pow(places) + part).times(Number.whole(10).power(exponent))
}

fn slow_answer(text: Str) -> Text {
  var reader = Reader { text }
  sign = reader.sign()
  top = reader.decimal() else return "malformed"
  bottom =
    (if reader.skip("/") { reader.decimal() } else { Number.whole(1) }) else return "malformed"
  if reader.at < text.size { return "malformed" }
  if bottom.is_zero() { return "division_by_zero" }
  "{Number.whole(sign).times(top).times(bottom.power(-1))}"
}

test "every text of up to six characters is read as the slow reader reads it" {
  var texts: List<Text> = [""]
  for _ in 0..6 {
    texts = texts.flat_map(text => "02.eE+-/".char_list().map(c => "{text}{c}"))
    for text in texts { expect (text, answer(text)) == (text, slow_answer(text)) }
  }
}
