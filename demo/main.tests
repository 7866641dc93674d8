import system { FakeEnv, FakeLog, FakeStdout }

fn output(arguments: List<Text>) -> Text {
  var stdout = FakeStdout.new()
  code = with Console = edit stdout, Log = FakeLog.new(), Env = FakeEnv { arguments } { main() }
  expect code == 0
  stdout.out.utf8_lossy()
}

test "the demo reads its samples" {
  expect output([]).lines() == [
    "kg·m/s² = 10³ g·m·s⁻²",
    "mL/min = 10⁻³ L·min⁻¹",
    "kW h = 10³ W·h",
    "J/(mol K) = J·K⁻¹·mol⁻¹",
    "km² = 10⁶ m²",
    "KiB/ms = 2¹³·5³ B·s⁻¹",
    `J/mol K is refused at byte 2: this could mean "(J/mol) K" or "J/(mol K)"`,
    "Kg is refused at byte 0: the symbol Kg is neither a unit nor a prefix that a unit accepts",
    "collision: min is the whole unit: min or m+in",
  ]
}

test "the demo reads the labels that it's given" {
  expect output(["\u{b5}g/L", "\u{3bc}g/L"]).lines()[..2]
    == ["\u{b5}g/L = 10⁻⁶ L⁻¹·g", "\u{3bc}g/L = 10⁻⁶ L⁻¹·g"]
}
