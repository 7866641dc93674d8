fn listed_points(symbol: Str) -> Text? { code_points(symbol).map(points => "{points}") }

test listed_points {
  ""                                   => none
  "k\u{0}g\u{7f}"                      => none
  "\u{80}"                             => "U+0080"
  "\u{200b}\u{b5}\u{200b}\u{b5}\u{e9}" => "U+200B, U+00B5, U+00E9"
  "\u{1d465}m\u{10ffff}"               => "U+1D465, U+10FFFF"
}
