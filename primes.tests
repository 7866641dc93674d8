test prime_factors {
  2             => [2]
  49            => [7, 7]
  60            => [2, 2, 3, 5]
  4_293_001_441 => [65_521, 65_521]
  4_294_967_291 => [4_294_967_291]
  4_294_967_295 => [3, 5, 17, 257, 65_537]
}
