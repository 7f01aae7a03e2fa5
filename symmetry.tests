test "a row has a coloring for every choice at every position" {
  expect row(5).big_count(3) == nat(243)
  expect "{row(100).big_count(2)}" == "1267650600228229401496703205376"
}

test "rings give the known numbers of necklaces" {
  necklaces = [1, 2, 3, 4, 6, 8, 14, 20, 36, 60, 108, 188, 352, 632, 1182, 2192, 4116]
  for size, known in necklaces { expect ring(size).big_count(2) == nat(known) }
}

test "with no colors, only an empty structure can be colored" {
  expect ring(3).big_count(0) == nat(0)
  expect ring(0).big_count(0) == nat(1)
}

test "a ring has one rotation for each position" {
  size = each(1, 97, 360, 1_000_000_007, 963_761_198_400, 1 << 56)
  expect ring(size).denominator == nat(size)
}
