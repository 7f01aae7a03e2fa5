// Counts in a number of named colors, on structures whose polynomials are too large to write out.

import big { Nat }
import symmetry { CountOverflow, flippable_ring, ring, row, unordered }
import ./helpers/remainders { outline }
import ./helpers/structures { rings_from, teams }

test "teams of teams are counted in any number of colors" {
  league = teams(10, 10)
  expect league.count(2) == 184_756 and league.count(3) == 828_931_106_355
  expect league.count(4) == 1_178_924_607_035_010_836
  expect league.count(5) fails CountOverflow {}
  expect "{league.big_count(5)}" == "291098519807782284023426"
  expect teams(20, 11).count(2) == 84_672_315
  expect unordered(100).count(3) == 5151
}

test "leagues of teams are counted however they're bracketed" {
  expect unordered(4).of(teams(5, 5)).count(2) == 172_061_505
  expect teams(4, 5).of(unordered(5)).count(2) == 172_061_505
}

test "large structures are added and placed side by side" {
  either = teams(10, 10).beside(ring(4)).plus(unordered(100))
  expect either.positions == 104 and either.count(2) == 1_108_637
}

test "a long ring of bracelets is counted, or refused" {
  necklace = ring(360).of(flippable_ring(6))
  expect necklace.count(2) fails CountOverflow {}
  expect outline(necklace.big_count(2)) == "399 290605834703 374886833"
}

test "thousands of rings are added one at a time" { expect rings_from(1, 2000).count(1) == 2000 }

test "a huge group is counted or refused at once" {
  expect unordered(1 << 56).count(2) == (1 << 56) + 1
  expect unordered(1 << 56).count(3) fails CountOverflow {}
  expect unordered(1 << 56).count(Int.max_value()) fails CountOverflow {}
  expect unordered(1).count(Int.max_value()) == Int.max_value()
  expect unordered(33).count(34) == 7_219_428_434_016_265_740
  expect teams(1 << 28, 1 << 28).count(2) fails CountOverflow {}
  expect teams(1 << 28, 1 << 28).count(1) == 1 and teams(1 << 28, 1 << 28).count(0) == 0
}

test "a count that fits is given, though a part's count doesn't" {
  expect row(0).of(ring(1 << 56)).count(2) == 1
  expect row(100).of(row(0).plus(row(0))).beside(row(1)).count(0) == 0
}

test "a chain of any length is counted" {
  var sum = row(1), product = row(1), holder = ring(4), held = ring(4)
  for _ in 0..50_000 {
    sum = sum.plus(row(1))
    product = row(1).beside(product)
    holder = holder.of(ring(1))
    held = ring(1).of(held)
  }

  expect sum.count(3) == 150_003 and product.big_count(2) == Nat.from_u64(2).pow(50_001)
  expect holder.count(2) == 6 and held.count(2) == 6
}
