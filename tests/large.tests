// Structures whose polynomials are too large to write out.

import big { Nat }
import random
import symmetry { CountOverflow, CycleIndex, flippable_ring, ring, row, unordered }
import ./helpers/overflow { expect_given_if_it_fits }
import ./helpers/remainders { outline, remainder }
import ./helpers/structures { rings_from, teams }
import ./helpers/substitution { random_recipe }

test "teams of teams are counted in any number of colors" {
  league = teams(10, 10)
  expect league.count(2) == 184_756 and league.count(3) == 828_931_106_355
  expect league.count(4) == 1_178_924_607_035_010_836
  expect league.count(5) fails CountOverflow {}
  expect "{league.big_count(5)}" == "291098519807782284023426"
  expect teams(20, 11).count(2) == 84_672_315
  expect unordered(100).count(3) == 5151
}

test "leagues of teams are counted however they're bracketed" {
  expect unordered(4).of(teams(5, 5)).count(2) == 172_061_505
  expect teams(4, 5).of(unordered(5)).count(2) == 172_061_505
}

test "large structures are added and placed side by side" {
  either = teams(10, 10).beside(ring(4)).plus(unordered(100))
  expect either.positions == 104 and either.count(2) == 1_108_637
}

test "a long ring of bracelets is counted, or refused" {
  necklace = ring(360).of(flippable_ring(6))
  expect necklace.count(2) fails CountOverflow {}
  expect outline(necklace.big_count(2)) == "399 290605834703 374886833"
}

test "thousands of rings are added one at a time" { expect rings_from(1, 2000).count(1) == 2000 }

test "a huge group is counted or refused at once" {
  expect unordered(1 << 56).count(2) == (1 << 56) + 1
  expect unordered(1 << 56).count(3) fails CountOverflow {}
  expect unordered(1 << 56).count(Int.max_value()) fails CountOverflow {}
  expect unordered(1).count(Int.max_value()) == Int.max_value()
  expect unordered(33).count(34) == 7_219_428_434_016_265_740
  expect teams(1 << 28, 1 << 28).count(2) fails CountOverflow {}
  expect teams(1 << 28, 1 << 28).count(1) == 1 and teams(1 << 28, 1 << 28).count(0) == 0
}

test "a count that fits is given, though a part's count doesn't" {
  expect row(0).of(ring(1 << 56)).count(2) == 1
  expect row(100).of(row(0).plus(row(0))).beside(row(1)).count(0) == 0
}

test "a chain of any length is counted" {
  var sum = row(1), product = row(1), holder = ring(4), held = ring(4)
  for _ in 0..50_000 {
    sum = sum.plus(row(1))
    product = row(1).beside(product)
    holder = holder.of(ring(1))
    held = ring(1).of(held)
  }

  expect sum.count(3) == 150_003 and product.big_count(2) == Nat.from_u64(2).pow(50_001)
  expect holder.count(2) == 6 and held.count(2) == 6
}

test "a part that's used many times is worked out once" {
  var earlier = teams(10, 10), later = teams(10, 10)
  for _ in 0..60 { (earlier, later) = (later, earlier.plus(later)) }
  expect later.count(2) == 184_756 * 4_052_739_537_881  // The 62nd Fibonacci number
}

test "teams of teams are counted for two or three amounts" {
  league = teams(10, 10)
  expect league.count_with([50, 50]) == 5448 and league.count_with([50, 49]) == 0
  expect league.count_with([50, 30, 20]) == 322_054_344
  expect teams(20, 11).count_with([110, 110]) == 1_371_535
  expect unordered(100).count_with([50, 30, 20]) == 1
  expect unordered(4).of(teams(5, 5)).count_with([50, 50]) == 7_053_869
  expect teams(4, 5).of(unordered(5)).count_with([50, 50]) == 7_053_869
}

test "two amounts are counted on thousands of small teams" {
  expect teams(2500, 2).count_with([2500, 2500]) == 1251
  expect teams(1500, 3).count_with([2250, 2250]) == 282_001
  expect teams(30_000, 3).count_with([89_996, 4]) == 4
}

test "amounts pick out the alternatives of their size from a large sum" {
  either = teams(10, 10).beside(ring(4)).plus(unordered(100))
  expect either.count_with([52, 52]) == 32_528 and either.count_with([50, 50]) == 1
  expect rings_from(1, 2000).count_with([3, 3]) == 4
}

test "three amounts are counted, or refused, on a large nested structure" {
  shelves = row(30).of(unordered(5))
  expect shelves.count_with([50, 50, 50]) fails CountOverflow {}
  expect "{shelves.big_count_with([50, 50, 50])}" == "12646424223611552727657168133555709748"

  necklace = ring(60).of(flippable_ring(6))
  expect outline(necklace.big_count_with([120, 120, 120])) == "114 196932072916 724316180"
}

test "any mix of up to 160 positions is counted for two or three amounts, as the model counts it" (
  seed: u64,
) {
  var rng = random.new(seed)
  recipe = random_recipe(edit rng, 160 - rng.below(100), 8)
  index = recipe.built()

  // The model is too slow for three amounts that are all large.
  total = max(index.positions - rng.below(2) * rng.below(20), 0)
  green = min(rng.below(4), total)
  red = rng.below(total - green + 1)
  var amounts = [red, green, total - red - green]
  rng.shuffle(edit amounts)

  count = index.big_count_with(amounts)
  expect remainder(count) == recipe.remainder_with(amounts)
  expect_given_if_it_fits(count, () => index.count_with(amounts))
}

test "a few copies of alternatives that are far apart in size are counted" {
  either = ring(60).plus(row(1))
  expect row(6).of(either).big_count_with([40, 41, 43])
    == row(2).of(ring(60)).beside(row(4)).big_count_with([40, 41, 43]).mul(Nat.from_u64(15))
}

test "teams that may have either of two sizes are counted" {
  // Only 25 teams of each size make up 275 players.
  league = unordered(50).of(unordered(5).plus(unordered(6)))
  expect league.big_count_with([135, 140])
    == teams(25, 5).beside(teams(25, 6)).big_count_with([135, 140])
}

test "a long sum inside a structure only works out the alternatives that can fill it" {
  amounts = [200, 200, 200]
  expect rings_from(1, 2000).beside(teams(2, 10)).big_count_with(amounts)
    == ring(580).beside(teams(2, 10)).big_count_with(amounts)
}

test "two long sums side by side count each pair of alternatives that fills them" {
  rings = rings_from(1, 600)
  var total = Nat.zero()
  for size in 1..600 {
    total = total.add(ring(size).beside(ring(600 - size)).big_count_with([100, 500]))
  }

  expect rings.beside(rings).big_count_with([100, 500]) == total
}

test "teams of teams are counted in families of colors" {
  league = teams(10, 10)
  expect league.count_families([2]) == 92_504
  expect league.count_families([4]) == 49_121_881_620_090_356
  expect league.count_families([5]) fails CountOverflow {}
  expect "{league.big_count_families([5])}" == "2425822044071187621086"
}

test "large structures are counted in families of ten colors in all" {
  expect outline(teams(20, 11).big_count_families([10])) == "80 362010305643 477571234"
  necklace = ring(60).of(flippable_ring(6))
  expect outline(necklace.big_count_families([5, 5])) == "291 154663350908 204905301"
}

test "teams of teams are counted for two or three amounts in families" {
  expect teams(10, 10).count_families_with([[50, 50]]) == 2850
  expect teams(10, 10).count_families_with([[40, 40], [20]]) == 285_125_673
  expect teams(20, 11).count_families_with([[110, 110]]) == 687_269
  expect unordered(3 << 50).count_families_with([List.filled(3, 1 << 50)]) == 1
}

test "two roles that may trade places are counted on teams of two sizes" {
  pair_or_triple = unordered(2).plus(unordered(3))
  league = unordered(1000).of(pair_or_triple)
  expect league.count_families_with([[10, 10], [2480]]) == 97_814
  expect league.count_with([10, 10, 2480]) == 193_758

  larger = unordered(2000).of(pair_or_triple)
  expect larger.count_families_with([[1, 1], [4998]]) == 5
  expect larger.count_families_with([[1], [1], [4998]]) == 6
}

test "three sides that have no names are counted on teams of two sizes" {
  league = unordered(300).of(unordered(1).plus(unordered(2)))
  expect league.count_families_with([[150, 150, 150]]) == 72_115_315
  expect league.count_with([150, 150, 150]) == 432_356_001
}

test "two sides that have no names are counted on thousands of pairs" {
  expect teams(2500, 2).count_families_with([[2500, 2500]]) == 1251
}

test "the counts for all divisions of a large structure add up to the count for its families" {
  index = each(teams(6, 8), teams(4, 9).beside(ring(6).plus(unordered(3))), ring(6).of(teams(2, 4)))
  var three = Nat.zero(), two_and_one = Nat.zero()
  for total in index.positions - 3..=index.positions {
    for red in 0..=total {
      for green in red..=total - red {
        blue = total - red - green
        two_and_one = two_and_one.add(index.big_count_families_with([[red, green], [blue]]))
        if blue >= green {
          three = three.add(index.big_count_families_with([[red, green, blue]]))
        }
      }
    }
  }

  expect three == index.big_count_families([3]) and two_and_one == index.big_count_families([2, 1])
}
