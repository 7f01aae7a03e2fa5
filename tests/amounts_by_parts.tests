// Amounts of named colors, on structures whose polynomials are too large to write out.

import big { Nat }
import random
import symmetry { CountOverflow, flippable_ring, ring, row, unordered }
import ./helpers/overflow { expect_given_if_it_fits }
import ./helpers/remainders { outline, remainder }
import ./helpers/structures { rings_from, teams }
import ./helpers/substitution { random_recipe }

test "teams of teams are counted for two or three amounts" {
  league = teams(10, 10)
  expect league.count_with([50, 50]) == 5448 and league.count_with([50, 49]) == 0
  expect league.count_with([50, 30, 20]) == 322_054_344
  expect teams(20, 11).count_with([110, 110]) == 1_371_535
  expect unordered(100).count_with([50, 30, 20]) == 1
  expect unordered(4).of(teams(5, 5)).count_with([50, 50]) == 7_053_869
  expect teams(4, 5).of(unordered(5)).count_with([50, 50]) == 7_053_869
}

test "amounts pick out the alternatives of their size from a large sum" {
  either = teams(10, 10).beside(ring(4)).plus(unordered(100))
  expect either.count_with([52, 52]) == 32_528 and either.count_with([50, 50]) == 1
  expect rings_from(1, 2000).count_with([3, 3]) == 4
}

test "three amounts are counted, or refused, on a large nested structure" {
  shelves = row(30).of(unordered(5))
  expect shelves.count_with([50, 50, 50]) fails CountOverflow {}
  expect "{shelves.big_count_with([50, 50, 50])}" == "12646424223611552727657168133555709748"

  necklace = ring(60).of(flippable_ring(6))
  expect outline(necklace.big_count_with([120, 120, 120])) == "114 196932072916 724316180"
}

test "any mix of up to 160 positions is counted for two or three amounts, as the model counts it" (
  seed: u64,
) {
  var rng = random.new(seed)
  recipe = random_recipe(edit rng, 160 - rng.below(100), 8)
  index = recipe.built()

  // The model is too slow for three amounts that are all large.
  total = max(index.positions - rng.below(2) * rng.below(20), 0)
  green = min(rng.below(4), total)
  red = rng.below(total - green + 1)
  var amounts = [red, green, total - red - green]
  rng.shuffle(edit amounts)

  count = index.big_count_with(amounts)
  expect remainder(count) == recipe.remainder_with(amounts)
  expect_given_if_it_fits(count, () => index.count_with(amounts))
}

test "a few copies of alternatives that are far apart in size are counted" {
  either = ring(60).plus(row(1))
  expect row(6).of(either).big_count_with([40, 41, 43])
    == row(2).of(ring(60)).beside(row(4)).big_count_with([40, 41, 43]).mul(Nat.from_u64(15))
}

test "teams that may have either of two sizes are counted" {
  // Only 25 teams of each size make up 275 players.
  league = unordered(50).of(unordered(5).plus(unordered(6)))
  expect league.big_count_with([135, 140])
    == teams(25, 5).beside(teams(25, 6)).big_count_with([135, 140])
}

test "a long sum inside a structure only works out the alternatives that can fill it" {
  amounts = [200, 200, 200]
  expect rings_from(1, 2000).beside(teams(2, 10)).big_count_with(amounts)
    == ring(580).beside(teams(2, 10)).big_count_with(amounts)
}

test "two long sums side by side count each pair of alternatives that fills them" {
  rings = rings_from(1, 600)
  var total = Nat.zero()
  for size in 1..600 {
    total = total.add(ring(size).beside(ring(600 - size)).big_count_with([100, 500]))
  }

  expect rings.beside(rings).big_count_with([100, 500]) == total
}
