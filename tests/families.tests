// Colors that may trade places.

import big { Nat }
import symmetry { CountOverflow, flippable_ring, ring, row, unordered }
import ./helpers/overflow { expect_given_if_it_fits }
import ./helpers/remainders { outline }
import ./helpers/structures { teams }

test "a ring is counted by the sizes of the families" {
  expect ring(6).count_families([2]) == 8 and ring(6).count_families([0, 2]) == 8
  expect ring(6).count_families([3]) == 26 and ring(6).count_families([2, 1]) == 68
  expect ring(6).count_families([1, 1, 1]) == 130 and ring(6).count_families([]) == 0
  expect row(0).count_families([]) == 1 and row(0).count_families([3]) == 1
}

test "a family's colors past the number of positions change nothing" {
  expect ring(6).count_families([each(6, 1_000_000_000, Int.max_value())]) == 43
  expect row(1).count_families([Int.max_value(), Int.max_value()]) == 2
}

test "a renaming applies to the whole structure at once, and keeps to one alternative" {
  expect ring(3).count_families([2]) == 2 and ring(3).beside(ring(3)).count_families([2]) == 8
  expect ring(3).plus(ring(3)).count_families([2]) == 4
  expect ring(4).plus(ring(6)).count_families([2]) == 12

  league = unordered(3).of(unordered(4))
  expect league.count_families([2]) == 19 and league.count_families([3]) == 129
}

test "a count in families is given if it fits, though the count with named colors doesn't" {
  expect row(63).count_families([2]) == 4_611_686_018_427_387_904
  expect row(64).count_families([2]) fails CountOverflow {}
  expect "{row(64).big_count_families([2])}" == "9223372036854775808"
}

test "with enough colors, a row counts the ways to part a set, and a group those of a number" {
  expect row(25).count_families([25]) == 4_638_590_332_229_999_353
  expect row(26).count_families([26]) fails CountOverflow {}
  expect unordered(20).count_families([20]) == 627
}

test "a huge group is counted at once" {
  expect unordered(1 << 56).count_families([2]) == (1 << 55) + 1

  // The ways to part n in at most three are (n + 3)^2 / 12, to the nearest whole number.
  n = each(5, 40, 1_000_000_000, 1_000_000_001, 1_000_000_002, 1_000_000_003)
  expect unordered(n).count_families([3]) == ((n + 3) * (n + 3) + 6) / 12
}

test "a group counts the ways to part its size, however far that is past the number of colors" {
  var ways = List.filled_by(400, size => Int(size == 0))
  for colors in 1..=7 {
    for size in colors..ways.size { ways[size] += ways[size - colors] }
    for size in 0..ways.size by 11 {
      expect unordered(size).count_families([colors]) == ways[size]
    }
  }
}

test "a count in families that's too large for memory is refused without being worked out" {
  sizes: List<Int> = each([2], [1, 1], [5, 5], [1_000_000_000], [1 << 56, 1 << 56])
  expect ring(1 << 56).count_families(sizes) fails CountOverflow {}
  expect unordered(1 << 28).of(unordered(1 << 28)).count_families(sizes) fails CountOverflow {}
  expect ring(1 << 56).count_families([0, 1]) == 1
}

test "a large family is refused without going through its renamings" {
  expect unordered(10).of(unordered(10)).count_families([1_000_000_000]) fails CountOverflow {}
  expect unordered(1 << 56).count_families([Int.max_value()]) fails CountOverflow {}
}

// Some counts are refused from an estimate, so this goes well past the point where that starts.
test "a count in families is refused exactly when it's too large" {
  sizes: List<Int> = each([2], [3, 1], [2, 2, 2], [18])
  for size in 0..75 by 3 {
    for index in [row(size), ring(size), unordered(size / 3).of(unordered(3))] {
      expect_given_if_it_fits(index.big_count_families(sizes), () => index.count_families(sizes))
    }
  }
}

test "a million colors that can't trade places are counted as named colors are" {
  expect ring(3).count_families(List.filled(1_000_000, 1)) == ring(3).count(1_000_000)
}

test "a bracelet is counted by the amounts in each family" {
  bracelet = flippable_ring(6)
  expect bracelet.count_families_with([[2, 2, 2]]) == 5
  expect bracelet.count_families_with([[2, 2], [2]]) == 8
  expect bracelet.count_families_with([[2], [2], [2]]) == 11
  expect bracelet.count_families_with([[], [0, 2, 0, 2], [0], [2]]) == 8

  divisions: List<List<Int>> = [[6, 0, 0], [5, 1, 0], [0, 2, 4], [4, 1, 1], [3, 3, 0], [1, 3, 2]]
  expect divisions.map(amounts => bracelet.count_families_with([amounts])) == [1, 1, 3, 3, 3, 6]
  expect bracelet.count_families([3]) == 22
}

test "amounts in families count only the alternatives that they fill" {
  expect flippable_ring(6).count_families_with([[3, 2]]) == 0
  expect ring(4).plus(ring(6)).count_families_with([[2, 2]]) == 2
  expect ring(6).count_families_with([]) == 0 and ring(0).count_families_with([[], [0, 0]]) == 1
  expect ring(6).count_families_with([[Int.max_value(), Int.max_value()], [4, 4]]) == 0
}

test "teams are split into sides that have no names" {
  league = unordered(3).of(unordered(4))
  expect league.count_families_with([[6, 6]]) == 4 and league.count_families_with([[4, 4, 4]]) == 9
}

test "guests are split into pairs" {
  pairs = List.filled(6, 2)
  expect row(12).count_families_with([pairs]) == 10_395
  expect ring(12).count_families_with([pairs]) == 902
  expect flippable_ring(12).count_families_with([pairs]) == 554
}

test "a large family with equal amounts is counted without going through its renamings" {
  var pairings = Nat.from_u64(1)
  for left in 1..200 by 2 { pairings = pairings.mul(Nat.from_u64(u64(left))) }
  expect row(200).big_count_families_with([List.filled(100, 2)]) == pairings
  expect flippable_ring(120).count_families_with([List.filled(120, 1)]) == 1
}

test "a count for amounts in families is given if it fits, though that in named colors doesn't" {
  expect row(45).count_families_with([[15, 15, 15]]) == 8_915_829_964_229_105_280
  expect row(45).count_families_with([[15], [15], [15]]) fails CountOverflow {}
  expect row(48).count_families_with([[16, 16, 16]]) fails CountOverflow {}
}

test "a count for amounts in families that plainly overflows is refused without being worked out" {
  amounts: List<List<Int>> =
    each([[600, 600, 600]], [[600, 600], [600]], [[600], [600], [600]], [List.filled(900, 2)])
  expect ring(20).of(ring(90)).count_families_with(amounts) fails CountOverflow {}
  expect ring(1 << 56).count_families_with([[1 << 55, 1 << 55]]) fails CountOverflow {}
  expect flippable_ring(1 << 56).count_families_with([[1, 1], [(1 << 56) - 2]]) == 1 << 55
}

test "a count for amounts in families is refused exactly when it's too large" {
  (colors, staying) = each((2, 0), (2, 5), (3, 0), (6, 1))
  for amount in 1..90 / colors {
    families: List<List<Int>> = [List.filled(colors, amount), [staying]]
    for index in [row(colors * amount + staying), flippable_ring(colors * amount + staying)] {
      expect_given_if_it_fits(
        index.big_count_families_with(families),
        () => index.count_families_with(families),
      )
    }
  }
}

test "teams of teams are counted in families of colors" {
  league = teams(10, 10)
  expect league.count_families([2]) == 92_504
  expect league.count_families([4]) == 49_121_881_620_090_356
  expect league.count_families([5]) fails CountOverflow {}
  expect "{league.big_count_families([5])}" == "2425822044071187621086"
}

test "large structures are counted in families of ten colors in all" {
  expect outline(teams(20, 11).big_count_families([10])) == "80 362010305643 477571234"
  necklace = ring(60).of(flippable_ring(6))
  expect outline(necklace.big_count_families([5, 5])) == "291 154663350908 204905301"
}

test "teams of teams are counted for two or three amounts in families" {
  expect teams(10, 10).count_families_with([[50, 50]]) == 2850
  expect teams(10, 10).count_families_with([[40, 40], [20]]) == 285_125_673
  expect teams(20, 11).count_families_with([[110, 110]]) == 687_269
  expect unordered(3 << 50).count_families_with([List.filled(3, 1 << 50)]) == 1
}

test "the counts for all divisions of a large structure add up to the count for its families" {
  index = each(teams(6, 8), teams(4, 9).beside(ring(6).plus(unordered(3))), ring(6).of(teams(2, 4)))
  var three = Nat.zero(), two_and_one = Nat.zero()
  for total in index.positions - 3..=index.positions {
    for red in 0..=total {
      for green in red..=total - red {
        blue = total - red - green
        two_and_one = two_and_one.add(index.big_count_families_with([[red, green], [blue]]))
        if blue >= green {
          three = three.add(index.big_count_families_with([[red, green, blue]]))
        }
      }
    }
  }

  expect three == index.big_count_families([3]) and two_and_one == index.big_count_families([2, 1])
}
