// Arrangements that use every color.

import symmetry { CountOverflow, CycleIndex, flippable_ring, ring, row, unordered }
import ./helpers/overflow { expect_given_if_it_fits }
import ./helpers/remainders { outline, remainder }
import ./helpers/structures { teams }

test "a bracelet uses each number of named colors" {
  expect List.filled_by(8, colors => flippable_ring(6).count_using_all(colors))
    == [0, 1, 11, 56, 136, 150, 60, 0]
}

test "with no positions, only no colors can all be used" {
  expect row(0).count_using_all(0) == 1 and row(0).count_using_all(1) == 0
  expect row(0).plus(ring(3)).count_using_all(0) == 1
}

test "parts side by side use the colors between them" {
  expect ring(3).count_using_all(2) == 2 and ring(3).count_using_all(4) == 0

  both = ring(3).beside(ring(3))
  expect both.count_using_all(2) == 14 and both.count_using_all(4) == 184
}

test "an alternative of a sum has to use every color itself" {
  either = ring(2).plus(ring(4))
  expect [2, 3, 5].map(colors => either.count_using_all(colors)) == [5, 9, 0]
  expect ring(3).plus(ring(3)).count_using_all(4) == 0
}

test "teams use the colors between them" {
  expect [2, 3, 12].map(colors => teams(3, 4).count_using_all(colors)) == [33, 578, 5775]
  expect teams(10, 10).count_using_all(2) == 184_754
  expect teams(10, 10).count_using_all(3) == 828_930_552_090
  expect outline(teams(20, 11).big_count_using_all(10)) == "87 131366147121 19773953"
}

test "more colors than positions count 0 at once, however large the structure is" {
  expect ring(1 << 56).count_using_all(each((1 << 56) + 1, Int.max_value())) == 0
  expect ring(1 << 56).big_count_using_all(Int.max_value()).is_zero()
}

test "a count that uses every color is given if it fits, though the unrestricted one doesn't" {
  expect row(63).count_using_all(2) == Int.max_value() - 1
  expect row(64).count_using_all(2) fails CountOverflow {}
  expect row(20).count_using_all(20) == 2_432_902_008_176_640_000
  expect row(21).count_using_all(21) fails CountOverflow {}
  expect unordered(200).count_using_all(199) == 199
}

test "a bracelet uses every color of every family" {
  bracelet = flippable_ring(6)
  expect List.filled_by(7, at => bracelet.count_families_using_all([at + 1]))
    == [1, 7, 14, 11, 3, 1, 0]

  all_sizes: List<List<Int>> = [[0, 3], [2, 1], [2, 2], [1, 1, 1], [4, 3]]
  expect all_sizes.map(sizes => bracelet.count_families_using_all(sizes)) == [14, 32, 44, 56, 0]
}

test "with no positions, only families of no colors can all be used" {
  expect row(0).count_families_using_all([]) == 1 and row(0).count_families_using_all([0]) == 1
  expect row(0).count_families_using_all([1]) == 0
}

test "a family is used by parts side by side, or by one alternative" {
  expect ring(3).beside(ring(3)).count_families_using_all([4]) == 9
  expect ring(2).plus(ring(4)).count_families_using_all([2]) == 4
}

test "teams and rings of bracelets use every color of their families" {
  all_sizes: List<List<Int>> = [[2], [3], [2, 1], [12]]
  expect all_sizes.map(sizes => teams(3, 4).count_families_using_all(sizes)) == [18, 110, 301, 1]

  league = teams(10, 10)
  expect league.count_families_using_all([4]) == 49_121_743_463_896_474
  expect league.count_families_using_all([5]) fails CountOverflow {}
  expect "{league.big_count_families_using_all([5])}" == "2425772922189567530730"

  necklaces = ring(60).of(flippable_ring(6)).big_count_families_using_all([5, 5])
  expect "{necklaces}".size == 291 and remainder(necklaces) == 62_336_797
}

test "families with more colors than positions count 0 at once, however large they are" {
  most = Int.max_value()
  sizes: List<Int> = each([most], [most, most, 2], [1 << 55, 1 << 55, 1])
  expect ring(1 << 56).count_families_using_all(sizes) == 0
  expect ring(1 << 56).big_count_families_using_all(sizes).is_zero()
  expect teams(10, 10).count_families_using_all([100, 1]) == 0
}

test "a count that uses every family is given if it fits, though that in named colors doesn't" {
  expect row(64).count_families_using_all([2]) == Int.max_value()
  expect row(65).count_families_using_all([2]) fails CountOverflow {}
  expect row(30).count_families_using_all([29]) == 30 * 29 / 2
  expect row(40).count_families_using_all([39]) == 40 * 39 / 2
}

test "many families of one size are taken together" {
  expect unordered(41).count_families_using_all(List.filled(20, 2)) == 20
  expect unordered(101).count_families_using_all(List.filled(98, 1) + [2]) == 99
}

test "one large family is refused if the ways to split the positions are too many" {
  expect teams(20, 11).count_families_using_all([100]) fails CountOverflow {}
  expect row(100).count_families_using_all([each(80, 94)]) fails CountOverflow {}
}

test "one large family is counted if it has nearly a color for each position" {
  league = teams(10, 10)
  (index, colors, count) = each(
    (league, 100, 1),
    (league, 99, 2),
    (league, 98, 10),
    (row(100), 99, 4950),
    (row(100), 98, 11_925_375),
    (ring(100), 99, 50),
    (ring(100), 98, 119_291),
    (league.plus(ring(99)), 99, 3),
    (league.plus(ring(99)), 98, 59),
  )
  expect index.count_families_using_all([colors]) == count
  expect "{index.big_count_families_using_all([0, colors])}" == "{count}"
}

test "a ring uses every color with two positions to spare, with three, or in two families" {
  expect ring(20).count_families_using_all([18]) == 791
  expect ring(20).count_families_using_all([17]) == 37_109
  expect ring(20).count_families_using_all([17, 1]) == 14_112
}

fn nothing_or(index: CycleIndex) -> CycleIndex { row(0).plus(index) }

test "a count that's too large for memory is refused without being worked out" {
  n = 1 << 28
  index = each(
    ring(1 << 56),
    teams(n, n),
    ring(1 << 56).plus(row(1)),
    row(n).plus(unordered(1 << 56)),
    nothing_or(ring(n)).beside(nothing_or(ring(n))),
    ring(1 << 40).of(nothing_or(row(1))),
    nothing_or(ring(1 << 40)).of(nothing_or(row(1))),
    row(2).of(nothing_or(ring(1 << 40))),
    unordered(n).of(nothing_or(unordered(n))),
  )
  expect index.count_using_all(each(2, 10, 1_000_000)) fails CountOverflow {}
  for sizes in [[1, 1], [5, 5], [0, 2], [1_000_000, 1]] {
    expect index.count_families_using_all(sizes) fails CountOverflow {}
  }
}

test "so is one with very many alternatives, or very many colors" {
  expect ring(1 << 40).of(nothing_or(row(1))).count_using_all(1) fails CountOverflow {}
  expect unordered(1 << 40)
    .of(row(30).of(nothing_or(row(1))))
    .count_using_all(1) fails CountOverflow {}
  expect ring(1 << 56).count_using_all(1 << 56) fails CountOverflow {}
  expect unordered(1 << 56).count_using_all(1_000_000_000) fails CountOverflow {}
  expect ring(1 << 56).count_families_using_all([1_000_000_000]) fails CountOverflow {}
  expect row(300).count_families_using_all([100]) fails CountOverflow {}
}

test "a huge structure is counted at once if few arrangements use every color" {
  expect ring(1 << 56).count_using_all(1) == 1 and ring(1 << 56).count_using_all(0) == 0
  expect unordered(1 << 56).count_using_all(2) == (1 << 56) - 1
  expect unordered(1 << 56).count_families_using_all([2]) == 1 << 55
}

test "alternatives with too few positions don't make a count overflow, however many they are" {
  many = row(5000).of(nothing_or(row(0)))
  either = many.beside(row(2)).plus(ring(3))
  expect either.count_using_all(3) == 2 and either.count_families_using_all([3]) == 1
  expect either.beside(row(1)).count_using_all(4) == 8
  expect row(2).of(either).count_using_all(6) == 80
  expect either.count_using_all(2) fails CountOverflow {}
}

test "nor do they, or a huge group of nothing, slow down a family with few positions to spare" {
  expect row(1 << 40).of(nothing_or(row(0))).plus(ring(3)).count_families_using_all([2]) == 1

  nothing = unordered(1 << 40).of(nothing_or(row(0)))
  expect nothing.beside(ring(6)).count_families_using_all([4]) == 13 * ((1 << 40) + 1)
  expect nothing.beside(ring(6)).count_families_using_all([2]) == 7 * ((1 << 40) + 1)
}

// Some counts are refused from an estimate, so this goes well past the point where that starts.
test "a count that uses every color is refused exactly when it's too large" {
  sizes: List<Int> = each([1], [2], [3, 1], [2, 2, 2], [17], List.filled(20, 1))
  for size in (List.filled_by(35, at => 3 * at) + [272, 340]) {
    for index in [
      ring(size),
      teams(size / 3, 3),
      unordered(size),
      row(size).of(nothing_or(row(1))),
    ] {
      expect_given_if_it_fits(
        index.big_count_families_using_all(sizes),
        () => index.count_families_using_all(sizes),
      )
    }
  }
}
