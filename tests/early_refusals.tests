// Amounts of named colors whose count is refused before it's worked out, or is given without a long
// look for an overflow. Otherwise these tests would reach their time limit.

import symmetry { CountOverflow, flippable_ring, ring, row, unordered }
import ./helpers/structures { rings_from }

test "a nested structure's count for three amounts is refused without being worked out" {
  necklace = ring(16).of(flippable_ring(12))
  expect necklace.count_with([64, 64, 64]) fails CountOverflow {}
}

test "three amounts on a long ring of pairs are refused without being worked out" {
  pairs = ring(10_000).of(unordered(2))
  expect pairs.count_with([7000, 7000, 6000]) fails CountOverflow {}
}

test "a count that plainly overflows is refused at once, however it would be worked out" {
  ring_of_rings = ring(20).of(ring(90))
  (index, amount) = each(
    (ring_of_rings, 600),
    (ring(1000).of(flippable_ring(6)), 2000),
    (ring_of_rings.plus(unordered(1 << 40)).plus(row(1)), 600),
    (ring(20).of(rings_from(1, 100)), 600),
    (ring(1000).of(rings_from(0, 10)), 2000),
    (unordered(30).of(rings_from(0, 90)), 600),
    (row(3_000_000).of(unordered(3)), 3_000_000),
    (ring(3 << 26).of(ring(1 << 28)), 1 << 54),
  )
  expect index.count_with([amount, amount, amount]) fails CountOverflow {}
  expect index.count_with([amount, amount, amount - 5, 5]) fails CountOverflow {}
}

test "a count that fits doesn't wait for the number of symmetries, or of colorings" {
  crowd = unordered(1 << 50)
  expect crowd.count_with([1 << 49, 1 << 48, 1 << 48]) == 1
  expect crowd.beside(rings_from(3, 4)).count_with([1 << 49, (1 << 49) + 3]) == 4

  slots = row(1 << 40).of(row(0).plus(ring(3)))
  expect slots.count_with([2, 1]) == 1 << 40

  var nothing = row(0)
  for _ in 0..5 { nothing = ring(1 << 56).of(nothing) }
  expect nothing.count_with([]) == 1
}

// Thirds are never exact in binary, so no rounding would tell these quotients from 2^63.
test "a quotient that's right at the limit is settled" {
  thirds = ring(3).plus(ring(3)).plus(ring(3))
  var under = row(3), doubled = row(3)
  for _ in 0..62 {
    doubled = doubled.plus(doubled)
    under = under.plus(doubled)
  }

  expect under.count_with([3]) == Int.max_value()
  expect under.plus(thirds).count_with([3]) fails CountOverflow {}
  expect under.beside(thirds).count_with([6]) fails CountOverflow {}
}

test "many copies of different sizes are counted, or refused, without bounding every size" {
  seats = unordered(3000).of(row(0).plus(row(1)))
  expect seats.count_with([1500]) == 1 and seats.count_with([12, 1488]) == 1

  tables = row(20_000).of(unordered(5).plus(unordered(6)))
  expect tables.count_with([110_000]) fails CountOverflow {}
}
