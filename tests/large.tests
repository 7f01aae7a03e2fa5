// Structures whose polynomials are too large to write out.

import big { Nat }
import symmetry { CountOverflow, CycleIndex, flippable_ring, ring, row, unordered }

fn teams(count: Size, size: Size) -> CycleIndex { unordered(count).of(unordered(size)) }

fn rings_up_to(largest: Size) -> CycleIndex {
  var rings = ring(1)
  for size in 2..=largest { rings = rings.plus(ring(size)) }
  rings
}

// How many digits the count has, the first twelve, and its remainder by a prime.
fn outline(count: Nat) -> Text {
  digits = "{count}"
  division = count.div_rem(Nat.from_u64(1_000_000_007)) else panic("the divisor isn't 0")
  "{digits.size} {digits.first_bytes(12)} {division.remainder}"
}

test "teams of teams are counted in any number of colors" {
  league = teams(10, 10)
  expect league.count(2) == 184_756 and league.count(3) == 828_931_106_355
  expect league.count(4) == 1_178_924_607_035_010_836
  expect league.count(5) fails CountOverflow {}
  expect "{league.big_count(5)}" == "291098519807782284023426"
  expect teams(20, 11).count(2) == 84_672_315
  expect unordered(100).count(3) == 5151
}

test "leagues of teams are counted however they're bracketed" {
  expect unordered(4).of(teams(5, 5)).count(2) == 172_061_505
  expect teams(4, 5).of(unordered(5)).count(2) == 172_061_505
}

test "large structures are added and placed side by side" {
  either = teams(10, 10).beside(ring(4)).plus(unordered(100))
  expect either.positions == 104 and either.count(2) == 1_108_637
}

test "a long ring of bracelets is counted, or refused" {
  necklace = ring(360).of(flippable_ring(6))
  expect necklace.count(2) fails CountOverflow {}
  expect outline(necklace.big_count(2)) == "399 290605834703 374886833"
}

test "thousands of rings are added one at a time" { expect rings_up_to(2000).count(1) == 2000 }
