// Structures that are built from earlier ones, so that their parts are used many times.

import random
import symmetry { CountOverflow, CycleIndex, flippable_ring, ring, row, unordered }
import ./helpers/remainders { outline, prime, remainder }
import ./helpers/structures { teams }

fn sum_of(alternatives: [CycleIndex]) -> CycleIndex {
  var sum = alternatives[0]
  for alternative in alternatives[1..] { sum = sum.plus(alternative) }
  sum
}

// The binary trees that have this many leaves.
fn trees(leaves: Size) -> CycleIndex {
  var by_leaves: List<CycleIndex> = [row(0), row(1)]
  for n in 2..=leaves {
    by_leaves.push(
      sum_of(List.filled_by(n - 1, k => by_leaves[k + 1].beside(by_leaves[n - k - 1])))
    )
  }

  by_leaves[leaves]
}

// The same, if a tree's two branches may swap.
fn mobiles(leaves: Size) -> CycleIndex {
  var by_leaves: List<CycleIndex> = [row(0), row(1)]
  for n in 2..=leaves {
    var kinds = List.filled_by((n - 1) / 2, k => by_leaves[k + 1].beside(by_leaves[n - k - 1]))
    if n % 2 == 0 { kinds.push(unordered(2).of(by_leaves[n / 2])) }
    by_leaves.push(sum_of(kinds))
  }

  by_leaves[leaves]
}

test "binary trees are built from smaller ones" {
  expect trees(10).count_with([5, 5]) == 1_225_224
  expect outline(trees(400).big_count(1)) == "237 117673618190 109110435"
}

test "binary trees whose branches swap are built from smaller ones" {
  expect mobiles(10).count(1) == 98
  expect outline(mobiles(400).big_count(1)) == "154 406928740455 470156586"
}

test "alternatives that share their parts are counted together for amounts" {
  forest = trees(250).plus(unordered(1 << 40))
  shapes = trees(250).big_count(1)
  expect forest.count_with([248, 2]) fails CountOverflow {}
  expect forest.big_count_with([248, 2]) == shapes.mul(row(250).big_count_with([248, 2]))
  expect forest.big_count_families_with([[1, 1], [248]]) == forest.big_count_with([248, 2])
}

// A structure, and the remainder of its count in two colors.
data Built { index: CycleIndex, count: Int }

// Each join takes one of the latest structures and any earlier one, and all of them are kept.
fn joined_at_random(seed: u64, joins: Size) -> Built {
  var rng = random.new(seed)
  var all: List<Built> = [Built { index: row(1), count: 2 }, Built { index: ring(3), count: 4 }]
  for _ in 0..joins {
    latest = all[all.size - 1 - rng.below(min(all.size, 20))]
    earlier = all[rng.below(all.size)]
    (left, right) = if rng.below(2) == 0 { (latest, earlier) } else { (earlier, latest) }
    has_room = left.index.positions + right.index.positions <= 12
    all.push(match rng.below(4) {
      0 if has_room => Built {
        index: left.index.beside(right.index),
        count: left.count * right.count % prime,
      }
      1 if left.index.positions <= 6 => Built {
        index: unordered(2).of(left.index),
        count: left.count * (left.count + 1) / 2 % prime,
      }
      else => Built {
        index: left.index.plus(right.index),
        count: (left.count + right.count) % prime,
      }
    })
  }

  all[all.size - 1]
}

test "any structure is built from earlier ones in a time that's in proportion to the joins" (
  seed: u64,
) {
  Built { index, count } = joined_at_random(seed, 30_000)
  expect remainder(index.big_count(2)) == count
}

test "structures that were built separately may have the same parts, or nearly" (seed: u64) {
  (first, second) = (joined_at_random(seed, 1000), joined_at_random(seed, 1000 + Int(seed % 3)))
  expect remainder(first.index.beside(second.index).big_count(2))
    == first.count * second.count % prime
}

test "structures that differ only in their deepest shape are told apart" {
  var turned = ring(6), flipped = flippable_ring(6)
  for _ in 0..12 {
    (turned, flipped) = (turned.beside(row(1)), flipped.beside(row(1)))
  }

  either = turned.plus(flipped)
  expect either.count(2) == 110_592 and either.count_with([9, 9]) == 18_832
}

test "a part that's used many times is worked out once" {
  var earlier = teams(10, 10), later = teams(10, 10)
  for _ in 0..60 { (earlier, later) = (later, earlier.plus(later)) }
  expect later.count(2) == 184_756 * 4_052_739_537_881  // The 62nd Fibonacci number
}
